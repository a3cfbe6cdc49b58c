// Each delegation's lantern, which lights when water passes through it. A ring round it fills up
// as the dry run goes on.
import math { pi, tau }
import shading { Quad, Rgb, Rgba, Vec2, exp, smoothstep, transparent, vec2, white }
import ../trial
import ../visit
import ../world { World }
import ./colors
import ./lens { Lens, Sprite, cover, from_nearest, light }

const radius = F32(visit.lantern_radius)

// The lanterns of those who are away have a `presence` of 0.0, and are only outlines.
pub data Lamp { center: Vec2, color: Rgb, presence: F32, glow: F32, progress: F32 }

pub fn of(world: World) -> List<Lamp> {
  (station, mood) = (world.station, world.mood)
  station.commission.visits.map(party => {
    is_here = party == station.visit
    presence = if is_here {
      mood.changeover
    } else if party == mood.leaving {
      1 - mood.changeover
    } else {
      0
    }

    run = if is_here { F32(station.trial.progress) / F32(trial.run_ticks) } else { 0 }
    Lamp {
      center: party.lantern.center().to_f32(),
      color: colors.of(party.guests),
      presence,
      glow: mood.glow * presence,
      progress: if station.trial.sealed.has(party.guests) { 1 } else { run },
    }
  })
}

const halo_radius: F32 = 2.2

pub Lamp is Sprite {
  fn quad(self, lens: Lens) -> Quad { Quad.square(lens.to_screen(@center), halo_radius) }

  fn color_at(self, on_screen: Vec2, lens: Lens) -> Rgba? {
    at = (lens.to_wheel(on_screen) - @center).rotate(
      vec2(-@center.x, @center.y).normalize_or_zero()
    )
    (distance, angle) = (at.length(), (-at.y).atan2(-at.x))

    var picture = transparent
    cover(
      edit picture,
      lens.on_line(distance - radius, 0.03 + 0.05 * @presence),
      @color * (0.22 + @presence * 0.6),
    )
    is_done = angle + pi < @progress * tau
    if is_done {
      picture += light(@color * (lens.on_line(distance - radius - 0.16, 0.07) * (0.25 + @presence)))
    }

    // An eight-pointed star, which turns as the water drives it.
    point = shading.direction(from_nearest(angle + lens.time * 0.5, 8).abs()) * distance
    star = (point.x + point.y * 3.2 - (0.24 + 0.24 * @presence)) * 0.3
    lens.paint(
      edit picture,
      star,
      @color * (0.14 + @presence * 0.25) + (@color * 2 + white * exp(distance * -6) * 3) * @glow,
    )

    flicker = 1 + 0.08 * (lens.time * 7).sin()
    halo = exp(distance * -2.4) * smoothstep(halo_radius, 1, distance) * flicker
    picture + light(@color * (halo * @glow * 0.9))
  }
}
