// The guests on their rugs. They shelter until the jets have settled, fret when they're wet, and
// jump for joy after a dry run, as high as their gravity lets them.
import shading {
  Quad, Rgba, Vec2, direction, fract, random, rgb, saturate, smoothstep, transparent, vec2,
}
import ../visit { Visit }
import ../wheel
import ../world { World }
import ./colors { brass, ivory }
import ./figures { Figure }
import ./lens { Lens, Sprite, floor_radius, tile_angle }
import ./shapes { box, circle, oval }

const rug_half_width = (F32(visit.rug_reach) + 0.5) * tile_angle * floor_radius

// `presence` grows from 0.0 to 1.0 as they arrive, and `facing` is 1.0 or -1.0.
pub data Guest {
  figure: Figure,
  bearing: F32,
  height: F32,
  facing: F32,
  presence: F32,
  hop: F32,
  umbrella: F32,
  is_wet: Bool,
}

// One party has gone before the next appears.
pub fn of(world: World, lens: Lens) -> List<Guest> {
  mood = world.mood
  party = if mood.changeover < 0.4 { mood.leaving } else { mood.arriving }
  party.rugs.map(rug => guest_on(rug, party, world, lens))
}

fn guest_on(rug: wheel.Tile, party: Visit, world: World, lens: Lens) -> Guest {
  (mood, quirk, bearing) = (world.mood, random(rug + 7), wheel.bearing_of_tile(rug))
  is_wet = world.looks_wet(rug)
  beat = lens.time + quirk * 9
  raised = if is_wet {
    0.6 + 0.3 * (beat * 14).sin()
  } else {
    mood.delight * (0.9 + 0.1 * (beat * 9).sin())
  }

  toward_lantern = wheel.angle_between(bearing, wheel.bearing_of_tile(party.lantern.tile))
  Guest {
    figure: Figure {
      people: party.guests,
      cloth: colors.of(party.guests),
      quirk,
      reach: direction(-1.25 + raised * 2.2 + (beat * 1.3).sin() * 0.06),
      eyes: if fract(beat * 0.27) < 0.04 { 0.2 } else { 1 },
    },
    bearing: F32(bearing),
    height: F32(party.guests.height),
    facing: if toward_lantern < 0.0 { -1 } else { 1 },
    presence: smoothstep(0.03, 0.4, (mood.changeover - 0.4).abs()),
    hop: hop_at(beat, F32(party.guests.gravity) / 100) * mood.delight,
    umbrella: mood.umbrellas,
    is_wet,
  }
}

// Everyone pushes off equally hard, so a light world's people go higher and stay up longer.
fn hop_at(time: F32, gravity: F32) -> F32 {
  airborne = fract(time * gravity.sqrt() * 2)
  airborne * (1 - airborne) * 0.9 / gravity.sqrt()
}

pub Guest is Sprite {
  fn quad(self, lens: Lens) -> Quad { lens.standing(@bearing, 1, -0.15, @height + 1.3) }

  fn color_at(self, on_screen: Vec2, lens: Lens) -> Rgba? {
    on_floor = lens.upright(on_screen, @bearing)
    var picture = transparent
    @paint_rug(edit picture, lens.along_floor(on_screen, @bearing), lens)

    shiver = if @is_wet { (lens.time * 40).sin() * 0.025 } else { 0 }
    sway = (lens.time * 1.1 + @figure.quirk * 20).sin() * 0.025 * on_floor.y
    at = vec2(on_floor.x * @facing + shiver + sway, on_floor.y - 0.05 - @hop) / max(@presence, 0.01)
    if @umbrella > 0.02 { @paint_umbrella(edit picture, at, lens) }
    @figure.paint(edit picture, at, lens)
    if @is_wet {
      paint_alarm(edit picture, at - vec2(0, @height + 0.85), lens)
    }

    picture
  }
}

fn Guest.paint_rug(self, edit picture: Rgba, at: Vec2, lens: Lens) {
  half_width = rug_half_width * saturate(@presence * 2)
  color = if at.x.abs() > half_width - 0.1 { brass } else { @figure.cloth * 0.75 }
  lens.paint(edit picture, box(at, 0, 0.01, half_width, 0.06), color)
}

fn Guest.paint_umbrella(self, edit picture: Rgba, at: Vec2, lens: Lens) {
  top = vec2(0.1, @height * (0.6 + 0.4 * @umbrella) + 0.08)
  from_top = (at - top) / @umbrella
  lens.paint(
    edit picture,
    shapes.stroke(from_top, vec2(0, 0.42), vec2(0.25, -0.5 * @height), 0.02) * @umbrella,
    brass,
  )
  scallops = (from_top.x * 10.1).cos().abs() * 0.06
  canopy = max(oval(from_top, 0, 0, 0.62, 0.34), scallops - from_top.y)
  is_pale = (from_top.x / (0.75 - from_top.y) * 7).cos() < 0
  lens.paint(
    edit picture,
    canopy * @umbrella,
    if is_pale { ivory * 0.8 } else { @figure.cloth * 0.7 },
  )
}

// An exclamation mark in a red disk.
fn paint_alarm(edit picture: Rgba, at: Vec2, lens: Lens) {
  lens.paint(edit picture, at.length() - 0.28, rgb(1.3, 0.04, 0.03))
  lens.paint(
    edit picture,
    min(box(at, 0, 0.06, 0.04, 0.11), circle(at, 0, -0.14, 0.048)),
    shading.white,
  )
}
