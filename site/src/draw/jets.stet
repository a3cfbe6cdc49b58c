// The water in flight. Each drop is a short streak, from where it was a moment ago to where it is.
import shading { Quad, Rgb, Rgba, Vec2, rgb }
import ../world { World }
import ./exposure { Exposure }
import ./lens { Lens, Sprite, light }
import ./shapes

const streak_ticks = 3
const gilded_every = 60
const trail_joints = 24
const ticks_per_joint = 6
const gold = rgb(1.0, 0.6, 0.15)

// The nozzles take these colors in turn, so that jets can be told apart where they cross.
const tints: List<Rgb> = [rgb(0.1, 0.55, 1.0), rgb(0.08, 0.8, 0.9)]

// Both ends are places on the screen.
pub data Streak { from: Vec2, to: Vec2, radius: F32, color: Rgb, is_tapered: Bool = true }

pub fn streaks(world: World) -> List<Streak> {
  (now, before) = (Exposure.of(world, 0), Exposure.of(world, streak_ticks))
  var all = world.station.water.flight.map(drop => {
    size = shading.random(drop.launched_at * 16 + drop.nozzle)
    Streak {
      from: before.place_of(drop),
      to: now.place_of(drop),
      radius: 0.026 + size * size * 0.024,
      color: tints[drop.nozzle % tints.size] * 0.85 + shading.gray(size.powi(8) * 0.7),
    }
  })

  add_trails(edit all, world)
  all
}

// A few drops are gilded, and leave long trails. Those follow the jet when they're seen from the
// floor, and straighten out as the camera stops turning.
fn add_trails(edit streaks: List<Streak>, world: World) {
  exposures = List.filled_by(trail_joints + 1, joint => Exposure.of(world, joint * ticks_per_joint))
  strength = F32(0.12 + 0.88 * world.camera.detachment)
  for drop in world.station.water.flight {
    if (drop.launched_at + drop.nozzle * 23) % gilded_every != 0 { continue }
    head = exposures[0].place_of(drop)
    streaks.push(Streak { from: head, to: head + 0.001, radius: 0.07, color: gold * 2.5 })
    for joint in 0..trail_joints {
      if exposures[joint].tick <= drop.launched_at { break }
      streaks.push(Streak {
        from: exposures[joint + 1].place_of(drop),
        to: exposures[joint].place_of(drop),
        radius: 0.022,
        color: gold * (strength * (1 - F32(joint) / F32(trail_joints)).powi(2)),
        is_tapered: false,
      })
    }
  }
}

pub Streak is Sprite {
  fn quad(self, lens: Lens) -> Quad { Quad.stroke(@from, @to, @radius + lens.pixel) }

  fn color_at(self, on_screen: Vec2, lens: Lens) -> Rgba? {
    tail_radius = if @is_tapered { @radius * 0.3 } else { @radius }
    light(@color * lens.inside(shapes.taper(on_screen, @from, @to, tail_radius, @radius)))
  }
}
