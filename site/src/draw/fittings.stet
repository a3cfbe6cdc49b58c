// The nozzles and the basins.
import shading { Quad, Rgba, Vec2, exp, noise, rgb, transparent, vec2 }
import ../design
import ../drop
import ../station { Station }
import ../water
import ../wheel
import ./colors { brass, bright_water, deep_water, ink, ivory }
import ./lens { Lens, Sprite, cover, floor_radius, tile_angle }
import ./shapes { box, circle, taper }

// ## Nozzles

pub data Spout { bearing: F32, lean: F32 }

pub fn spouts(station: Station) -> List<Spout> {
  station.trial.design.nozzles.map(nozzle => {
    throw = nozzle.throw()
    Spout { bearing: F32(throw.bearing), lean: F32(throw.lean) }
  })
}

pub Spout is Sprite {
  fn quad(self, lens: Lens) -> Quad { lens.standing(@bearing, 0.6, -0.6, 1.1) }

  // A ball joint on a flared foot. The foot has a stem, which shows when it stands in a basin.
  fn color_at(self, on_screen: Vec2, lens: Lens) -> Rgba? {
    at = lens.upright(on_screen, @bearing)
    joint = vec2(0, F32(drop.mouth_height))
    aim = vec2(@lean.sin(), @lean.cos())
    polish = brass * (0.55 + 0.6 * exp((at.x + 0.05).powi(2) * -90))

    var picture = transparent
    lens.paint(edit picture, box(at, 0, -0.25, 0.05, 0.25), brass * 0.5)
    foot = max(at.x.abs() - 0.06 - 0.26 * exp(at.y * -8), (at.y - 0.22).abs() - 0.22)
    lens.paint(edit picture, foot, polish)
    lens.paint(
      edit picture,
      taper(at, joint - aim * 0.16, joint + aim * 0.36, 0.11, 0.065),
      brass * 1.1,
    )
    lens.paint(edit picture, circle(at, joint.x, joint.y, 0.16), polish)
    lens.paint(edit picture, circle(at, joint.x, joint.y, 0.06), ink)
    picture
  }
}

// ## Basins

pub const basin_half_width = (F32(design.basin_reach) + 0.5) * tile_angle * floor_radius
const basin_depth: F32 = 0.52

// `fullness` runs from 0.0 to 1.0.
pub data Pool { bearing: F32, fullness: F32 }

pub fn pools(station: Station) -> List<Pool> {
  basins = station.trial.design.basins
  List.filled_by(basins.size, slot => Pool {
    bearing: F32(wheel.bearing_of_tile(basins[slot])),
    fullness: F32(station.water.basins[slot]) / F32(water.basin_capacity),
  })
}

pub Pool is Sprite {
  fn quad(self, lens: Lens) -> Quad {
    lens.standing(@bearing, basin_half_width + 0.3, -basin_depth - 0.2, 0.8)
  }

  // A marble bowl that is sunk in the floor. The fuller it is, the more is landing in it, so the
  // higher its waves are.
  fn color_at(self, on_screen: Vec2, lens: Lens) -> Rgba? {
    at = lens.along_floor(on_screen, @bearing)
    bowl = vec2(max(at.x.abs() - basin_half_width + basin_depth + 0.06, 0), min(at.y, 0)).length()
      - basin_depth
    waves = (at.x * 7 - lens.time * 5).sin() + (at.x * 11 + lens.time * 3.7).sin()
    depth = shading.mix(-0.2, 0.1, @fullness.sqrt()) + waves * (0.006 + @fullness * 0.02) - at.y
    shimmer = noise(vec2(at.x * 5 + waves * 0.3, at.y * 9 + lens.time))
    water = deep_water * (0.9 + shimmer) + bright_water * exp(max(depth, 0) * -9)

    var picture = transparent
    lens.paint(edit picture, max(bowl, at.y - 0.01), rgb(0.01, 0.035, 0.09))
    lens.paint(edit picture, max(bowl, -depth), water)
    cover(edit picture, lens.on_line(bowl - 0.02, 0.09) * lens.inside(at.y - 0.12), ivory * 0.75)
    lens.paint(
      edit picture,
      circle(vec2(at.x.abs(), at.y), basin_half_width - 0.04, 0.17, 0.1),
      brass,
    )
    picture
  }
}
