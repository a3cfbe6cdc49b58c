// Water that has come down: puddles on the floor, and the spray where drops land.
import shading { Quad, Rgba, Vec2, direction, exp, random, rgb }
import ../station { Station, linger_ticks }
import ../wheel
import ./colors { bright_water, deep_water }
import ./jets { Streak }
import ./lens { Lens, Sprite, floor_radius, tile_angle }

const tile_width = tile_angle * floor_radius

// One tile's share of a puddle, with its depth in meters there and on the tiles to each side.
pub data Puddle { bearing: F32, before: F32, depth: F32, after: F32 }

pub fn puddles(station: Station) -> List<Puddle> {
  // Even a single drop is drawn deep enough to see, since it's enough to wet a foot.
  depths = station.water.puddles.map(drops => min(F32(drops).sqrt() * 0.085, 0.7))
  all = List.filled_by(wheel.tile_count, tile => Puddle {
    bearing: F32(wheel.bearing_of_tile(tile)),
    before: depths[wheel.wrap(tile - 1)],
    depth: depths[tile],
    after: depths[wheel.wrap(tile + 1)],
  })

  all.filter(puddle => puddle.depth > 0)
}

pub Puddle is Sprite {
  fn quad(self, lens: Lens) -> Quad { lens.standing(@bearing, tile_width * 0.55, -0.1, 0.8) }

  fn color_at(self, on_screen: Vec2, lens: Lens) -> Rgba? {
    at = lens.along_floor(on_screen, @bearing)
    aside = at.x.abs() / tile_width
    if aside > 0.5 { return none }

    neighbor = if at.x < 0 { @before } else { @after }
    level = if neighbor > 0 {
      shading.mix(@depth, neighbor, aside)
    } else {
      @depth * max(1 - 4 * aside * aside, 0).sqrt()
    }

    below = level * (1 + 0.07 * ((@bearing * floor_radius + at.x) * 6 + lens.time * 4).sin()) - at.y
    water = deep_water * 1.3 + bright_water * exp(max(below, 0) * -14)
    water.opaque() * (lens.inside(max(-below, -0.02 - at.y)) * 0.88)
  }
}

// Each splash throws up one speck, in a little arc. Specks are only for show, and aren't drops.
pub fn spray(station: Station, lens: Lens) -> List<Streak> {
  station.splashes.map(splash => {
    at = splash.at.to_f32()
    seed = splash.tick * 64 + (at.x * 7).to_int_clamped(-99, 99)
    away = at.normalize_or_zero() * (if splash.landing == :hub { 1 } else { -1 })
    leap = away.rotate(direction((random(seed) - 0.5) * 1.9)) * (0.6 + random(seed + 1) * 1.9)
    age = F32(station.tick - splash.tick) / F32(linger_ticks)
    Streak {
      from: lens.to_screen(at + speck_at(leap, away, age - 0.07)),
      to: lens.to_screen(at + speck_at(leap, away, age)),
      radius: 0.028,
      color: rgb(0.4, 0.8, 1.1) * (1 - age),
    }
  })
}

fn speck_at(leap: Vec2, away: Vec2, age: F32) -> Vec2 {
  (leap - away * (leap.dot(away) * age * 0.85)) * (age * 0.8)
}
