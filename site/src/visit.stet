// One delegation's visit: where its guests stand, where its lantern hangs, and what a drop can hit.
import ./delegation { Delegation }
import ./design { Design }
import ./drop { Drop, Pose, Throw }
import ./spin
import ./water { Water }
import ./wheel { Point, Tile }

pub const lantern_radius = 0.6

// A rug covers this many tiles on each side of the guest who stands on it.
pub const rug_reach = 1
const guest_half_width = 0.45

// The lantern hangs `height` meters above the middle of a tile.
pub data Lantern { tile: Tile, height: F64 }

pub data Visit { guests: Delegation, rugs: List<Tile>, lantern: Lantern }

// A guest is named by the tile that they stand on.
pub type Landing = hub | floor(Tile) | guest(Tile)

pub fn Lantern.center(self) -> Point { wheel.point_at(wheel.bearing_of_tile(@tile), @height) }

// Where the guest stands who has the best view of the lantern.
pub fn Visit.host_bearing(self) -> F64 {
  wheel.bearing_of_tile(@rugs.min_by(rug => wheel.steps_between(rug, @lantern.tile)) else 0)
}

// What a drop at this point has hit, or none if it's still in the air.
pub fn Visit.landing_at(self, point: Point) -> Landing? {
  // Nothing falls through the floor or lands on it early, and only a guest who is here can be hit.
  claim if wheel.height_of(point) <= 0.0 { result is not none }
  claim if result is some(:floor(_)) { wheel.height_of(point) <= 0.0 }
  claim if result is some(:guest(rug)) { @rugs.has(rug) }

  height = wheel.height_of(point)
  if height >= wheel.floor_radius - wheel.hub_radius { return :hub }
  if height > @guests.height { return none }

  bearing = wheel.bearing_of(point)
  for rug in @rugs {
    aside = wheel.angle_between(wheel.bearing_of_tile(rug), bearing).abs() * point.length()
    if aside <= guest_half_width { return :guest(rug) }
  }

  if height <= 0.0 { :floor(wheel.tile_at(bearing)) } else { none }
}

// Feet are wet if there's even one drop on the rug, or if the rug is in a basin.
pub fn has_wet_feet(rug: Tile, water: Water, design: Design) -> Bool {
  claim result == any step in -1..=1 {
    water.puddles[(rug + step + 120) % 120] > 0
      or design.basin_over((rug + step + 120) % 120) is not none
  }

  for step in -rug_reach..=rug_reach {
    tile = wheel.wrap(rug + step)
    if water.puddles[tile] > 0 or design.basin_over(tile) is not none { return true }
  }

  false
}

// The way that a drop will go, as seen from the floor, with a point for each tick.
pub data Forecast { path: List<Point>, landing: Landing }

pub fn Visit.forecast(self, throw: Throw, rate: Int) -> Forecast {
  start = Pose { tick: 0, angle: 0.0, spin: spin.in_radians(rate) }
  drop = Drop.thrown(throw, start)
  var path = List<Point>()
  loop {
    point = drop.seen_from_floor(start.after(path.size))
    path.push(point)
    if @landing_at(point) is some(landing) { return Forecast { path, landing } }
  }
}
