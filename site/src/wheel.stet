// The shape of the wheel, and how places in it are named.
//
// A Point is in meters from the axle, with y running down the screen. A bearing is an angle in
// radians round the wheel. It starts at the bottom and grows clockwise, as the wheel spins.
import math { pi, tau }
import vectors

pub type Point = vectors.Vec2<F64>

pub const floor_radius = 10.0
pub const hub_radius = 1.25

// The floor is a ring of equal tiles, and the middle of tile 0 is at bearing 0.
pub const tile_count = 120
pub const tile_angle = tau / 120.0
pub type Tile = Int where 0 <= it < tile_count

// The world moves in ticks, and the page plays 60 of them a second. That is half of life's speed,
// which gives the eye time to follow a drop.
pub const tick_seconds = 1.0 / 120.0

pub fn point_at(bearing: F64, height: F64) -> Point { up_at(bearing) * (height - floor_radius) }

// For someone on the floor, up is toward the axle.
pub fn up_at(bearing: F64) -> Point { vectors.vec2(bearing.sin(), -bearing.cos()) }

// The way that the floor is moving.
pub fn spinward_at(bearing: F64) -> Point { vectors.vec2(-bearing.cos(), -bearing.sin()) }

pub fn bearing_of(point: Point) -> F64 { (-point.x).atan2(point.y) }

pub fn height_of(point: Point) -> F64 { floor_radius - point.length() }

// Turns a point clockwise about the axle.
pub fn turned(point: Point, angle: F64) -> Point { point.rotate(turning(angle)) }

// What `rotate` takes, to turn many points by one angle.
pub fn turning(angle: F64) -> Point { vectors.vec2(angle.cos(), angle.sin()) }

// The angle from one bearing to another, by the shorter way round.
pub fn angle_between(from: F64, to: F64) -> F64 { (to - from + pi).floor_mod(tau) - pi }

pub fn bearing_of_tile(tile: Tile) -> F64 { F64(tile) * tile_angle }

// The player is told a place in degrees.
pub fn degrees_of_tile(tile: Tile) -> Int { tile * (360 / tile_count) }

pub fn tile_at(bearing: F64) -> Tile { wrap((bearing / tile_angle).round().to_int_clamped()) }

// The tile that is this many steps round from tile 0, in either direction.
pub fn wrap(steps: Int) -> Tile { steps.floor_mod(tile_count) }

pub type Way = with_spin | against_spin

// The tile that is this many steps from another, going this way.
pub fn Way.walk(self, from: Tile, steps: Size) -> Tile {
  wrap(if self == :with_spin { from + steps } else { from - steps })
}

// The number of steps from one tile to another, going this way.
pub spec fn Way.distance(self, from: Tile, to: Tile) -> Int {
  (if self == :with_spin { to - from } else { from - to }).floor_mod(120)
}

// The number of steps from one tile to another, by the shorter way round.
pub fn steps_between(a: Tile, b: Tile) -> Int {
  claim 0 <= result <= tile_count / 2
  claim wrap(a + result) == b or wrap(a - result) == b

  min((a - b).abs(), tile_count - (a - b).abs())
}
