// How a pointer takes hold of a piece, and what dragging it does. Points are as seen from the
// floor.
import ./design { Design, Nozzle, Piece, basin_reach }
import ./drop
import ./wheel { Point }

// A nozzle's handle sticks out along its aim, and is longer when the jet is faster.
const handle_stub = 0.6
const handle_meters_per_speed = 0.025

// A `body` grip keeps the piece `offset` radians from the pointer, so that it doesn't jump.
pub type Grip = handle(Size) | body(Piece, offset: F64)

pub fn joint_of(nozzle: Nozzle) -> Point {
  wheel.point_at(wheel.bearing_of_tile(nozzle.tile), drop.mouth_height)
}

pub fn handle_of(nozzle: Nozzle) -> Point {
  throw = nozzle.throw()
  aim = wheel.up_at(throw.bearing) * throw.lean.cos()
    + wheel.spinward_at(throw.bearing) * throw.lean.sin()
  joint_of(nozzle) + aim * (handle_stub + F64(nozzle.speed) * handle_meters_per_speed)
}

// What is within `reach` meters of the point. Only the selected nozzle has a handle, and a nozzle
// comes before the basin that it stands in.
pub fn at(point: Point, reach: F64, design: Design, selected: Piece?) -> Grip? {
  if selected is some(piece) and piece.kind == :nozzle {
    if (handle_of(design.nozzles[piece.index]) - point).length() <= reach {
      return :handle(piece.index)
    }
  }

  near = design.pieces().filter(piece => distance_to(piece, point, design) <= reach)
  piece = try near.min_by(piece => (piece.kind == :basin, distance_to(piece, point, design)))
  :body(piece, offset: wheel.angle_between(wheel.bearing_of(point), bearing_of(piece, design)))
}

fn bearing_of(piece: Piece, design: Design) -> F64 { wheel.bearing_of_tile(design.tile_of(piece)) }

fn distance_to(piece: Piece, point: Point, design: Design) -> F64 {
  bearing = bearing_of(piece, design)
  if piece.kind == :nozzle { return (wheel.point_at(bearing, 0.4) - point).length() }

  half_width = F64(basin_reach) * wheel.tile_angle
  along = wheel.angle_between(bearing, wheel.bearing_of(point)).clamp(-half_width, half_width)
  (wheel.point_at(bearing + along, -0.2) - point).length()
}

pub fn Grip.piece(self) -> Piece {
  match self {
    :handle(index) => Piece { kind: :nozzle, index }
    :body(piece, _) => piece
  }
}

pub fn Grip.drag(self, edit design: Design, to: Point) {
  match self {
    :handle(index) => aim(edit design.nozzles[index], to)
    :body(piece, offset) => design.move(piece, wheel.tile_at(wheel.bearing_of(to) + offset))
  }
}

fn aim(edit nozzle: Nozzle, handle: Point) {
  (arm, bearing) = (handle - joint_of(nozzle), wheel.bearing_of_tile(nozzle.tile))
  lean = arm.dot(wheel.spinward_at(bearing)).atan2(arm.dot(wheel.up_at(bearing)))
  speed = (arm.length() - handle_stub) / handle_meters_per_speed
  nozzle.lean = lean.to_degrees().round().to_int_clamped(-design.max_lean, design.max_lean)
  nozzle.speed = speed.round().to_int_clamped(design.min_speed, design.max_speed)
}
