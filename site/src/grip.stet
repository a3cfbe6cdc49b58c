// How a pointer takes hold of a piece, and what dragging it does. Points are as seen from the
// floor.
import ./design { Design, Nozzle, Piece, basin_reach }
import ./drop
import ./wheel { Point }

// A nozzle's handle sticks out along its aim, and is longer when the jet is faster.
const handle_stub = 0.6
const handle_meters_per_speed = 0.025

// How far above the floor a nozzle's foot ends, and a basin's dot is.
const foot_height = 0.4
pub const dot_height = -0.25

// All of a joint, a dot or a handle is within reach, however far the view is zoomed in.
const knob_radius = 0.16

// A `body` grip keeps the piece `offset` radians from the pointer, so that it doesn't jump.
pub type Grip = handle(Size) | body(Piece, offset: F64)

pub fn joint_of(nozzle: Nozzle) -> Point {
  wheel.point_at(wheel.bearing_of_tile(nozzle.tile), drop.mouth_height)
}

pub fn handle_of(nozzle: Nozzle) -> Point {
  throw = nozzle.throw()
  aim = wheel.up_at(throw.bearing) * throw.lean.cos()
    + wheel.spinward_at(throw.bearing) * throw.lean.sin()
  joint_of(nozzle) + aim * (handle_stub + F64(nozzle.speed) * handle_meters_per_speed)
}

// The nearest thing that is within `reach` meters of the point. Only the selected nozzle has a
// handle.
pub fn at(point: Point, reach: F64, design: Design, selected: Piece?) -> Grip? {
  var grips = List<Grip>()
  if selected is some(piece) and piece.kind == :nozzle { grips.push(:handle(piece.index)) }
  for piece in design.pieces() {
    offset = wheel.angle_between(wheel.bearing_of(point), bearing_of(piece, design))
    grips.push(:body(piece, offset))
  }

  nearest = try grips.min_by(grip => grip.distance_to(point, design))
  if nearest.distance_to(point, design) <= max(reach, knob_radius) { nearest } else { none }
}

fn bearing_of(piece: Piece, design: Design) -> F64 { wheel.bearing_of_tile(design.tile_of(piece)) }

// A nozzle is held between its foot and its joint, and a basin anywhere along its bowl.
fn Grip.distance_to(self, point: Point, design: Design) -> F64 {
  (bearing, half_width) = (bearing_of(@piece(), design), F64(basin_reach) * wheel.tile_angle)
  closest = match self {
    :handle(index) => handle_of(design.nozzles[index])
    :body(piece, _) if piece.kind == :nozzle =>
      wheel.point_at(bearing, wheel.height_of(point).clamp(foot_height, drop.mouth_height))
    :body(_, offset) => wheel.point_at(bearing - offset.clamp(-half_width, half_width), dot_height)
  }

  (closest - point).length()
}

pub fn Grip.piece(self) -> Piece {
  match self {
    :handle(index) => Piece { kind: :nozzle, index }
    :body(piece, _) => piece
  }
}

pub fn Grip.drag(self, edit design: Design, to: Point) {
  match self {
    :handle(index) => aim(edit design.nozzles[index], to)
    :body(piece, offset) => design.move(piece, wheel.tile_at(wheel.bearing_of(to) + offset))
  }
}

fn aim(edit nozzle: Nozzle, handle: Point) {
  (arm, bearing) = (handle - joint_of(nozzle), wheel.bearing_of_tile(nozzle.tile))
  lean = arm.dot(wheel.spinward_at(bearing)).atan2(arm.dot(wheel.up_at(bearing)))
  speed = (arm.length() - handle_stub) / handle_meters_per_speed
  nozzle.lean = lean.to_degrees().round().to_int_clamped(-design.max_lean, design.max_lean)
  nozzle.speed = speed.round().to_int_clamped(design.min_speed, design.max_speed)
}
