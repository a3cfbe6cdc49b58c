import vectors

const pair = Design { nozzles: [Nozzle { tile: 30 }], basins: [31] }
const the_nozzle = Piece { kind: :nozzle, index: 0 }
const the_basin = Piece { kind: :basin, index: 0 }

fn above(tile: Int, height: F64) -> Point { wheel.point_at(F64(tile) * wheel.tile_angle, height) }

fn piece_at(point: Point, selected: Piece?) -> Piece? {
  at(point, 0.5, pair, selected).map(grip => grip.piece())
}

test "a nozzle in a basin is gripped by its foot, and by its handle only while it's selected" {
  expect piece_at(above(30, 0.1), none) == the_nozzle
  expect piece_at(above(34, 0.0), none) == the_basin
  expect piece_at(above(36, 0.0), none) is none
  expect piece_at(above(30, 2.65), the_basin) is none
  expect at(above(30, 2.65), 0.5, pair, the_nozzle) == some(:handle(0))
}

test "a basin that is dragged by its edge moves as far as the pointer does" {
  var design = pair
  grip = at(above(34, 0.0), 0.5, design, none) else panic("the basin is there")
  grip.drag(edit design, above(2, 3.0))
  expect design.basins == [119]
}

test "dragging a handle to where another aim has it gives that aim" (wanted: Nozzle) {
  var design = Design { nozzles: [Nozzle { tile: wanted.tile }] }
  Grip.handle(0).drag(edit design, handle_of(wanted))
  expect design.nozzles == [wanted]
}

test "a handle that is dragged through the floor stops at its limits" {
  var design = pair
  Grip.handle(0).drag(edit design, above(15, -3.0))
  expect design.nozzles == [Nozzle { tile: 30, lean: -70, speed: 140 }]
}

// ## Whatever the screen

// In centimeters, from a mouse that's zoomed in on a large screen to a finger on a small one.
type Reach = Int where 3 <= it <= 200

// A place on a joint, a dot or a handle, in centimeters from its middle.
type Aside = Int where -10 <= it <= 10

// The pieces crowd one stretch of the floor, so that most presses have several within reach.
fn crowded(scattered: Design) -> Design {
  var design = Design {}
  for nozzle in scattered.nozzles {
    piece = design.add(:nozzle, nozzle.tile % 16) else continue
    design.nozzles[piece.index] = Nozzle { ..nozzle, tile: nozzle.tile % 16 }
  }

  for tile in scattered.basins { _ = design.add(:basin, tile % 16) }
  design
}

// The piece that a press takes, and whether that is by its handle.
fn taken(point: Point, reach: Reach, design: Design, selected: Piece?) -> (Piece, Bool)? {
  grip = try at(point, F64(reach) / 100.0, design, selected)
  (grip.piece(), grip is :handle(_))
}

test "a press on a dot, a joint or a handle takes just that, whatever else is within reach" (
  scattered: Design,
  reach: Reach,
  across: Aside,
  down: Aside,
) {
  (design, aside) = (crowded(scattered), vectors.vec2(F64(across), F64(down)) / 100.0)
  for selected in design.pieces() {
    for piece in design.pieces() {
      middle = above(design.tile_of(piece), if piece.kind == :basin { -0.25 } else { 0.55 })
      expect taken(middle + aside, reach, design, selected) == some((piece, false))
    }

    if selected.kind == :nozzle {
      handle = handle_of(design.nozzles[selected.index])
      expect taken(handle + aside, reach, design, selected) == some((selected, true))
    }
  }
}

test "a longer reach never takes something else in place of what a shorter one found" (
  scattered: Design,
  short: Reach,
) {
  design = crowded(scattered)
  for tile in 0..16 {
    for step in -4..16 {
      (point, selected) = (above(tile, F64(step) / 4.0), design.pieces().first())
      found = taken(point, short, design, selected) else continue
      expect taken(point, 200, design, selected) == found
    }
  }
}
