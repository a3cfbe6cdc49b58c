const pair = Design { nozzles: [Nozzle { tile: 30 }], basins: [31] }
const the_nozzle = Piece { kind: :nozzle, index: 0 }
const the_basin = Piece { kind: :basin, index: 0 }

fn above(tile: Int, height: F64) -> Point { wheel.point_at(F64(tile) * wheel.tile_angle, height) }

fn piece_at(point: Point, selected: Piece?) -> Piece? {
  at(point, 0.5, pair, selected).map(grip => grip.piece())
}

test "a nozzle is gripped before its basin, and its handle only while it's selected" {
  expect piece_at(above(30, 0.1), none) == the_nozzle
  expect piece_at(above(34, 0.0), none) == the_basin
  expect piece_at(above(36, 0.0), none) is none
  expect piece_at(above(30, 2.65), the_basin) is none
  expect at(above(30, 2.65), 0.5, pair, the_nozzle) == some(:handle(0))
}

test "a basin that is dragged by its edge moves as far as the pointer does" {
  var design = pair
  grip = at(above(34, 0.0), 0.5, design, none) else panic("the basin is there")
  grip.drag(edit design, above(2, 3.0))
  expect design.basins == [119]
}

test "dragging a handle to where another aim has it gives that aim" (wanted: Nozzle) {
  var design = Design { nozzles: [Nozzle { tile: wanted.tile }] }
  Grip.handle(0).drag(edit design, handle_of(wanted))
  expect design.nozzles == [wanted]
}

test "a handle that is dragged through the floor stops at its limits" {
  var design = pair
  Grip.handle(0).drag(edit design, above(15, -3.0))
  expect design.nozzles == [Nozzle { tile: 30, lean: -70, speed: 140 }]
}
