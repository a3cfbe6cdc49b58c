type Edit = add(Kind, Tile) | move(u8, Tile) | remove(u8)

test "a basin covers seven tiles, even where the ring joins" {
  design = Design { basins: [60, 1] }
  expect [117, 118, 4, 5].map(tile => design.basin_over(tile)) == [none, 1, 1, none]
}

test "basins may touch but not overlap, and a nozzle may stand in one" {
  var design = Design { basins: [10] }
  expect design.add(:basin, 16) is none
  expect design.add(:basin, 17) == Piece { kind: :basin, index: 1 }
  expect design.add(:nozzle, 10) == Piece { kind: :nozzle, index: 0 }
}

test "a piece can move within its own place, but not onto another" {
  var design = Design { basins: [10, 30] }
  design.move(Piece { kind: :basin, index: 0 }, 12)
  design.move(Piece { kind: :basin, index: 1 }, 18)
  expect design.basins == [12, 30]
}

test "there are never more than twelve nozzles or six basins" {
  var design = Design {}
  for tile in 0..120 by 8 {
    _ = design.add(:nozzle, tile)
    _ = design.add(:basin, tile)
  }

  expect design.nozzles.size == 12 and design.basins.size == 6
}

test "no edits leave a tile under two basins" (edits: List<Edit>) {
  var design = Design {}
  for change in edits {
    match change {
      :add(kind, tile) => _ = design.add(kind, tile)
      :move(index, tile) => if design.pieces().get(index) is some(piece) {
        design.move(piece, tile)
      }
      :remove(index) => if design.pieces().get(index) is some(piece) { design.remove(piece) }
    }
  }

  covered =
    List.filled_by(120, k => wheel.wrap(k)).count(tile => design.basin_over(tile) is not none)
  expect covered == 7 * design.basins.size
}
