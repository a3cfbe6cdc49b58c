// What the player decides: where the nozzles and basins go, and how much water the hub holds.
import json { Json }
import ./drop { Throw }
import ./water { BasinSlot, HubLevel }
import ./wheel { Tile, Way }

pub const max_nozzles = 12

// A basin covers this many tiles on each side of its middle one.
pub const basin_reach = 3

// A lean is in degrees from straight up, toward spinward. A speed is in tenths of a meter a second.
pub const max_lean = 70
pub const min_speed = 20
pub const max_speed = 140
pub type Lean = Int where -max_lean <= it <= max_lean
pub type Speed = Int where min_speed <= it <= max_speed
pub type Percent = Int where 0 <= it <= 100

pub data Nozzle { tile: Tile, lean: Lean = 0, speed: Speed = 60 }
pub Nozzle is Json

pub table Kind | title: Str {
  nozzle       | "Nozzle"
  basin        | "Basin"
}

// One of a design's nozzles or basins, by its place in that list.
pub data Piece { kind: Kind, index: Size }

// A basin is named by its middle tile. A nozzle may stand in a basin.
pub data Design { nozzles: List<Nozzle> = [], basins: List<Tile> = [], hub_percent: Percent = 50 }
  where nozzles.size <= max_nozzles and basins.size <= water.max_basins

pub Design is Json

pub fn Nozzle.throw(self) -> Throw {
  Throw {
    bearing: wheel.bearing_of_tile(@tile),
    lean: F64(@lean).to_radians(),
    speed: F64(@speed) / 10.0,
  }
}

pub fn Design.hub_level(self) -> HubLevel { @hub_percent * water.hub_capacity / 100 }

pub fn Design.basin_over(self, tile: Tile) -> BasinSlot? {
  claim (result is not none) == any middle in @basins {
    any step in -3..=3 { (middle + step - tile) % 120 == 0 }
  }

  claim if result is some(slot) { wheel.steps_between(@basins[slot], tile) <= 3 }

  try @basins.find_where(middle => wheel.steps_between(middle, tile) <= basin_reach)
}

// The tiles on which the pieces of one kind stand.
pub fn Design.tiles_of(self, kind: Kind) -> List<Tile> {
  match kind {
    :nozzle => @nozzles.map(nozzle => nozzle.tile)
    :basin => @basins
  }
}

pub fn Design.tile_of(self, piece: Piece) -> Tile { @tiles_of(piece.kind)[piece.index] }

pub fn Design.pieces(self) -> List<Piece> {
  List.filled_by(@nozzles.size, index => Piece { kind: :nozzle, index })
    + List.filled_by(@basins.size, index => Piece { kind: :basin, index })
}

// Whether a piece could stand on this tile without touching another of its kind.
pub fn Design.has_room(self, piece: Piece, tile: Tile) -> Bool {
  claim result == every index, other in @tiles_of(piece.kind) {
    index == piece.index
      or wheel.steps_between(other, tile) >= (if piece.kind == :basin { 7 } else { 2 })
  }

  gap = if piece.kind == :basin { 2 * basin_reach + 1 } else { 2 }
  for index, other in @tiles_of(piece.kind) {
    if index != piece.index and wheel.steps_between(other, tile) < gap { return false }
  }

  true
}

// Returns the new piece, or none if there's no room for it there, or no room for any more.
pub fn Design.add(edit self, kind: Kind, tile: Tile) -> Piece? {
  piece = Piece { kind, index: @tiles_of(kind).size }
  if not @has_room(piece, tile) { return none }
  match kind {
    :nozzle if @nozzles.size < max_nozzles => @nozzles.push(Nozzle { tile })
    :basin if @basins.size < water.max_basins => @basins.push(tile)
    else => return none
  }

  piece
}

// The piece stays where it is if there's no room for it on that tile.
pub fn Design.move(edit self, piece: Piece, tile: Tile) {
  if not @has_room(piece, tile) { return }
  match piece.kind {
    :nozzle => @nozzles[piece.index].tile = tile
    :basin => @basins[piece.index] = tile
  }
}

// Moves the piece to the nearest place this way that has room, past any neighbors.
pub fn Design.nudge(edit self, piece: Piece, way: Way) {
  spec before = old self
  spec from = before.tile_of(piece)

  // It never goes where there's no room, and neither stops short of a place that has, nor skips it.
  claim @tile_of(piece) == from or before.has_room(piece, @tile_of(piece))
  claim every tile: Tile {
    if tile != from and before.has_room(piece, tile) {
      0 < way.distance(from, @tile_of(piece)) <= way.distance(from, tile)
    }
  }

  claim every kind: Kind {
    @tiles_of(kind).size == before.tiles_of(kind).size and every index, tile in @tiles_of(kind) {
      (kind == piece.kind and index == piece.index) or tile == before.tiles_of(kind)[index]
    }
  }

  start = @tile_of(piece)
  for steps in 1..wheel.tile_count {
    invariant every passed: Tile {
      if 0 < way.distance(from, passed) < steps { not before.has_room(piece, passed) }
    }

    tile = way.walk(start, steps)
    if @has_room(piece, tile) { return @move(piece, tile) }
  }
}

pub fn Design.remove(edit self, piece: Piece) {
  match piece.kind {
    :nozzle => _ = @nozzles.remove(piece.index)
    :basin => _ = @basins.remove(piece.index)
  }
}

// ## The arrow keys reach every place

// While a piece has yet to reach a place where it has room, each press brings it closer, and it
// still has room there. So either arrow gets it there in the end.
pub proof fn nudges_close_in(design: Design, piece: Piece, way: Way, goal: Tile) {
  require piece.index < design.tiles_of(piece.kind).size
  require design.has_room(piece, goal) and design.tile_of(piece) != goal
  claim if after_nudge(design, piece, way) is some(after) {
    after.has_room(piece, goal)
      and 0 <= way.distance(after.tile_of(piece), goal) < way.distance(design.tile_of(piece), goal)
  }
}

fn after_nudge(design: Design, piece: Piece, way: Way) -> Design? {
  var after = design
  after.nudge(piece, way)
  after
}
