// Where every drop on the station is. Other modules can only move water through these methods, so
// the total holds whatever they do.
import ./drop { Drop }
import ./wheel { Tile }

pub const total_drops = 6000
pub const hub_capacity = 2400
pub const basin_capacity = 150
pub const max_basins = 6

pub type BasinSlot = Int where 0 <= it < max_basins
pub type HubLevel = Int where 0 <= it <= hub_capacity
pub type BasinLevel = Int where 0 <= it <= basin_capacity

// The places where water can rest.
pub type Place = rim_tank | hub_tank | basin(BasinSlot) | puddle(Tile)

pub type Water {
  pub readonly rim_tank: Size,
  pub readonly hub_tank: HubLevel,
  pub readonly basins: List<BasinLevel>,
  pub readonly puddles: List<Size>,
  pub readonly flight: List<Drop>,
} where basins.size == max_basins and puddles.size == wheel.tile_count
  // No drop is ever made or lost.
  claim @rim_tank + @hub_tank + @basins.sum() + @puddles.sum() + @flight.size == total_drops

pub fn Water.new(in_hub: HubLevel) -> Water {
  Water {
    rim_tank: total_drops - in_hub,
    hub_tank: in_hub,
    basins: List.filled(max_basins, 0),
    puddles: List.filled(wheel.tile_count, 0),
    flight: [],
  }
}

pub fn Water.held_in(self, place: Place) -> Size {
  match place {
    :rim_tank => @rim_tank
    :hub_tank => @hub_tank
    :basin(slot) => @basins[slot]
    :puddle(tile) => @puddles[tile]
  }
}

// The rim tank and the floor could each take all the water that there is.
pub fn Water.room_in(self, place: Place) -> Size {
  match place {
    :hub_tank => hub_capacity - @hub_tank
    :basin(slot) => basin_capacity - @basins[slot]
    :rim_tank | :puddle(_) => total_drops
  }
}

// Moves up to `most` drops, or as many as one place has and the other has room for.
pub fn Water.pour(edit self, from: Place, to: Place, most: Size) {
  spec moved = if from == to { 0 } else { min(most, min(old @held_in(from), old @room_in(to))) }

  claim @held_in(from) == old @held_in(from) - moved
  claim @held_in(to) == old @held_in(to) + moved
  claim every other: Place {
    other == from or other == to or @held_in(other) == (old self).held_in(other)
  }

  claim identical(@flight, old @flight)

  count = min(most, min(@held_in(from), @room_in(to)))
  match from {
    :rim_tank => @rim_tank -= count
    :hub_tank => @hub_tank -= count
    :basin(slot) => @basins[slot] -= count
    :puddle(tile) => @puddles[tile] -= count
  }

  match to {
    :rim_tank => @rim_tank += count
    :hub_tank => @hub_tank += count
    :basin(slot) => @basins[slot] += count
    :puddle(tile) => @puddles[tile] += count
  }
}

// Sends every puddle to the rim tank.
pub fn Water.mop(edit self) {
  claim every depth in @puddles { depth == 0 }
  claim @rim_tank == old @rim_tank + (old @puddles).sum()
  claim identical(self, Water { ..old self, rim_tank: @rim_tank, puddles: @puddles })

  @rim_tank += @puddles.sum()
  @puddles = List.filled(wheel.tile_count, 0)
}

// Sends a drop from the rim tank into the air. Returns false if the tank is empty.
pub fn Water.launch(edit self, drop: Drop) -> Bool {
  claim result == (old @rim_tank > 0)
  claim if result {
    @rim_tank == old @rim_tank - 1 and identical(@flight, old @flight + [drop])
  } else {
    identical(self, old self)
  }

  if @rim_tank == 0 { return false }
  @rim_tank -= 1
  @flight.push(drop)
  true
}

// Brings a drop to rest in a place that has room. The last drop in `flight` takes its index.
pub fn Water.land(edit self, index: Size, place: Place) {
  require index < @flight.size and @room_in(place) > 0
  claim @flight.size == old @flight.size - 1
  claim every at, drop in @flight {
    identical(drop, (old @flight)[if at == index { @flight.size } else { at }])
  }

  claim @held_in(place) == old @held_in(place) + 1

  _ = @flight.swap_remove(index)
  match place {
    :rim_tank => @rim_tank += 1
    :hub_tank => @hub_tank += 1
    :basin(slot) => @basins[slot] += 1
    :puddle(tile) => @puddles[tile] += 1
  }
}
