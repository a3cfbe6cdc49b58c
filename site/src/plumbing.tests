// Has some jets land on one tile for ten seconds.
fn after_pouring(jets: Size, tile: Tile, design: Design) -> Water {
  var water = Water.new(0)
  for tick in 0..600 {
    for _ in 0..jets { water.pour(:rim_tank, place_at(tile, water, design), 1) }
    drain_basins(edit water, design)
    drain_floor(edit water, design, tide.beat_of(tick))
  }

  water
}

fn wet_span(water: Water) -> (Int?, Int?) {
  (water.puddles.find_where(depth => depth > 0), water.puddles.find_last_where(depth => depth > 0))
}

test "a basin keeps up with three jets, and a fourth overflows it" {
  expect after_pouring(3, 60, Design { basins: [60] }).puddles.sum() == 0
  expect after_pouring(4, 60, Design { basins: [60] }).puddles[66] > 0
}

test "one jet on the bare floor wets nine tiles on each side" {
  expect wet_span(after_pouring(1, 60, Design {})) == (some(51), some(69))
}

test "a puddle runs into a basin, and gets no farther" {
  expect wet_span(after_pouring(1, 60, Design { basins: [66] })).1 == 62
}

test "a puddle is gone four seconds after the jet stops" {
  var water = after_pouring(1, 60, Design {})
  for tick in 0..240 { drain_floor(edit water, Design {}, tide.beat_of(tick)) }
  expect water.puddles.sum() == 0
}

test "a basin is topped up, and gives its water back when it's taken away" {
  var water = after_pouring(0, 60, Design { basins: [60] })
  expect water.basins[0] == 30
  drain_basins(edit water, Design {})
  expect water.rim_tank == 6000
}

test "the pump works both ways, and stops at its goal" {
  var water = Water.new(100)
  pump(edit water, 115, 0, 0)
  expect water.hub_tank == 112
  pump(edit water, 115, 0, 0)
  expect water.hub_tank == 115
  pump(edit water, 0, 0, 0)
  expect water.hub_tank == 103
}

// The hub's excess over a goal of 1,000, once these drops have landed and the pump has run.
fn excess_after(excess: Size, jets: Size, landed: Size) -> Int {
  var water = Water.new(HubLevel(1000 + excess + landed))
  pump(edit water, 1000, jets, landed)
  water.hub_tank - 1000
}

test excess_after {
  200, 11, 5  => 193
  200, 11, 20 => 199
  200, 12, 12 => 199
  30, 11, 20  => 38
  30, 12, 20  => 29
  55, 11, 20  => 60
  0, 12, 20   => 0
}
