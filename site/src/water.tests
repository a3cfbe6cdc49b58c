import vectors { vec2 }

const any_drop = Drop { origin: vec2(0.0, 9.0), velocity: vec2(1.0, -1.0), launched_at: 0 }

test "a pour stops when its source is empty, or when its target is full" {
  var water = Water.new(100)
  water.pour(:hub_tank, :puddle(7), 500)
  expect water.hub_tank == 0 and water.puddles[7] == 100
  water.pour(:rim_tank, :basin(2), 500)
  expect water.basins[2] == 150 and water.rim_tank == 5750
}

test "a drop goes from the rim tank, through the air, to where it lands" {
  var water = Water.new(0)
  expect water.launch(any_drop)
  expect water.rim_tank == 5999 and water.flight.size == 1
  water.land(0, :basin(1))
  expect water.flight.is_empty() and water.basins[1] == 1
}

test "an empty tank launches nothing" {
  var water = Water.new(0)
  water.pour(:rim_tank, :puddle(0), total_drops)
  expect not water.launch(any_drop)
  expect water.flight.is_empty()
}

test "a mop sends every puddle to the rim tank, and moves no other water" {
  var water = Water.new(100)
  water.pour(:rim_tank, :basin(2), 40)
  expect water.launch(any_drop)
  before = copy water
  water.pour(:rim_tank, :puddle(0), 1)
  water.pour(:rim_tank, :puddle(119), each(7, total_drops))
  water.mop()
  expect water == before and water.rim_tank == 5859
}
