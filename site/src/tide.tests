// Watches a puddle that has each of these depths in turn, for a cycle each.
fn trend_after(depths: List<Size>) -> Trend {
  var tide = Tide.new()
  for cycle, depth in depths {
    var water = Water.new(0)
    water.pour(:rim_tank, :puddle(9), depth)
    for beat in 0..180 { tide.watch(77 + cycle * 180 + beat, water) }
  }

  tide.trend
}

test trend_after {
  [5]             => :unknown
  [5, 5]          => :steady
  [5, 6]          => :unknown
  [5, 6, 7]       => :shifting
  [7, 6, 5]       => :shifting
  [5, 6, 5]       => :steady
  [5, 6, 7, 5]    => :shifting
  [5, 6, 7, 8, 8] => :steady
}

test "a puddle that creeps along without growing isn't steady" {
  var tide = Tide.new(), water = Water.new(0)
  water.pour(:rim_tank, :puddle(9), 4)
  tide.watch(0, water)
  water.pour(:puddle(9), :puddle(10), 1)
  tide.watch(180, water)
  expect tide.trend != :steady
}

// The water never moves, but is disturbed just after each of these ticks.
fn changes_of_trend(disturbances: List<Int>) -> List<(Int, Trend)> {
  var tide = Tide.new(), changes = List<(Int, Trend)>()
  for tick in 0..1000 {
    before = tide.trend
    tide.watch(tick, Water.new(0))
    if disturbances.has(tick) { tide.disturb() }
    if tide.trend != before { changes.push((tick, tide.trend)) }
  }

  changes
}

test changes_of_trend {
  []              => [(180, :steady)]
  [0]             => [(181, :steady)]
  [100, 200, 300] => [(360, :shifting), (481, :steady)]
  [200]           => [(180, :steady), (200, :shifting), (381, :steady)]
}
