// Watches a puddle that has each of these depths in turn, for a cycle each.
fn phase_after(depths: List<Size>) -> Phase {
  var tide = Tide.new()
  for cycle, depth in depths {
    var water = Water.new(0)
    water.pour(:rim_tank, :puddle(9), depth)
    for beat in 0..180 { tide.watch(77 + cycle * 180 + beat, water) }
  }

  tide.phase
}

test phase_after {
  [5]             => :grace
  [5, 5]          => :level
  [5, 6]          => :grace
  [5, 6, 7]       => :shifting
  [7, 6, 5]       => :shifting
  [5, 6, 5]       => :level
  [5, 6, 7, 5]    => :shifting
  [5, 6, 7, 8, 8] => :level
}

test "a puddle that creeps along without growing isn't level" {
  var tide = Tide.new(), water = Water.new(0)
  water.pour(:rim_tank, :puddle(9), 4)
  tide.watch(0, water)
  water.pour(:puddle(9), :puddle(10), 1)
  tide.watch(180, water)
  expect tide.phase != :level
}

// The water never moves, but is disturbed just after each of these ticks.
fn changes_of_phase(disturbances: List<Int>) -> List<(Int, Phase)> {
  var tide = Tide.new(), changes = List<(Int, Phase)>()
  for tick in 0..1000 {
    before = tide.phase
    tide.watch(tick, Water.new(0))
    if disturbances.has(tick) { tide.disturb() }
    if tide.phase != before { changes.push((tick, tide.phase)) }
  }

  changes
}

test changes_of_phase {
  []              => [(180, :level)]
  [0]             => [(181, :level)]
  [100, 200, 300] => [(360, :shifting), (481, :level)]
  [200]           => [(180, :level), (200, :shifting), (381, :level)]
}
