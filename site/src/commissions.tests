import ./design { Kind }
import ./station { Station }
import ./tour { Tour }

// Receives each delegation in turn, for as long as any of them could need.
fn after_every_visit(commission: Commission, design: Design) -> Station {
  var station = Station.new(commission, design)
  for visit in commission.visits {
    station.receive(visit.guests)
    for _ in 0..25 * 60 {
      if not station.trial.sealed.has(visit.guests) { station.step() }
    }
  }

  station
}

fn jet(tile: Tile, lean: design.Lean, speed: design.Speed) -> Nozzle {
  Nozzle { tile, lean, speed }
}

const solutions: List<Design> = [
  all[0].sketch,
  Design { nozzles: [jet(110, 0, 135)], basins: [9] },
  Design { nozzles: [jet(110, -14, 92)], basins: [0, 14] },
  Design { nozzles: [jet(5, -48, 68)], basins: [116] },
  Design { nozzles: [jet(100, 15, 80), jet(40, -30, 110)], basins: [3, 44, 91], hub_percent: 100 },
  Design { nozzles: [jet(7, -37, 138)] },
  Design {
    nozzles: [jet(100, 35, 90), jet(30, -44, 52), jet(72, -52, 113)],
    basins: [0, 23, 60, 109],
  },
]

test "every commission can be passed with what it allows" {
  set_time_limit(2m)
  index = each(0..all.size)
  expect all[index].allows(solutions[index])
  expect after_every_visit(all[index], solutions[index]).has_passed()
}

test "after the house fountain, no sketch passes as it stands" {
  set_time_limit(2m)
  index = each(1..all.size)
  expect all[index].allows(all[index].sketch)
  expect not after_every_visit(all[index], all[index].sketch).has_passed()
}

// The house fountain and "Turning back" both leave a spill on a rug as the spin changes.
test "a solution keeps its seals, and its guests dry, however often they come back" {
  set_time_limit(2m)
  index = each(0..all.size)
  var station = after_every_visit(all[index], solutions[index])
  for visit in all[index].visits + all[index].visits.reversed() {
    station.receive(visit.guests)
    for tick in 0..1800 {
      station.step()
      expect station.has_passed() and station.verdict() is :settling | :going_well
      if tick > 1000 { expect station.report().verdict() == :going_well }
    }
  }
}

// Each of these once passed, and then wet a guest with a puddle that was still spreading.
test "a puddle that's on its way to a guest earns no seal" {
  var station =
    Station.new(all[1], Design { nozzles: [each(jet(100, -34, 115), jet(104, 1, 140))] })
  var was_wet = false
  for _ in 0..4000 {
    station.step()
    expect station.trial.sealed.is_empty()
    if station.report().verdict() == :wet { was_wet = true }
  }

  expect was_wet
}

test "tired thrusters can't earn a seal without the pump" {
  unpumped = Design { ..solutions[4], hub_percent: 50 }
  station = after_every_visit(all[4], unpumped)
  expect station.trial.sealed.is_empty() and station.report().verdict() == :too_light
}

// Designs and ticks are saved by title.
test "no two commissions have the same title" {
  expect Set.of(all.map(commission => commission.title)).size == all.size
}

// A seal is a delegation's, so one that came twice would only be tried once.
test "no delegation comes twice to a commission" {
  visits = all[each(0..all.size)].visits
  expect Set.of(visits.map(visit => visit.guests)).size == visits.size
}

test "pieces can be added until the commission has no more, and start clear of the rugs" {
  commission = all[each(1..all.size)]
  var design = Design {}
  for kind in [Kind.basin, :nozzle] {
    while commission.add(kind, edit design) is not none {}
  }

  expect design.nozzles.size == commission.nozzles and design.basins.size == commission.basins
  expect commission.visits.all(visit => visit.rugs.all(rug => design.basin_over(rug) is none))
}

// Boils down what the water and the trial do at every tick of a minute's tour.
fn fingerprint(commission: Commission, design: Design) -> Int {
  var station = Station.new(commission, design), guide = Tour {}, digest = 0
  for _ in 0..3600 {
    station.step()
    guide.step(edit station)
    for figure in [
      Int(station.visit.guests),
      Int(station.verdict()),
      Int(station.report().trend),
      station.trial.progress,
      station.trial.sealed.size,
      station.water.rim_tank,
      station.water.puddles.sum(),
    ] {
      digest = (digest * 31 + figure) % 1_000_000_007
    }
  }

  digest
}

// These were recorded before there was a mop.
test "a player who never mops gets what they always did, at every tick" {
  set_time_limit(2m)
  expect all.map(commission => fingerprint(commission, commission.sketch))
    == [605344773, 255940601, 589571558, 303529420, 835888232, 652516595, 994168942]
  expect List.filled_by(all.size - 1, k => fingerprint(all[k + 1], solutions[k + 1]))
    == [624780991, 815298688, 690878710, 471817398, 14678608, 167304958]
}

// These were recorded before the pump could outdo twelve jets.
test "the house fountain and each solution pass at the tick that they always did" {
  set_time_limit(2m)
  index = each(0..all.size)
  var station = Station.new(all[index], solutions[index]), guide = Tour {}
  while not station.has_passed() {
    station.step()
    guide.step(edit station)
  }

  expect station.tick == [5239, 569, 1568, 1934, 2072, 1315, 4998][index]
}
