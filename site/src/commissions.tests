import ./design { Kind }
import ./fixtures { creeping_puddle, jet, solution_to }
import ./station { Station }
import ./tour { Tour }

const puzzles = all.filter(commission => commission != open_house())

// Receives each delegation in turn, for as long as any of them could need.
fn after_every_visit(commission: Commission, design: Design) -> Station {
  var station = Station.new(commission, design)
  for visit in commission.visits {
    station.receive(visit.guests)
    for _ in 0..25 * 60 {
      if not station.trial.sealed.has(visit.guests) { station.step() }
    }
  }

  station
}

test "every commission can be passed with what it allows" {
  set_time_limit(2m)
  commission = each(all)
  expect commission.allows(solution_to(commission))
  expect after_every_visit(commission, solution_to(commission)).has_passed()
}

test "after the house fountain, no sketch passes as it stands" {
  set_time_limit(2m)
  commission = each(puzzles)
  expect commission.allows(commission.sketch)
  expect not after_every_visit(commission, commission.sketch).has_passed()
}

// The house fountain and "Turning back" both leave a spill on a rug as the spin changes.
test "a solution keeps its seals, and its guests dry, however often they come back" {
  set_time_limit(2m)
  commission = each(all)
  var station = after_every_visit(commission, solution_to(commission))
  for visit in commission.visits + commission.visits.reversed() {
    station.receive(visit.guests)
    for tick in 0..1800 {
      station.step()
      expect station.has_passed() and station.verdict() is :settling | :going_well
      if tick > 1000 { expect station.report().verdict() == :going_well }
    }
  }
}

// Each of these keeps the guests dry for six seconds, and then wets one as its puddle spreads.
test "a puddle that's on its way to a guest earns no seal" {
  design = each(creeping_puddle, Design { nozzles: [jet(100, -34, 115)] })
  var station = Station.new(wide_of_the_mark(), design)
  var was_wet = false
  for _ in 0..4000 {
    station.step()
    expect station.trial.sealed.is_empty()
    if station.report().verdict() == :wet { was_wet = true }
  }

  expect was_wet
}

test "tired thrusters can't earn a seal without the pump" {
  unpumped = Design { ..solution_to(tired_thrusters()), hub_percent: 50 }
  station = after_every_visit(tired_thrusters(), unpumped)
  expect station.trial.sealed.is_empty() and station.report().verdict() == :too_light
}

// Designs and check marks are saved by title.
test "no two commissions have the same title" {
  expect Set.of(all.map(commission => commission.title)).size == all.size
}

// A seal is a delegation's, so one that came twice would only be tried once.
test "no delegation comes twice to a commission" {
  visits = each(all).visits
  expect Set.of(visits.map(visit => visit.guests)).size == visits.size
}

test "pieces can be added until the commission has no more, and start clear of the rugs" {
  commission = each(puzzles)
  var design = Design {}
  for kind in [Kind.basin, :nozzle] {
    while commission.add(kind, edit design) is not none {}
  }

  expect design.nozzles.size == commission.nozzles and design.basins.size == commission.basins
  expect commission.visits.all(visit => visit.rugs.all(rug => design.basin_over(rug) is none))
}

// Boils down what the water and the trial do at every tick of a minute's tour.
fn fingerprint(commission: Commission, design: Design) -> Int {
  var station = Station.new(commission, design), guide = Tour {}, digest = 0
  for _ in 0..3600 {
    station.step()
    guide.step(edit station)
    for figure in [
      Int(station.visit.guests),
      Int(station.verdict()),
      Int(station.report().phase),
      station.trial.progress,
      station.trial.sealed.size,
      station.water.rim_tank,
      station.water.puddles.sum(),
    ] {
      digest = (digest * 31 + figure) % 1_000_000_007
    }
  }

  digest
}

// These recorded figures pin down every tick, so any change to how water moves or how a run is
// judged shows here. They're in the order of the commissions.
test "left alone, each sketch and each solution runs its first minute exactly as recorded" {
  set_time_limit(2m)
  expect all.map(commission => fingerprint(commission, commission.sketch))
    == [605344773, 255940601, 589571558, 303529420, 835888232, 652516595, 994168942]
  expect puzzles.map(commission => fingerprint(commission, solution_to(commission)))
    == [624780991, 815298688, 690878710, 471817398, 14678608, 167304958]
}

// These recorded figures pin down how long a player waits for a pass, with the guests in turn.
test "each solution passes at its recorded tick" {
  set_time_limit(2m)
  (commission, tick) = each(
    (open_house(), 5239),
    (wide_of_the_mark(), 569),
    (two_homes(), 1568),
    (turning_back(), 1934),
    (tired_thrusters(), 2072),
    (dry_season(), 1315),
    (state_banquet(), 4998),
  )
  var station = Station.new(commission, solution_to(commission)), guide = Tour {}
  while not station.has_passed() {
    station.step()
    guide.step(edit station)
  }

  expect station.tick == tick
}
