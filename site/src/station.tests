import ./delegation { Delegation }
import ./fixtures { commission_for, empty_room, fickle_commission, fickle_design, jet, row_of_jets }
import ./trial { Verdict }
import ./visit { Lantern }

// This jet lands on tile 14 at Earth's spin, and on tile 23 at that of Mars.
const upright = Nozzle { tile: 10 }
const low_lantern = Lantern { tile: 10, height: 1.0 }

fn party(guests: Delegation, rug: Tile) -> Visit {
  Visit { guests, rugs: [rug], lantern: low_lantern }
}

fn station_for(visits: List<Visit>, design: Design) -> Station {
  Station.new(commission_for(visits), design)
}

fn Station.run(edit self, seconds: Int) {
  for _ in 0..seconds * 60 { @step() }
}

fn verdict_after_a_while(visit: Visit, design: Design) -> Verdict {
  var station = station_for([visit], design)
  station.run(12)
  expect station.has_passed() == (station.report().verdict() == :going_well)
  station.report().verdict()
}

test "a jet lands where its forecast says, and the basin there catches all of it" {
  var station = station_for([party(:earth, 20)], Design { nozzles: [upright], basins: [14] })
  station.run(4)
  expect station.splashes.size > 30
  expect station.splashes.all(splash => splash.landing is :floor(14 | 15))
  expect station.water.puddles.sum() == 0
}

test verdict_after_a_while {
  party(:earth, 20), Design { nozzles: [upright], basins: [14] }     => :going_well
  party(:earth, 20), Design { nozzles: [upright] }                   => :wet
  party(:earth, 13), Design { nozzles: [upright] }                   => :wet
  party(:earth, 20), Design {}                                       => :lantern_dark
  party(:earth, 60), Design { nozzles: [upright], hub_percent: 100 } => :too_heavy
  party(:earth, 60), Design { nozzles: [upright], hub_percent: 0 }   => :too_light
}

test "a design that suits one spin doesn't pass if it wets the guests at another" {
  visits = [party(:earth, 27), party(:mars, 27)]
  var station = station_for(visits, Design { nozzles: [upright], basins: [14] })
  station.run(12)
  station.receive(:mars)
  station.run(20)
  expect station.trial.sealed == Set.of([Delegation.earth])
  expect station.report().verdict() == :wet and not station.has_passed()
}

test "a design passes when it has run dry for everyone, until it's changed" {
  visits = [party(:earth, 29), party(:mars, 29)]
  design = Design { nozzles: [upright], basins: [14, 23] }
  var station = station_for(visits, design)
  station.run(12)
  expect not station.has_passed()
  station.receive(:mars)
  station.run(14)
  expect station.has_passed()
  station.redesign(design)
  expect station.has_passed()
  station.redesign(Design { ..design, hub_percent: 51 })
  expect station.trial.sealed.is_empty()
}

test "guests bring the commission's rugs and lantern, and those who aren't in it are turned away" {
  martians = Visit { guests: :mars, rugs: [5, 50], lantern: Lantern { tile: 70, height: 3.0 } }
  var station = station_for([party(:earth, 29), martians], Design {})
  station.receive(:mars)
  expect station.visit == martians
  station.receive(:luna)
  expect station.visit == martians
}

test "a slow jet earns no seal while its first water is still on its way to the guests" {
  drifting = Nozzle { tile: 10, lean: -70, speed: 38 }
  visit = Visit { guests: :luna, rugs: [], lantern: Lantern { tile: 9, height: 0.8 } }
  flight = visit.forecast(drifting.throw(), Delegation.luna.rate)
  :floor(tile) = flight.landing else panic("this jet misses the hub")
  expect flight.path.size > 2 * trial.run_ticks

  var station = station_for([Visit { ..visit, rugs: [tile] }], Design { nozzles: [drifting] })
  station.run(40)
  expect station.is_lantern_lit() and station.trial.sealed.is_empty()
}

// How long it is until a run begins.
fn Station.ticks_to_start(edit self) -> Int {
  start = @tick
  @step()
  while @trial.progress == 0 and @tick < start + 2000 { @step() }
  @tick - start
}

// The jet flutters for 90 ticks, and its drops are in the air for 121, give or take one.
test "a new design waits for its own water, even if the old one was running well" {
  var station = station_for([party(:earth, 60)], Design { nozzles: [upright], basins: [14] })
  station.run(5)
  expect station.trial.progress > 0
  station.redesign(Design { nozzles: [upright], basins: [15] })
  expect 210 <= station.ticks_to_start() <= 212
}

// The thrusters take 109 ticks to get from the spin of Mars to Earth's.
test "a run waits for water that was thrown after the thrusters stopped" {
  design = Design { nozzles: [upright], basins: [14, 23] }
  var station = station_for([party(:mars, 60), party(:earth, 60)], design)
  station.run(6)
  station.receive(:earth)
  expect 108 + 210 <= station.ticks_to_start() <= 108 + 212
}

// The pump takes 35 ticks to get within 60 drops of the 480 that it has to move. At the faster
// spin, a drop is in the air for 118.
test "a run waits for water that was thrown after the pump had done its work" {
  design = Design { nozzles: [upright], basins: [14] }
  var station = station_for([party(:earth, 60)], design)
  station.run(5)
  station.redesign(Design { ..design, hub_percent: 70 })
  expect 34 + 207 <= station.ticks_to_start() <= 34 + 209
}

test "pumping water to the hub speeds the wheel up, with no help from the thrusters" {
  var station = station_for([party(:earth, 60)], Design {})
  (rate, momentum) = (station.rate(), station.momentum)
  station.redesign(Design { hub_percent: 100 })
  station.run(3)
  expect station.water.hub_tank == 2400 and station.momentum == momentum
  expect rate * 104 / 100 < station.rate() < rate * 105 / 100
}

// These were worked out from the chord that a drop crosses, and the angle that the floor turns.
test "pumping changes how fast the wheel turns, and so where the water lands" {
  (hub_percent, radians_a_second, tile) = each((0, 0.9508, 25), (50, 0.9905, 24), (100, 1.0335, 23))
  usual = Design { nozzles: [Nozzle { tile: 10, speed: 110 }] }
  var station = station_for([party(:earth, 60)], usual)
  station.redesign(Design { ..usual, hub_percent: design.Percent(hub_percent) })
  station.run(5)
  start = station.angle
  station.run(2)
  expect wheel.angle_between(start, station.angle).is_near(radians_a_second, 0.0001)
  on_target = station.splashes.count(splash => splash.landing == :floor(wheel.wrap(tile)))
  expect on_target > 30
}

// The jet's top is 2.04 m above tile 12.
test "a jet lights a lantern that it passes at 51 cm, and not one at 71 cm" {
  (height, is_lit) = each((2.55, true), (2.75, false))
  visit = Visit { guests: :earth, rugs: [60], lantern: Lantern { tile: 12, height } }
  var station = station_for([visit], Design { nozzles: [upright], basins: [14] })
  station.run(12)
  expect station.is_lantern_lit() == is_lit and station.has_passed() == is_lit
}

// At Luna's spin, these jets' drops hang in the air for over twelve seconds.
fn running_dry() -> Station {
  station_for([party(:luna, 7)], Design { nozzles: row_of_jets(8, 15, -70, 38) })
}

test "slow jets can empty the rim tank, and then the display isn't working" {
  var station = running_dry()
  station.run(12)
  expect station.report().verdict() == :tank_empty
}

test "the pump lowers the hub all the way to its setting, whatever number of jets land in it" {
  set_time_limit(2m)
  nozzles = row_of_jets(each(1..=12), 10, -40, 130)
  var station = station_for([party(:trappist, 5)], Design { nozzles })
  station.run(4)
  station.redesign(Design { nozzles, hub_percent: each(49, 40) })
  station.run(6)
  var lowest = 2400
  for _ in 0..90 {
    station.step()
    lowest = min(lowest, station.water.hub_tank)
  }

  expect station.splashes.all(splash => splash.landing == :hub)
  expect lowest == station.trial.design.hub_level()
}

// At Kepler's spin these jets' drops reach the hub in bunches.
test "the hub stays within 60 drops of its setting, however the jets bunch" {
  nozzles = row_of_jets(each(11, 12), 10, -68, 128)
  var station = station_for([party(:kepler, 5)], Design { nozzles, hub_percent: 0 })
  for _ in 0..900 {
    station.step()
    expect station.water.hub_tank <= 60
  }

  expect station.splashes.all(splash => splash.landing == :hub) and station.is_settled()
}

test "any design can be run, and then swapped for any other" (
  first: Design,
  second: Design,
  guests: Delegation,
) {
  visits = Delegation.all.reversed().map(them => party(them, if them == :kepler { 40 } else { 90 }))
  var station = station_for(visits, first)
  station.run(2)
  station.redesign(second)
  station.receive(guests)
  station.run(2)
  expect station.water.flight.all(drop => drop.seen_from_outside(station.tick).length() < 10.0)
}

// ## What a seal promises

// No puzzle allows more jets than this.
type Jets = List<Nozzle> where 1 <= it.size <= 3
type Basins = List<Tile> where it.size <= 4

// A guest could have stood on any tile that the run left dry. So this tries every rug at once.
// `mop_at` counts the ticks from the seal.
fn expect_seal_to_last(edit station: Station, mop_at: Int? = none) {
  var last_wet = List.filled(120, -1000)
  while not station.has_passed() {
    station.step()
    if station.report().verdict() == :tank_empty { return }
    expect station.tick < 12_000
    for tile, depth in station.water.puddles {
      if depth > 0 { last_wet[tile] = station.tick }
    }
  }

  left_dry = List.filled_by(120, k => k).filter(tile => last_wet[tile] <= station.tick - 360)
  for tick in 0..1500 {
    if mop_at == tick { station.mop() }
    station.step()
    expect left_dry.all(tile => station.water.puddles[tile] == 0)
    expect station.trial.progress == 360
  }
}

test "after a seal, no water ever reaches a tile that the run left dry" (
  nozzles: Jets,
  basins: Basins,
  guests: Delegation,
) {
  set_time_limit(2m)
  design = Design { nozzles, basins }
  var station = station_for([empty_room(guests, design)], design)
  expect_seal_to_last(edit station)
}

test "nor does it from a basin that overflows, or a fountain that repeats every other cycle" {
  set_time_limit(2m)
  (guests, design) = each(
    (
      Delegation.earth,
      Design {
        nozzles: [jet(8, 0, 60), jet(10, 0, 60), jet(12, 0, 60), jet(14, 0, 60)],
        basins: [14],
      },
    ),
    (
      Delegation.luna,
      Design {
        nozzles: [
          jet(87, 19, 121), jet(116, -10, 105), jet(67, 50, 85), jet(8, -18, 44), jet(98, 26, 98),
          jet(107, 28, 37), jet(108, 29, 93), jet(29, -35, 102), jet(13, 33, 96),
          jet(101, -53, 135), jet(26, 30, 139),
        ],
        basins: [42, 3, 34, 73, 87],
      },
    ),
  )
  var station = station_for([empty_room(guests, design)], design)
  expect_seal_to_last(edit station)
  expect station.has_passed()
}

test "a jet that ran dry has to be whole again before a run can begin" {
  var station = running_dry()
  while station.water.rim_tank > 0 { station.step() }
  station.step()
  expect station.unsettled_at == station.tick
}

// Mars has given its seal, and returns after Trappist's visit.
fn back_on_a_wetter_floor() -> Station {
  var station = Station.new(fickle_commission, fickle_design)
  station.run(67)
  station.receive(:trappist)
  station.run(20)
  expect station.trial.sealed.has(:mars)
  station.receive(:mars)
  station
}

test "guests who come back to a wetter floor take their seal back" {
  set_time_limit(2m)
  var station = back_on_a_wetter_floor()
  station.run(90)
  expect station.verdict() == :wet
  expect station.report().phase == :level and not station.trial.sealed.has(:mars)
}

// ## The mop

// From a mopped floor, this jet's puddle takes 234 ticks to reach a guest on tile 24.
fn spilling_toward(rug: Tile) -> Station {
  station_for([party(:earth, rug)], Design { nozzles: [upright] })
}

// A mop that keeps time with the jets' cycle leaves the water just where it was a cycle before.
test "mopping keeps a guest dry, but earns no seal for a design that would wet them" {
  period = each(1, 60, 90, 180)
  var station = spilling_toward(24)
  for _ in 0..1800 {
    station.step()
    expect station.trial.sealed.is_empty() and not station.is_wet(24)
    if station.tick % period == 0 { station.mop() }
  }

  expect station.trial.progress == 359
  for _ in 0..900 {
    station.step()
    expect station.trial.sealed.is_empty()
  }

  expect station.verdict() == :wet
}

test "water that had found its level has to find it again after a mop" {
  var station = spilling_toward(24)
  station.run(30)
  expect station.verdict() == :wet and station.report().phase == :level
  station.mop()
  expect station.report().phase == :shifting and not station.is_wet(24)
  for _ in 0..1800 {
    station.step()
    expect station.trial.sealed.is_empty()
  }
}

test "a run keeps its progress through a mop, and a good design still earns its seal" {
  var station = spilling_toward(60)
  station.run(6)
  progress = station.trial.progress
  station.mop()
  expect progress > 0 and station.trial.progress == progress
  expect_seal_to_last(edit station)
}

test "a mop on a dry floor does nothing at all" {
  var station = station_for([party(:earth, 60)], Design { nozzles: [upright], basins: [14] })
  station.run(each(0, 5, 8, 12))
  before = copy station
  station.mop()
  expect station == before
}

test "a guest who has just been splashed is still wet after a mop" {
  var station = spilling_toward(13)
  station.run(12)
  station.mop()
  expect station.water.puddles.sum() == 0 and station.verdict() == :wet
}

test "a mop neither ends the grace, nor adds to it" {
  set_time_limit(2m)
  var station = back_on_a_wetter_floor()
  while not station.is_settled() { station.step() }
  for _ in 0..360 {
    station.mop()
    expect station.report().phase == :grace and station.trial.sealed.has(:mars)
    station.step()
  }

  expect station.report().phase == :shifting
}

test "one mop clears an earlier visit's puddle, and the seal that it was blocking comes" {
  set_time_limit(2m)
  var station = back_on_a_wetter_floor()
  station.run(90)
  expect station.verdict() == :wet and not station.trial.sealed.has(:mars)
  station.mop()
  station.run(90)
  expect station.verdict() == :going_well and station.trial.sealed.has(:mars)
}

type Gap = Int where 0 <= it <= 800
type Gaps = List<Gap> where 1 <= it.size <= 4

test "however the floor was mopped on the way to a seal, the seal lasts" (
  nozzles: Jets,
  basins: Basins,
  guests: Delegation,
  gaps: Gaps,
) {
  set_time_limit(3m)
  design = Design { nozzles, basins }
  var station = station_for([empty_room(guests, design)], design)
  for gap in gaps {
    for _ in 0..gap { station.step() }
    if station.has_passed() { return }
    station.mop()
  }

  expect_seal_to_last(edit station)
}

test "a puddle that's mopped after the seal grows back no wider" (
  nozzles: Jets,
  basins: Basins,
  guests: Delegation,
  beat: Beat,
) {
  set_time_limit(3m)
  design = Design { nozzles, basins }
  var station = station_for([empty_room(guests, design)], design)
  expect_seal_to_last(edit station, mop_at: beat)
}
