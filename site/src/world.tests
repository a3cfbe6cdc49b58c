import ./camera { Viewpoint }
import ./commissions
import ./design { Nozzle, Percent, Speed }
import ./fixtures { fickle_commission, fickle_design, solution_to }
import ./rehearsal { Rehearsal }
import ./visit { Visit }

test "every drop lands in the same place, whichever viewpoints are used" {
  house = commissions.open_house()
  var still = World.new(house, house.sketch)
  var roving = copy still
  for viewpoint in [Viewpoint.outside, :guest, :outside, :floor] {
    roving.camera.look_from(viewpoint)
    for _ in 0..100 {
      still.step()
      roving.play(1)
    }

    expect roving.station.splashes.size > 100
    expect roving.station.splashes == still.station.splashes
  }
}

// ## The warning

// What was really there at one tick.
data Sight { verdict: Verdict, wet_rugs: List<Tile> }

fn sight_of(station: Station) -> Sight {
  Sight {
    verdict: station.verdict(),
    wet_rugs: station.visit.rugs.filter(rug => station.is_wet(rug)),
  }
}

// The slow model looks back for a wet verdict that no whole dry second has followed. Such a second
// runs from one dry tick to another that is 60 later.
fn is_warning_due(sights: [Sight]) -> Bool {
  var dry_ticks = 0
  for sight in reverse sights {
    if sight.verdict == :wet { return true }
    dry_ticks = if sight.wet_rugs.is_empty() { dry_ticks + 1 } else { 0 }
    if dry_ticks == 61 { return false }
  }

  false
}

// `sights` has every tick since the design, the guests or the commission last changed.
fn expect_to_match(world: World, sights: [Sight]) {
  now = world.station.verdict()
  comes_first = now is :tank_empty | :too_light | :too_heavy | :settling
  expect world.verdict() == (if is_warning_due(sights) and not comes_first { :wet } else { now })

  last_second = sights[max(sights.size - 61, 0)..]
  for rug in world.station.visit.rugs {
    expect world.looks_wet(rug) == last_second.any(sight => sight.wet_rugs.has(rug))
  }
}

type Wait = Int where 0 <= it <= 240
type LappingSpeed = Int where 105 <= it <= 112

type Step =
  | play(Wait)
  | pause(Wait)
  | set_speed(LappingSpeed)
  | pump(Percent)
  | replace(Design)
  | invite(Delegation)
  | start_over
  | mop

type Steps = List<Step> where it.size <= 8

// Takes these steps, and compares what is shown with the model after each one and each tick.
fn follow(edit world: World, steps: [Step]) {
  var sights: List<Sight> = [sight_of(world.station)]
  for step in steps {
    (design, guests) = (copy world.station.trial.design, world.station.visit.guests)
    match step {
      :play(ticks) => play_and_compare(edit world, edit sights, ticks)
      :pause(frames) => for _ in 0..frames { world.play(0) }
      :set_speed(speed) => world.redesign(lapping(speed))
      :pump(hub_percent) => world.redesign(Design { ..design, hub_percent })
      :replace(other) => world.redesign(other)
      :invite(others) => world.invite(others)
      :start_over => world.start_over(copy world.station.commission, design)
      :mop => world.mop()
    }

    has_changed = world.station.trial.design != design or world.station.visit.guests != guests
    if step == :start_over or (has_changed and step is not :play(_)) {
      sights = [sight_of(world.station)]
    }

    expect_to_match(world, sights)
  }
}

fn play_and_compare(edit world: World, edit sights: List<Sight>, ticks: Int) {
  for _ in 0..ticks {
    guests = world.station.visit.guests
    world.play(1)
    if world.station.visit.guests != guests { sights.clear() }
    sights.push(sight_of(world.station))
    expect_to_match(world, sights)
  }
}

fn seconds(count: Size) -> List<Step> { List.filled(count, Step.play(60)) }

// At Earth's spin, this jet's puddle ends at about tile 14.
fn lapping(speed: Speed) -> Design {
  Design { nozzles: [Nozzle { tile: 110, speed }], basins: [110] }
}

// Every delegation stands on the rugs of "Wide of the mark", and Earth comes first.
fn open_to_all() -> Commission {
  earthlings = commissions.wide_of_the_mark().visits[0]
  others = Delegation.all.filter(guests => guests != :earth)
  Commission {
    ..commissions.wide_of_the_mark(),
    visits: [earthlings] + others.map(guests => Visit { ..earthlings, guests }),
  }
}

test "whatever the player does, what is shown stays wet until there has been a dry second" (
  speed: LappingSpeed,
  steps: Steps,
) {
  set_time_limit(3m)
  var world = World.new(open_to_all(), lapping(speed))
  follow(edit world, seconds(8) + steps + seconds(4))
}

test "a step that changes nothing leaves the warning up, and any other ends it" {
  set_time_limit(2m)
  steps: List<Step> = each(
    [Step.pause(200)],
    [Step.set_speed(108)],
    [Step.invite(:earth)],
    [Step.set_speed(109), :set_speed(108)],
    [Step.invite(:mars), :invite(:earth)],
    [Step.pump(100)],
    [Step.start_over],
  )
  var world = World.new(open_to_all(), lapping(108))
  follow(edit world, seconds(15) + steps + seconds(8))
}

test "after a mop, the warning still waits for its dry second" {
  var world = World.new(commissions.wide_of_the_mark(), lapping(109))
  while world.station.verdict() != :wet { world.play(1) }
  follow(edit world, [Step.mop, :pause(200), :play(60)])
  expect world.verdict() == :wet and world.looks_wet(15) and not world.station.is_wet(15)
  world.play(1)
  expect world.verdict() == :lantern_dark and not world.looks_wet(15)
}

test "a mop doesn't cut the applause short, or put off the next guests" {
  banquet = commissions.state_banquet()
  var world = World.new(banquet, banquet.sketch)
  world.invite(:trappist)
  while world.tour.applause < 10 { world.play(1) }
  expect world.station.water.puddles.sum() > 0

  var mopped = copy world
  for _ in 0..200 {
    mopped.mop()
    mopped.play(1)
    world.play(1)
    expect mopped.tour == world.tour and mopped.station.trial == world.station.trial
  }

  expect mopped.station.visit.guests == :mars
}

test "the guest whose rug a puddle laps at looks wet throughout, and the umbrellas stay up" {
  puzzle = commissions.wide_of_the_mark()
  var world = World.new(puzzle, puzzle.sketch)
  world.redesign(lapping(each(109, 108)))
  world.play(20 * 60)
  for _ in 0..600 {
    world.play(1)
    expect world.station.visit.rugs.filter(rug => world.looks_wet(rug)) == [15]
    expect world.mood.umbrellas > 0.99
  }
}

test "the warning's last second stands still in a pause, and is shorter in fast forward" {
  (pace, frames) = each((1, 60), (4, 15))
  var world = World.new(commissions.wide_of_the_mark(), lapping(107))
  world.play(20 * 60)
  while world.verdict() == :wet { world.play(1) }
  while world.verdict() != :wet { world.play(1) }

  // The second of its two laps is on the rug until 57 ticks after the first one began.
  world.play(57)
  expect world.station.is_wet(15)
  for _ in 0..frames {
    world.play(pace)
    for _ in 0..100 { world.play(0) }
    expect world.verdict() == :wet and world.looks_wet(15) and not world.station.is_wet(15)
  }

  world.play(1)
  expect world.verdict() == :lantern_dark and not world.looks_wet(15)
}

test "an empty tank is reported ahead of a warning that is up" {
  set_time_limit(2m)
  house = commissions.open_house()
  var world = World.new(house, Design { ..house.sketch, basins: [] })
  var sights: List<Sight> = [sight_of(world.station)]
  play_and_compare(edit world, edit sights, 3600)
  expect is_warning_due(sights) and world.verdict() is :tank_empty | :settling
}

// The recorded ticks pin down when each seal comes, which is the same whatever is shown as wet.
test "a warning doesn't move a seal, and a spill during the grace starts none" {
  set_time_limit(2m)
  turning_back = commissions.turning_back()
  var world = World.new(turning_back, turning_back.sketch)
  world.redesign(solution_to(turning_back))
  var sights: List<Sight> = [sight_of(world.station)]
  for (seals, tick) in [(1, 1314), (2, 2387)] {
    while world.station.trial.sealed.size < seals { play_and_compare(edit world, edit sights, 1) }
    expect world.station.tick == tick
  }

  var spills = 0
  for _ in 0..4000 {
    play_and_compare(edit world, edit sights, 1)
    expect world.station.has_passed() and world.verdict() != :wet
    if world.station.report().verdict() == :wet { spills += 1 }
  }

  expect spills > 100
}

// ## Outlooks

fn finding_for(commission: Commission, design: Design) -> Finding {
  rehearsal = Rehearsal.new(commission, design, 0).after(3 * 60 * 60)
  rehearsal.finding() else panic("every rehearsal ends")
}

test "an outlook lasts until the design or the commission changes, and can't come late" {
  homes = commissions.two_homes()
  finding = finding_for(homes, homes.sketch)
  var world = World.new(homes, homes.sketch)
  world.record(finding)
  world.invite(:mars)
  world.redesign(homes.sketch)
  world.play(4)
  expect world.outlook(:earth) == finding.outlook and world.outlook(:mars) is none

  if each(true, false) {
    world.redesign(Design { ..homes.sketch, hub_percent: 51 })
  } else {
    world.start_over(commissions.wide_of_the_mark(), homes.sketch)
  }

  expect world.outlook(:earth) is none
  world.record(finding)
  expect world.outlook(:earth) is none and not world.has_rehearsed(:earth)
}

test "an outlook gives way to the seal, and returns when the seal is taken back" {
  set_time_limit(2m)
  var world = World.new(fickle_commission, fickle_design)
  world.tour.is_on = false
  world.record(finding_for(fickle_commission, fickle_design))
  expect world.outlook(:mars)?.ending == :sealed and world.station.trial.sealed.is_empty()
  world.play(67 * 60 - world.station.tick)
  expect world.outlook(:mars) is none and world.has_rehearsed(:mars)

  world.invite(:trappist)
  world.play(20 * 60)
  world.invite(:mars)
  world.play(90 * 60)
  expect world.verdict() == :wet and world.outlook(:mars)?.ending == :sealed
}
