import ./commissions
import ./design { Nozzle, Percent }
import ./fixtures { dribbles, jet, row_of_jets, solution_to }

// A band runs with the spin from one tile to the other, and includes both.
fn band(from: Tile, to: Tile) -> List<Tile> {
  List.filled_by((to - from).floor_mod(120) + 1, k => wheel.wrap(from + k)).sorted()
}

fn outlooks(commission: Commission, design: Design) -> List<Outlook> {
  List.filled_by(commission.visits.size, row => {
    rehearsal = Rehearsal.new(commission, design, row).after(3 * 60 * 60)
    rehearsal.outlook() else panic("every rehearsal ends")
  })
}

fn first_puzzle(nozzles: List<Nozzle>, basin: Tile) -> Outlook {
  outlooks(commissions.wide_of_the_mark(), Design { nozzles, basins: [basin] })[0]
}

test "a guest is wet from a puddle, from a basin, or from a puddle that only laps at the rug" {
  wet = Outlook { ending: :level, wet_rugs: [15] }
  expect first_puzzle([jet(110, 0, 135)], 110) == Outlook { ..wet, puddles: band(0, 19) }
  expect first_puzzle([jet(110, 0, 135)], 9) == Outlook { ending: :sealed }
  expect first_puzzle([jet(110, 0, 135)], 11) == wet

  dark = Outlook { ending: :level, is_lantern_dark: true }
  expect first_puzzle([jet(110, 0, 107)], 110)
    == Outlook { ..dark, wet_rugs: [15], puddles: band(114, 14) }
  expect first_puzzle([], 110) == dark
}

test "each delegation is rehearsed at its own spin, on its own rugs" {
  (homes, seals) = (commissions.two_homes(), Outlook { ending: :sealed })
  nozzles = solution_to(homes).nozzles
  expect outlooks(homes, Design { nozzles, basins: [0] })
    == [seals, Outlook { ending: :level, wet_rugs: [7, 20], puddles: band(5, 24) }]
  expect outlooks(homes, Design { nozzles, basins: [14] })
    == [Outlook { ending: :level, wet_rugs: [6], puddles: band(110, 9) }, seals]
  expect outlooks(homes, Design { nozzles, basins: [0, 14] }) == [seals, seals]
}

test "one percent more in the hub makes up for tired thrusters" {
  (hub_percent, luna) = each(
    (Percent(74), Outlook { ending: :level, is_too_light: true }),
    (Percent(75), Outlook { ending: :sealed }),
  )
  tired = commissions.tired_thrusters()
  expect outlooks(tired, Design { ..solution_to(tired), hub_percent })
    == [Outlook { ..luna, puddles: band(97, 116) }, luna]
}

const house = commissions.open_house()
const everyone: List<Tile> = [15, 35, 55, 75, 95, 115]

test "a wrong spin doesn't hide a wet guest" {
  set_time_limit(2m)
  found = outlooks(house, Design { ..house.sketch, hub_percent: 100 })
  expect found.all(it => it.ending == :level and it.is_too_heavy and not it.is_too_light)
  expect found.map(it => it.wet_rugs) == [everyone, [], everyone, [], []]
}

test "without its basins, the house fountain runs the tank dry at three of its spins" {
  set_time_limit(2m)
  found = outlooks(house, Design { ..house.sketch, basins: [] })
  expect found.map(it => it.ending == :tank_dry) == [true, true, false, false, true]
  expect found[2].wet_rugs == [35, 75, 115] and found[3].wet_rugs == everyone
}

test "the banquet's sketch suits only Trappist" {
  banquet = commissions.state_banquet()
  found = outlooks(banquet, banquet.sketch)
  expect found.map(it => it.wet_rugs) == [[12], [16], [], [], []]
  expect found.map(it => it.is_lantern_dark) == [true, true, false, true, true]
  expect found[2] == Outlook { ending: :sealed, puddles: band(10, 29) }
}

test "five dribbles never find their level at Kepler's spin, and do at the others" {
  set_time_limit(2m)
  found = outlooks(house, dribbles)
  expect found.map(it => it.ending == :never_level) == [false, true, false, false, false]
  expect found[..3].all(it => it.wet_rugs == [15, 35, 75, 95, 115] and it.is_lantern_dark)
}

// ## A slow model

// What was there at one tick of a real visit.
data Sight { spin: Int, wet_rugs: List<Tile>, is_lit: Bool, puddles: List<Size> }

// Receives only these guests, keeps all that it sees, and then looks back. Gives the last tick too.
fn real_visit(commission: Commission, design: Design, row: Size) -> (Outlook, Int) {
  visit = commission.visits[row]
  var station = Station.new(Commission { ..commission, visits: [visit] }, design)
  var sights = List<Sight>(), deadline = 3 * 60 * 60, ending = Ending.never_level
  while station.tick < deadline and ending is :level | :never_level {
    station.step()
    sights.push(Sight {
      spin: station.rate(),
      wet_rugs: visit.rugs.filter(rug => station.is_wet(rug)),
      is_lit: station.is_lantern_lit(),
      puddles: station.water.puddles,
    })

    if station.report().phase == :level {
      (ending, deadline) = (:level, min(deadline, station.tick + 6 * 60))
    }

    if station.verdict() == :tank_empty { ending = :tank_dry }
    if station.has_passed() { ending = :sealed }
  }

  last = sights[max(sights.size - 6 * 60, 0)..]
  outlook = Outlook {
    ending,
    is_too_light: last.any(sight => 100 * sight.spin < 98 * visit.guests.rate),
    is_too_heavy: last.any(sight => 100 * sight.spin > 102 * visit.guests.rate),
    wet_rugs: visit.rugs.filter(rug => last.any(sight => sight.wet_rugs.has(rug))).sorted(),
    is_lantern_dark: last.any(sight => not sight.is_lit),
    puddles: band(0, 119).filter(tile => last.any(sight => sight.puddles[tile] > 0)),
  }

  (outlook, station.tick)
}

type Stride = Int where 1 <= it <= 500

fn expect_as_real(commission: Commission, design: Design, row: Size, stride: Stride) {
  var rehearsal = Rehearsal.new(commission, design, row)
  while not rehearsal.has_ended() { rehearsal = rehearsal.after(stride) }
  (outlook, last_tick) = real_visit(commission, design, row)
  expect rehearsal.outlook() == outlook and rehearsal.station.tick == last_tick

  // A row always has something to say.
  expect Outlook { ..outlook, puddles: [] } != Outlook { ending: :level }
}

test "a rehearsal finds what a real visit would, however many ticks it takes at a time" (
  design: Design,
  choice: u8,
  stride: Stride,
) {
  set_time_limit(3m)
  commission = commissions.all[Int(choice) % commissions.all.size]
  expect_as_real(commission, design, Int(choice) % commission.visits.size, stride)
}

test "so does one that seals, one that runs out of time, and one that's dry within six seconds" {
  set_time_limit(2m)
  hovering = Design { nozzles: row_of_jets(12, 10, -70, 38), hub_percent: 100 }
  (design, row) = each((house.sketch, 4), (dribbles, 1), (hovering, 3))
  expect_as_real(house, design, row, 7)
}
