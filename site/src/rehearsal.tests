import ./commissions
import ./design { Nozzle, Percent }

fn jet(degrees: Int, lean: design.Lean, speed: design.Speed) -> Nozzle {
  Nozzle { tile: Tile(degrees / 3), lean, speed }
}

fn places(degrees: [Int]) -> List<Tile> { degrees.map(place => Tile(place / 3)) }

// A band runs with the spin from one place to the other, and includes both.
fn band(from: Int, to: Int) -> List<Tile> {
  List.filled_by((to - from).floor_mod(360) / 3 + 1, k => wheel.wrap(from / 3 + k)).sorted()
}

fn outlooks(commission: Commission, design: Design) -> List<Outlook> {
  List.filled_by(commission.visits.size, row => {
    rehearsal = Rehearsal.new(commission, design, row).after(3 * 60 * 60)
    rehearsal.outlook() else panic("every rehearsal ends")
  })
}

fn wide_of_the_mark(nozzles: List<Nozzle>, basin: Int) -> Outlook {
  outlooks(commissions.all[1], Design { nozzles, basins: places([basin]) })[0]
}

test "a guest is wet from a puddle, from a basin, or from a puddle that only laps at the rug" {
  wet = Outlook { ending: :level, wet_rugs: places([45]) }
  expect wide_of_the_mark([jet(330, 0, 135)], 330) == Outlook { ..wet, puddles: band(0, 57) }
  expect wide_of_the_mark([jet(330, 0, 135)], 27) == Outlook { ending: :sealed }
  expect wide_of_the_mark([jet(330, 0, 135)], 33) == wet

  dark = Outlook { ending: :level, is_lantern_dark: true }
  expect wide_of_the_mark([jet(330, 0, 107)], 330)
    == Outlook { ..dark, wet_rugs: places([45]), puddles: band(342, 42) }
  expect wide_of_the_mark([], 330) == dark
}

test "each delegation is rehearsed at its own spin, on its own rugs" {
  (homes, nozzles, seals) = (commissions.all[2], [jet(330, -14, 92)], Outlook { ending: :sealed })
  expect outlooks(homes, Design { nozzles, basins: places([0]) })
    == [seals, Outlook { ending: :level, wet_rugs: places([21, 60]), puddles: band(15, 72) }]
  expect outlooks(homes, Design { nozzles, basins: places([42]) })
    == [Outlook { ending: :level, wet_rugs: places([18]), puddles: band(330, 27) }, seals]
  expect outlooks(homes, Design { nozzles, basins: places([0, 42]) }) == [seals, seals]
}

test "one percent more in the hub makes up for tired thrusters" {
  (hub_percent, luna) = each(
    (Percent(74), Outlook { ending: :level, is_too_light: true }),
    (Percent(75), Outlook { ending: :sealed }),
  )
  nozzles = [jet(300, 15, 80), jet(120, -30, 110)]
  expect outlooks(commissions.all[4], Design {
    nozzles,
    basins: places([9, 132, 273]),
    hub_percent,
  }) == [Outlook { ..luna, puddles: band(291, 348) }, luna]
}

const house = commissions.all[0]
const everyone = places([45, 105, 165, 225, 285, 345])

test "a wrong spin doesn't hide a wet guest" {
  set_time_limit(2m)
  found = outlooks(house, Design { ..house.sketch, hub_percent: 100 })
  expect found.all(it => it.ending == :level and it.is_too_heavy and not it.is_too_light)
  expect found.map(it => it.wet_rugs) == [everyone, [], everyone, [], []]
}

test "without its basins, the house fountain runs the tank dry at three of its spins" {
  set_time_limit(2m)
  found = outlooks(house, Design { ..house.sketch, basins: [] })
  expect found.map(it => it.ending == :tank_dry) == [true, true, false, false, true]
  expect found[2].wet_rugs == places([105, 225, 345]) and found[3].wet_rugs == everyone
}

test "the banquet's sketch suits only Trappist" {
  banquet = commissions.all[6]
  found = outlooks(banquet, banquet.sketch)
  expect found.map(it => it.wet_rugs) == [places([36]), places([48]), [], [], []]
  expect found.map(it => it.is_lantern_dark) == [true, true, false, true, true]
  expect found[2] == Outlook { ending: :sealed, puddles: band(30, 87) }
}

const dribbles = Design { nozzles: List.filled_by(5, k => jet(6 * k, 0, 20)) }

test "five dribbles never settle at Kepler's spin, and do at the others" {
  set_time_limit(2m)
  found = outlooks(house, dribbles)
  expect found.map(it => it.ending == :never_level) == [false, true, false, false, false]
  expect found[..3].all(
    it => it.wet_rugs == places([45, 105, 225, 285, 345]) and it.is_lantern_dark
  )
}

// ## A slow model

// What was there at one tick of a real visit.
data Sight { spin: Int, wet_rugs: List<Tile>, is_lit: Bool, puddles: List<Size> }

// Receives only these guests, keeps all that it sees, and then looks back. Gives the last tick too.
fn real_visit(commission: Commission, design: Design, row: Size) -> (Outlook, Int) {
  visit = commission.visits[row]
  var station = Station.new(Commission { ..commission, visits: [visit] }, design)
  var sights = List<Sight>(), deadline = 3 * 60 * 60, ending = Ending.never_level
  while station.tick < deadline and ending is :level | :never_level {
    station.step()
    sights.push(Sight {
      spin: station.rate(),
      wet_rugs: visit.rugs.filter(rug => station.is_wet(rug)),
      is_lit: station.is_lantern_lit(),
      puddles: station.water.puddles,
    })

    if station.report().trend == :steady {
      (ending, deadline) = (:level, min(deadline, station.tick + 6 * 60))
    }

    if station.verdict() == :tank_empty { ending = :tank_dry }
    if station.has_passed() { ending = :sealed }
  }

  last = sights[max(sights.size - 6 * 60, 0)..]
  outlook = Outlook {
    ending,
    is_too_light: last.any(sight => 100 * sight.spin < 98 * visit.guests.rate),
    is_too_heavy: last.any(sight => 100 * sight.spin > 102 * visit.guests.rate),
    wet_rugs: visit.rugs.filter(rug => last.any(sight => sight.wet_rugs.has(rug))).sorted(),
    is_lantern_dark: last.any(sight => not sight.is_lit),
    puddles: band(0, 357).filter(tile => last.any(sight => sight.puddles[tile] > 0)),
  }

  (outlook, station.tick)
}

type Stride = Int where 1 <= it <= 500

fn expect_as_real(commission: Commission, design: Design, row: Size, stride: Stride) {
  var rehearsal = Rehearsal.new(commission, design, row)
  while not rehearsal.has_ended() { rehearsal = rehearsal.after(stride) }
  (outlook, last_tick) = real_visit(commission, design, row)
  expect rehearsal.outlook() == outlook and rehearsal.station.tick == last_tick

  // A row always has something to say.
  expect Outlook { ..outlook, puddles: [] } != Outlook { ending: :level }
}

test "a rehearsal finds what a real visit would, however many ticks it takes at a time" (
  design: Design,
  choice: u8,
  stride: Stride,
) {
  set_time_limit(3m)
  commission = commissions.all[Int(choice) % commissions.all.size]
  expect_as_real(commission, design, Int(choice) % commission.visits.size, stride)
}

test "so does one that seals, one that runs out of time, and one that's dry within six seconds" {
  set_time_limit(2m)
  hovering = Design { nozzles: List.filled_by(12, k => jet(30 * k, -70, 38)), hub_percent: 100 }
  (design, row) = each((house.sketch, 4), (dribbles, 1), (hovering, 3))
  expect_as_real(house, design, row, 7)
}
