import ./commissions
import ./delegation { Delegation }

// The delegations who come, in order, until there have been `count` of them.
fn arrivals(edit station: Station, edit tour: Tour, count: Int) -> List<Delegation> {
  var seen: List<Delegation> = [station.visit.guests]
  for _ in 0..count * 25 * 60 {
    station.step()
    tour.step(edit station)
    if seen.last() != station.visit.guests { seen.push(station.visit.guests) }
    if seen.size == count { break }
  }

  seen
}

test "the tour calls first on those who have given no seal, and then goes round again" {
  set_time_limit(2m)
  house = commissions.open_house()
  var station = Station.new(house, house.sketch), tour = Tour {}
  station.receive(:earth)
  expect arrivals(edit station, edit tour, 2) == [:earth, :luna]
  station.receive(:kepler)
  expect arrivals(edit station, edit tour, 5) == [:kepler, :luna, :mars, :trappist, :kepler]
  expect station.has_passed()
}

test "with the tour off, the guests stay" {
  house = commissions.open_house()
  var station = Station.new(house, house.sketch)
  var tour = Tour { is_on: false }
  expect arrivals(edit station, edit tour, 2) == [:trappist]
  expect station.trial.sealed.has(:trappist)
}
