import ../delegation { Delegation }
import ../design { Design, Nozzle }
import ../fixtures { row_of_jets }

// Twelve jets are more than the floor can drain, so they empty the tank unless they hit the hub.
test "an empty rim tank is blamed on the place that has the most water" (
  aim: Nozzle,
  guests: Delegation,
) {
  set_time_limit(2m)
  nozzles = row_of_jets(12, 10, aim.lean, aim.speed)
  var station = Station.new(commissions.open_house(), Design { nozzles, hub_percent: 100 })
  station.receive(guests)
  while station.water.rim_tank > 0 and station.tick < 900 { station.step() }
  if station.water.rim_tank > 0 { return }

  (in_air, on_floor) = (station.water.flight.size, station.water.puddles.sum())
  message = advice_for(station.verdict(), station)
  expect message.contains(if on_floor > in_air { "floor" } else { "air" })
}
