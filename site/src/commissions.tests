import ./station { Station }

// Receives each delegation in turn, for as long as any of them could need.
fn after_every_visit(commission: Commission, design: Design) -> Station {
  var station = Station.new(commission, design)
  for visit in commission.visits {
    station.receive(visit)
    for _ in 0..25 * 60 {
      if not station.trial.sealed.has(visit.guests) { station.step() }
    }
  }

  station
}

test "the house fountain passes as it stands" {
  expect after_every_visit(all[0], all[0].sketch).has_passed()
}
