fn good(guests: Delegation) -> Report {
  Report { guests, spin: guests.rate, is_settled: true, phase: :level, is_lantern_lit: true }
}

fn Trial.observe_for(edit self, ticks: Int, report: Report) {
  for _ in 0..ticks { @observe(report) }
}

test "a seal takes 360 good ticks" {
  var trial = Trial.new(Design {})
  trial.observe_for(359, good(:mars))
  expect trial.sealed.is_empty()
  trial.observe(good(:mars))
  expect trial.sealed == Set.of([Delegation.mars])
}

test "a run can't end until the water is level, and then needn't start again" {
  var trial = Trial.new(Design {})
  trial.observe_for(1000, Report { ..good(:mars), phase: each(Phase.grace, :shifting) })
  expect trial.sealed.is_empty() and trial.progress == 359
  trial.observe(good(:mars))
  expect trial.sealed == Set.of([Delegation.mars])
}

test "a run that has ended stays ended while the water shifts, unless a tick goes badly" {
  shifting = Report { ..good(:mars), phase: :shifting }
  var trial = Trial.new(Design {})
  trial.observe_for(360, good(:mars))
  trial.observe(shifting)
  expect trial.progress == 360
  trial.observe(Report { ..shifting, are_guests_dry: false })
  trial.observe_for(1000, shifting)
  expect trial.sealed.is_empty() and trial.progress == 359
}

test "one bad tick starts the run again" {
  (bad, verdict) = each(
    (Report { ..good(:mars), are_guests_dry: false }, Verdict.wet),
    (Report { ..good(:mars), is_lantern_lit: false }, Verdict.lantern_dark),
    (Report { ..good(:mars), has_water: false }, Verdict.tank_empty),
    (Report { ..good(:mars), is_settled: false }, Verdict.settling),
    (Report { ..good(:mars), spin: 598_000 }, Verdict.too_light),
    (Report { ..good(:mars), spin: 623_000 }, Verdict.too_heavy),
  )
  expect bad.verdict() == verdict

  var trial = Trial.new(Design {})
  trial.observe_for(359, good(:mars))
  trial.observe(bad)
  trial.observe_for(359, good(:mars))
  expect trial.sealed.is_empty()
}

test "wet guests take their own seal back, but not during the grace" {
  (phase, is_kept) = each((Phase.grace, true), (Phase.shifting, false), (Phase.level, false))
  var trial = Trial.new(Design {})
  trial.observe_for(360, good(:mars))
  trial.observe_for(360, good(:earth))
  trial.observe(Report { ..good(:mars), are_guests_dry: false, phase })
  expect trial.sealed.has(:mars) == is_kept and trial.sealed.has(:earth)
}

test "one delegation's run doesn't count toward another's" {
  var trial = Trial.new(Design {})
  trial.observe_for(300, good(:mars))
  trial.observe_for(300, good(:earth))
  expect trial.sealed.is_empty() and trial.progress == 300
}
