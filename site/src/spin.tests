import ./delegation { Delegation }

test "each delegation's spin gives the gravity of its home" {
  delegation = each(Delegation.all)
  expect gravity_at(delegation.rate).is_near(F64(delegation.gravity) / 100.0, 0.0001)
}

test "a full hub tank spins the wheel 4% faster than usual, and an empty one 4% slower" {
  momentum = momentum_for(1_000_000)
  expect rate_of(momentum, 2400) == 1_043_478
  expect rate_of(momentum, 0) == 960_000
}

test "the thrusters get from the slowest spin to the fastest in about four seconds" {
  goal = momentum_for(Delegation.kepler.rate)
  var momentum = momentum_for(Delegation.luna.rate), ticks = 0
  while momentum != goal {
    momentum = after_thrust(momentum, goal)
    ticks += 1
  }

  expect ticks == 242
}
