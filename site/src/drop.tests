import vectors { vec2 }

type Degrees = Int where -70 <= it <= 70
type Tenths = Int where 20 <= it <= 140
type Hundredths = Int where 35 <= it <= 135

fn path_from_floor(throw: Throw, spin: F64) -> List<Point> {
  start = Pose { tick: 500, angle: 2.0, spin }
  drop = Drop.thrown(throw, start)
  var path = List<Point>()
  loop {
    point = drop.seen_from_floor(start.after(path.size))
    path.push(point)
    if wheel.height_of(point) <= 0.0 { return path }
  }
}

fn landing_bearing(throw: Throw, spin: F64) -> F64 {
  wheel.bearing_of(path_from_floor(throw, spin).last() else panic("a path is never empty"))
}

// What someone on the floor would work out, who knows nothing of the view from outside. They see
// a drop that is pulled by the centrifugal and Coriolis forces.
fn fall_under_forces(throw: Throw, spin: F64, ticks: Int) -> Point {
  var at = vec2(0.0, 9.45), velocity = vec2(-throw.lean.sin(), -throw.lean.cos()) * throw.speed
  seconds = 1.0 / 120.0 / 8.0
  for _ in 0..ticks * 8 {
    halfway = at + velocity * (seconds / 2.0)
    halfway_velocity = velocity + pull(at, velocity, spin) * (seconds / 2.0)
    at += halfway_velocity * seconds
    velocity += pull(halfway, halfway_velocity, spin) * seconds
  }

  at
}

fn pull(at: Point, velocity: Point, spin: F64) -> Point {
  at * (spin * spin) + vec2(velocity.y, -velocity.x) * (2.0 * spin)
}

test "a drop lands in the same place, whichever viewpoint works out its flight" (
  lean: Degrees,
  speed: Tenths,
  spin: Hundredths,
) {
  throw = Throw { bearing: 0.0, lean: F64(lean).to_radians(), speed: F64(speed) / 10.0 }
  path = path_from_floor(throw, F64(spin) / 100.0)
  expected = fall_under_forces(throw, F64(spin) / 100.0, path.size - 1)
  expect (path[path.size - 1] - expected).length() < 0.001
}

test "from outside, a drop covers the same ground in every tick" {
  drop = Drop.thrown(
    Throw { bearing: 1.0, lean: -0.5, speed: 8.0 },
    Pose { tick: 7, angle: 3.0, spin: 1.0 },
  )
  first = drop.seen_from_outside(8) - drop.seen_from_outside(7)
  later = drop.seen_from_outside(108) - drop.seen_from_outside(107)
  expect first.length() > 0.05 and (later - first).length() < 1e-9
}

test "a drop that is thrown straight up lands spinward, and farther when the spin is slow" {
  throw = Throw { bearing: 0.0, lean: 0.0, speed: 5.0 }
  expect 0.1 < landing_bearing(throw, 1.0) < landing_bearing(throw, 0.4)
}

test "a drop that is thrown against the spin can loop, and land behind its nozzle" {
  throw = Throw { bearing: 0.0, lean: -0.25, speed: 7.0 }
  expect wheel.bearing_of(path_from_floor(throw, 0.7)[20]) < 0.0
  expect landing_bearing(throw, 0.7) > 0.1
}
