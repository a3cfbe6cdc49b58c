// A drop in flight. Nothing pulls on it, so it crosses the wheel in a straight line at a constant
// speed. Every curve that is seen from the floor comes from the floor turning under it.
import ./wheel { Point }

// `origin` and `velocity` are as seen from outside. `nozzle` only chooses the drop's color.
pub data Drop { origin: Point, velocity: Point, launched_at: Int, nozzle: Int = 0 }

// The wheel at one tick: how far it has turned, and its spin in radians a second.
pub data Pose { tick: Int, angle: F64, spin: F64 }

// A throw, as its thrower sees it. `lean` is in radians from straight up, toward spinward.
pub data Throw { bearing: F64, lean: F64, speed: F64 }

// Water leaves a nozzle this far above the floor.
pub const mouth_height = 0.55

// The drop keeps the speed that the floor gave it, as well as that of the throw.
pub fn Drop.thrown(throw: Throw, pose: Pose) -> Drop {
  bearing = throw.bearing + pose.angle
  carried = pose.spin * (wheel.floor_radius - mouth_height)
  velocity = wheel.up_at(bearing) * (throw.speed * throw.lean.cos())
    + wheel.spinward_at(bearing) * (throw.speed * throw.lean.sin() + carried)
  Drop { origin: wheel.point_at(bearing, mouth_height), velocity, launched_at: pose.tick }
}

pub fn Drop.seconds_flown(self, tick: Int) -> F64 {
  (F64(tick) - F64(@launched_at)) * wheel.tick_seconds
}

pub fn Drop.seen_from_outside(self, tick: Int) -> Point {
  @origin + @velocity * @seconds_flown(tick)
}

pub fn Drop.seen_from_floor(self, pose: Pose) -> Point {
  wheel.turned(@seen_from_outside(pose.tick), -pose.angle)
}

// The pose some ticks later, if the spin stays as it is.
pub fn Pose.after(self, ticks: Int) -> Pose {
  Pose { ..self, tick: @tick + ticks, angle: @angle + @spin * wheel.tick_seconds * F64(ticks) }
}
