// Where the camera saw a flying thing a moment ago. A trail that joins such places curls if the
// camera turns with the wheel, and is straight if it doesn't.
import shading { Vec2 }
import ../drop { Drop }
import ../wheel { Point }
import ../world { World }

// `turn` takes a point, as it was seen from outside at that tick, to its place on the screen.
pub data Exposure { tick: Int, turn: Point }

pub fn Exposure.of(world: World, ticks_ago: Int) -> Exposure {
  (pose, camera) = (world.station.pose(), world.camera)
  camera_turned = pose.spin * wheel.tick_seconds * F64(ticks_ago) * (1.0 - camera.detachment)
  Exposure {
    tick: pose.tick - ticks_ago,
    turn: wheel.turning(camera.framing.turn - pose.angle + camera_turned),
  }
}

// A drop that hadn't been thrown yet is shown at its nozzle.
pub fn Exposure.place_of(self, drop: Drop) -> Vec2 {
  drop.seen_from_outside(max(@tick, drop.launched_at)).rotate(@turn).to_f32()
}
