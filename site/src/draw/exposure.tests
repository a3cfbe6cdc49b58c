import ../camera { Viewpoint }
import ../commissions

// How far the middle of an old drop's trail is from the line between its ends, in meters.
fn bend_from(viewpoint: Viewpoint) -> F32 {
  house = commissions.open_house()
  var world = World.new(house, house.sketch)
  world.camera.look_from(viewpoint)
  for _ in 0..300 { world.move_camera(1) }

  drop = world.station.water.flight.min_by(drop => drop.launched_at) else panic("the jets are on")
  [head, middle, tail] = [0, 60, 120].map(ago => Exposure.of(world, ago).place_of(drop)) else {
    panic("there are three places")
  }

  (tail - head).normalize_or_zero().cross(middle - head).abs()
}

test "a drop's trail is straight from outside, and curved from the floor" {
  expect bend_from(:outside) < 0.001
  expect bend_from(:floor) > 0.2
}
