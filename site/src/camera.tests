fn Camera.run(edit self, ticks: Int) {
  for _ in 0..ticks { @step(1.2, 2.0) }
}

test "from outside the wheel turns at its own rate, and from the floor it comes to rest upright" {
  var camera = Camera.new()
  camera.look_from(:outside)
  camera.run(300)
  before = camera.framing.turn
  camera.run(100)
  expect wheel.angle_between(before, camera.framing.turn).is_near(1.0, 1e-6)

  camera.look_from(:floor)
  camera.run(300)
  expect wheel.angle_between(0.0, camera.framing.turn).abs() < 1e-4
}

test "the guest's view has that guest upright, and near the middle" {
  var camera = Camera.new()
  camera.look_from(:guest)
  camera.run(300)
  head = wheel.turned(wheel.point_at(2.0, 2.0), camera.framing.turn)
  expect (head - camera.framing.center - vec2(0.0, 1.3)).length() < 0.01
}

const canvas = vec2(800.0, 600.0)

test "zooming keeps the same place under the pointer, and zooming out brings the wheel back" {
  var camera = Camera.new()
  expect (camera.point_under(vec2(400.0, 550.0), canvas) - vec2(0.0, 10.0)).length() < 1e-9
  camera.follow(gestures.Motion { x: 400.0, y: 550.0, scale: 3.0 }, canvas)
  camera.run(100)
  expect camera.framing.zoom.is_near(3.0, 1e-9)
  expect (camera.point_under(vec2(400.0, 550.0), canvas) - vec2(0.0, 10.0)).length() < 1e-9

  camera.follow(gestures.Motion { x: 0.0, y: 0.0, dx: 9000.0, scale: 0.01 }, canvas)
  expect camera.framing.zoom == 1.0 and camera.framing.center.length() == 0.0
}

test "taking hold from outside keeps the wheel still under the pointer" {
  var camera = Camera.new()
  camera.look_from(:outside)
  camera.run(200)
  held = camera.point_under(vec2(100.0, 200.0), canvas)
  camera.turn_with_wheel()
  camera.run(100)
  expect camera.viewpoint == :floor
  expect (camera.point_under(vec2(100.0, 200.0), canvas) - held).length() < 1e-9
}
