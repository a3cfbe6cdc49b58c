fn Camera.run(edit self, ticks: Int) {
  for _ in 0..ticks { @step(1.2, 2.0) }
}

test "from outside the wheel turns at its own rate, and from the floor it comes to rest upright" {
  var camera = Camera.new()
  camera.look_from(:outside)
  camera.run(300)
  before = camera.framing.turn
  camera.run(100)
  expect wheel.angle_between(before, camera.framing.turn).is_near(1.0, 1e-6)

  camera.look_from(:floor)
  camera.run(300)
  expect wheel.angle_between(0.0, camera.framing.turn).abs() < 1e-4
}

test "the guest's view has that guest upright, and near the middle" {
  var camera = Camera.new()
  camera.look_from(:guest)
  camera.run(300)
  head = wheel.turned(wheel.point_at(2.0, 2.0), camera.framing.turn)
  expect (head - camera.framing.center - vec2(0.0, 1.3)).length() < 0.01
}
