test "bearings start at the bottom of the screen, and run clockwise" {
  expect (point_at(0.0, 1.0) - vectors.vec2(0.0, 9.0)).length() < 1e-9
  expect (point_at(tau / 4.0, 0.0) - vectors.vec2(-10.0, 0.0)).length() < 1e-9
  expect (turned(point_at(1.0, 2.0), 0.5) - point_at(1.5, 2.0)).length() < 1e-9
}

test "a point above a tile is found over that tile" {
  tile = each(0..tile_count)
  point = point_at(bearing_of_tile(tile) + each(-0.02, 0.02), 3.0)
  expect tile_at(bearing_of(point)) == tile
  expect height_of(point).is_near(3.0, 1e-9)
}

test steps_between {
  3, 10  => 7
  118, 1 => 3
  0, 60  => 60
}
