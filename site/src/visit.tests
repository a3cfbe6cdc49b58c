import math { tau }
import vectors { vec2 }
import ./design { Nozzle }

const earthlings = Visit {
  guests: :earth,
  rugs: [0, 30],
  lantern: Lantern { tile: 0, height: 4.0 },
}

fn above(tile: Tile, height: F64) -> Point { wheel.point_at(wheel.bearing_of_tile(tile), height) }

test "a drop can hit the floor, the hub, or a guest from head to toe" {
  expect earthlings.landing_at(above(10, 0.1)) is none
  expect earthlings.landing_at(above(10, -0.1)) == some(:floor(10))
  expect earthlings.landing_at(above(10, 8.7)) is none
  expect earthlings.landing_at(above(10, 8.8)) == some(:hub)
  expect earthlings.landing_at(above(30, 2.1)) is none
  expect earthlings.landing_at(above(30, 1.9)) == some(:guest(30))
  expect earthlings.landing_at(above(31, 0.5)) is none
}

// A guest is a box that is 90 cm wide. This leaves out the wheel's own geometry, so that it shares
// no mistake with it, and says nothing of the centimeter on each side of the box's edge.
test "a guest is hit just where their body is, wherever they stand" {
  (guests, height) = each(
    (Delegation.luna, 2.5),
    (Delegation.mars, 1.9),
    (Delegation.trappist, 2.1),
    (Delegation.earth, 2.0),
    (Delegation.kepler, 1.3),
  )
  for rug in 0..120 {
    visit = Visit { ..earthlings, guests, rugs: [wheel.wrap(rug + 50), rug] }
    angle = F64(rug) / 120.0 * tau
    (down, across) = (vec2(-angle.sin(), angle.cos()), vec2(angle.cos(), angle.sin()))
    for up in [0.05, height / 2.0, height - 0.03, height + 0.03] {
      for aside in [-0.46, -0.44, 0.0, 0.44, 0.46] {
        landing = visit.landing_at(down * (10.0 - up) + across * aside)
        is_inside = aside.abs() < 0.45 and up < height
        expect landing == (if is_inside { some(Landing.guest(rug)) } else { none })
      }
    }
  }
}

test "one drop anywhere on a rug wets its guest's feet" {
  (tile, is_wet) = each((118, false), (119, true), (0, true), (1, true), (2, false))
  var water = Water.new(0)
  water.pour(:rim_tank, :puddle(tile), 1)
  expect has_wet_feet(0, water, Design {}) == is_wet
}

test "so does a basin under the rug" {
  expect has_wet_feet(0, Water.new(0), Design { basins: [4] })
  expect not has_wet_feet(0, Water.new(0), Design { basins: [5] })
}

// A drop that leaves at 6 m/s, and is carried at 9.36 m/s, crosses a chord of 70.0 degrees in
// 1.004 s. The floor turns 57.0 degrees meanwhile, so it lands 13 degrees, or 4 tiles, ahead.
test "a forecast agrees with a flight that was worked out by hand" {
  forecast = earthlings.forecast(Nozzle { tile: 10 }.throw(), Delegation.earth.rate)
  expect forecast.landing == :floor(14)
  expect forecast.path.size == 122
}

test "every throw comes down within half a minute" (nozzle: Nozzle, rate: spin.Rate) {
  expect earthlings.forecast(nozzle.throw(), rate).path.size < 30 * 120
}
