// What every shader needs to know: where the wheel is on the screen, and how large a pixel is.
//
// Places on the screen are in meters from the axle, like places on the wheel, but don't turn
// with it. All colors here are premultiplied, so one with no alpha only adds light.
import math { pi, tau }
import shading as s { Quad, Rgb, Rgba, Vec2, smoothstep, vec2 }
import vectors
import ../wheel
import ../world { World }

pub const floor_radius = F32(wheel.floor_radius)
pub const tile_angle = F32(wheel.tile_angle)

// `turn` and `sky_turn` are the directions to which the wheel and the sky are turned on the screen.
// `sky_drift` is how fast the sky seems to go round, in radians a second. `time` is in seconds.
pub data Lens {
  view: s.Camera2d,
  turn: Vec2,
  sky_turn: Vec2,
  sky_drift: F32,
  pixel: F32,
  time: F32,
}

// Anything that is drawn by cutting its shape out of a quad.
pub trait Sprite {
  quad(self, lens: Lens) -> Quad
  color_at(self, on_screen: Vec2, lens: Lens) -> Rgba?
}

// Shaders' clocks start again each hour, since an F32 would lose track of a longer time.
const ticks_in_an_hour = 216_000

pub fn Lens.of(world: World, width: Int, height: Int) -> Lens {
  canvas = vectors.vec2(F64(width), F64(height))
  Lens {
    view: world.camera.view(canvas),
    turn: wheel.turning(world.camera.framing.turn).to_f32(),
    sky_turn: wheel.turning(world.camera.framing.turn - world.station.angle).to_f32(),
    sky_drift: F32(world.station.pose().spin * (world.camera.detachment - 1.0)),
    pixel: F32(world.camera.meters_per_pixel(canvas)),
    time: F32(world.station.tick % ticks_in_an_hour) / 60,
  }
}

pub fn Lens.to_screen(self, on_wheel: Vec2) -> Vec2 { on_wheel.rotate(@turn) }

pub fn Lens.to_wheel(self, on_screen: Vec2) -> Vec2 { on_screen.rotate(vec2(@turn.x, -@turn.y)) }

pub fn Lens.to_sky(self, on_screen: Vec2) -> Vec2 {
  on_screen.rotate(vec2(@sky_turn.x, -@sky_turn.y))
}

// How much of a pixel is inside a shape, given its distance from the shape's edge.
pub fn Lens.inside(self, distance: F32) -> F32 { smoothstep(@pixel * 0.8, @pixel * -0.8, distance) }

// How much of a pixel is on a line of this width, given its distance from the line's middle.
pub fn Lens.on_line(self, distance: F32, width: F32) -> F32 {
  @inside(distance.abs() - max(width, @pixel) / 2) * min(width / @pixel, 1)
}

// How much of a pixel is between two values.
pub fn Lens.between(self, value: F32, low: F32, high: F32) -> F32 {
  @inside(max(low - value, value - high))
}

pub fn Lens.paint(self, edit picture: Rgba, distance: F32, color: Rgb) {
  cover(edit picture, @inside(distance), color)
}

pub fn cover(edit picture: Rgba, coverage: F32, color: Rgb) {
  picture = picture.mix(color.opaque(), coverage)
}

pub fn light(color: Rgb) -> Rgba { color.with_alpha(0) }

// ## Things that stand on the floor

fn Lens.up_at(self, bearing: F32) -> Vec2 { @to_screen(s.direction(bearing - pi / 2)) }

// The quad round something that stands at a bearing, from one height to another.
pub fn Lens.standing(self, bearing: F32, half_width: F32, bottom: F32, top: F32) -> Quad {
  up = @up_at(bearing)
  Quad {
    center: up * ((bottom + top) / 2 - floor_radius),
    across: up.perpendicular() * half_width,
    down: up * ((bottom - top) / 2),
  }
}

// A place on the screen, as measured from a spot on the floor: x is spinward, and y is up.
pub fn Lens.upright(self, on_screen: Vec2, bearing: F32) -> Vec2 {
  up = @up_at(bearing)
  vec2(up.cross(on_screen) * -1, up.dot(on_screen) + floor_radius)
}

// The same, but with x following the curve of the floor.
pub fn Lens.along_floor(self, on_screen: Vec2, bearing: F32) -> Vec2 {
  at = @upright(on_screen, bearing)
  vec2(at.x.atan2(floor_radius - at.y) * floor_radius, floor_radius - on_screen.length())
}

// The angle from the nearest of `count` bearings that are evenly spaced, starting at 0.
pub fn from_nearest(bearing: F32, count: F32) -> F32 {
  (s.fract(bearing / tau * count + 0.5) - 0.5) * tau / count
}
