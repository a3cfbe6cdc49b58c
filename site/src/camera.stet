// Where the wheel is watched from.
import math { tau }
import shading { Camera2d }
import vectors { vec2 }
import extra/gestures
import ./wheel { Point }

pub table Viewpoint | title: Str | hint: Str {
  floor             | "Floor"    | "You turn with the wheel, and the drops curl."
  outside           | "Outside"  | "You hang still among the stars, and the drops fly straight."
  guest             | "Guest"    | "You stand beside the guests."
}

// The whole wheel fits in a square that is this many meters across.
const whole_wheel = 24.0
const guest_zoom = 2.3
const max_zoom = 5.0

// Each tick, the camera goes this share of the way to where it should be.
const easing = 0.06

// `turn` is how far the wheel is turned on the screen, and `center` is the place on the screen
// that is in the middle of the canvas.
pub data Framing { turn: F64 = 0.0, center: Point = vec2(0.0, 0.0), zoom: F64 = 1.0 }

// `detachment` goes from 0.0 for a camera that turns with the wheel, to 1.0 for one that doesn't
// turn at all.
pub type Camera {
  pub readonly viewpoint: Viewpoint = :floor,
  pub readonly framing: Framing = Framing {},
  pub readonly detachment: F64 = 0.0,
  goal: Framing = Framing {},
}

pub fn Camera.new() -> Camera { Camera {} }

pub fn Camera.look_from(edit self, viewpoint: Viewpoint) {
  @viewpoint = viewpoint
  @goal = if viewpoint == :guest {
    Framing { center: vec2(0.0, wheel.floor_radius - 3.3), zoom: guest_zoom }
  } else {
    Framing {}
  }
}

// `spin` is the wheel's, in radians a second, and `guest` is the bearing of the one to stand by.
pub fn Camera.step(edit self, spin: F64, guest: F64) {
  if @viewpoint == :guest { @goal.turn = -guest }
  @detachment += ((if @viewpoint == :outside { 1.0 } else { 0.0 }) - @detachment) * easing

  righting = if @viewpoint == :outside {
    0.0
  } else {
    wheel.angle_between(@framing.turn, @goal.turn) * easing * (1.0 - @detachment)
  }

  @framing = Framing {
    turn: (@framing.turn + spin * wheel.tick_seconds * @detachment + righting).floor_mod(tau),
    center: @framing.center.mix(@goal.center, easing),
    zoom: @framing.zoom + (@goal.zoom - @framing.zoom) * easing,
  }
}

// `canvas` is the canvas's width and height in pixels.
pub fn Camera.meters_per_pixel(self, canvas: Point) -> F64 {
  whole_wheel / @framing.zoom / max(min(canvas.x, canvas.y), 1.0)
}

// The part of the screen that the canvas shows.
pub fn Camera.view(self, canvas: Point) -> Camera2d {
  size = canvas * @meters_per_pixel(canvas)
  Camera2d { top_left: (@framing.center - size / 2.0).to_f32(), size: size.to_f32() }
}

// The place on the wheel that is under a pixel of the canvas.
pub fn Camera.point_under(self, pixel: Point, canvas: Point) -> Point {
  on_screen = @framing.center + (pixel - canvas / 2.0) * @meters_per_pixel(canvas)
  wheel.turned(on_screen, -@framing.turn)
}

// Starts turning with the wheel at once, so that whatever is under the pointer stays there.
pub fn Camera.turn_with_wheel(edit self) {
  if @viewpoint == :outside { @viewpoint = :floor }
  (@detachment, @goal) = (0.0, @framing)
}

// Pans and zooms. The farther out it is, the less it can stray, so the wheel can't be lost.
pub fn Camera.follow(edit self, motion: gestures.Motion, canvas: Point) {
  scale = 1.0 / @meters_per_pixel(canvas)
  (axle, whole) = (canvas / 2.0 - @framing.center * scale, scale / @framing.zoom)
  var placement = gestures.Placement { x: axle.x, y: axle.y, scale }
  placement.follow(motion, min_scale: whole, max_scale: whole * max_zoom)

  zoom = placement.scale / whole
  center = (canvas / 2.0 - vec2(placement.x, placement.y)) / placement.scale
  farthest = whole_wheel * 0.6 * (1.0 - 1.0 / zoom)
  @framing = Framing {
    ..@framing,
    center: center.normalize_or_zero() * min(center.length(), farthest),
    zoom,
  }

  @goal = Framing { ..@framing, turn: @goal.turn }
}
