// Distances from a point to the edges of simple shapes. Each is negative inside its shape.
import shading { Vec2, saturate, vec2 }

pub fn circle(at: Vec2, x: F32, y: F32, radius: F32) -> F32 { (at - vec2(x, y)).length() - radius }

// This is only exact along the shorter axis, which is enough for a smooth edge.
pub fn oval(at: Vec2, x: F32, y: F32, half_width: F32, half_height: F32) -> F32 {
  (((at - vec2(x, y)) / vec2(half_width, half_height)).length() - 1) * min(half_width, half_height)
}

pub fn box(at: Vec2, x: F32, y: F32, half_width: F32, half_height: F32) -> F32 {
  max((at.x - x).abs() - half_width, (at.y - y).abs() - half_height)
}

// A stroke with round ends, whose radius changes evenly from one to the other.
pub fn taper(at: Vec2, from: Vec2, to: Vec2, from_radius: F32, to_radius: F32) -> F32 {
  along = saturate((at - from).dot(to - from) / max((to - from).length_squared(), 1e-8))
  (at - from.mix(to, along)).length() - shading.mix(from_radius, to_radius, along)
}

pub fn stroke(at: Vec2, from: Vec2, to: Vec2, radius: F32) -> F32 {
  taper(at, from, to, radius, radius)
}
