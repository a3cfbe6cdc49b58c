// The hub tank, the pipes that feed it, and the thrusters on the outside of the rim.
import math { tau }
import shading { Quad, Rgba, Vec2, exp, fract, noise, rgb, saturate, smoothstep, transparent, vec2 }
import ../station { Station }
import ../water
import ../wheel
import ./colors { brass, bright_water, deep_water, ink }
import ./hull
import ./lens { Lens, Sprite, cover, from_nearest, light }
import ./shapes { box }

const hub_radius = F32(wheel.hub_radius)
const axle_radius: F32 = 0.22
const pipe_count: F32 = 6

// `level` runs from 0.0 to 1.0. `pumping` is 1.0 while water goes to the hub, and -1.0 while it
// leaves. `thrust` is 1.0 while the thrusters speed the wheel up, and -1.0 while they slow it.
pub data Machinery { level: F32, pumping: F32, thrust: F32 }

pub fn Machinery.of(station: Station) -> Machinery {
  to_pump = station.trial.design.hub_level() - station.water.hub_tank
  to_push = station.commission.momentum_for(station.visit) - station.momentum
  Machinery {
    level: F32(station.water.hub_tank) / F32(water.hub_capacity),
    pumping: shading.clamp(F32(to_pump) / 60, -1, 1),
    thrust: shading.clamp(F32(to_push) / 1e9, -1, 1),
  }
}

pub Machinery is Sprite {
  fn quad(self, lens: Lens) -> Quad { Quad.square(Vec2.zero(), hull.outer_radius + 1) }

  fn color_at(self, on_screen: Vec2, lens: Lens) -> Rgba? {
    at = lens.to_wheel(on_screen)
    (radius, bearing) = (at.length(), (-at.x).atan2(at.y))
    if radius > hull.outer_radius - 0.1 { return thruster(radius, bearing, @thrust, lens) }
    if radius > hull.arcade_radius { return none }

    var picture = pipe(radius, bearing, @pumping, lens)
    if radius < hub_radius + 0.1 { paint_tank(edit picture, radius, bearing, @level, lens) }
    picture
  }
}

// Beads of water run along the pipes while the pump works.
fn pipe(radius: F32, bearing: F32, pumping: F32, lens: Lens) -> Rgba {
  aside = from_nearest(bearing + tau / 48, pipe_count) * radius
  var picture = transparent
  cover(edit picture, lens.on_line(aside, 0.13), brass * 0.06)
  cover(edit picture, lens.on_line(aside, 0.07), ink)
  bead =
    smoothstep(0.4, 0, (fract(radius * 1.5 + lens.time * 4 * shading.sign(pumping)) - 0.5).abs())
  picture + light(bright_water * (lens.on_line(aside, 0.08) * bead * pumping.abs() * 2))
}

// The spin presses the water against the tank's wall, so it fills from the outside in.
fn paint_tank(edit picture: Rgba, radius: F32, bearing: F32, level: F32, lens: Lens) {
  wall = hub_radius - 0.1
  surface = shading.mix(wall * wall, axle_radius * axle_radius, level).sqrt()
  depth = radius - surface - (bearing * 5 + lens.time * 2.5).sin() * 0.02 * saturate(level * 20)
  shimmer = noise(shading.direction(bearing + lens.time * 0.3) * (radius * 4) + 9)
  water = deep_water * (0.7 + shimmer * 0.8) + bright_water * (0.8 * exp(max(depth, 0) * -12))
  lens.paint(edit picture, radius - hub_radius, ink)
  lens.paint(edit picture, max(-depth, radius - wall), water)

  cover(
    edit picture,
    lens.on_line(from_nearest(bearing + tau / 48, pipe_count) * radius, 0.03)
      * lens.inside(radius - wall),
    brass * 0.5,
  )
  cover(
    edit picture,
    lens.between(radius, wall, hub_radius),
    brass * (0.6 + 0.25 * (bearing * 36).cos()),
  )
  lens.paint(edit picture, radius - axle_radius, brass * 0.8)
  lens.paint(edit picture, radius - axle_radius * 0.45, ink)
}

// A flame points the opposite way to its push.
fn thruster(radius: F32, bearing: F32, thrust: F32, lens: Lens) -> Rgba {
  pod = bearing + tau / 8
  at = vec2(from_nearest(pod, 4).sin(), from_nearest(pod, 4).cos()) * radius
    - vec2(0, hull.outer_radius + 0.3)
  var picture = transparent
  lens.paint(edit picture, box(at, 0, -0.2, 0.16, 0.14), rgb(0.05, 0.06, 0.11))
  bell = max(at.y.abs() - 0.1 - max(at.x.abs() - 0.3, 0) * 0.35, at.x.abs() - 0.55)
  lens.paint(edit picture, bell, brass * (0.45 + at.y * 1.5))
  lens.paint(edit picture, box(at, 0, 0, 0.26, 0.16) - 0.02, rgb(0.12, 0.15, 0.24) * (1 + at.y * 3))

  along = at.x * -shading.sign(thrust) - 0.55
  flicker = 0.75 + 0.5 * noise(vec2(along * 3 - lens.time * 30, 0))
  plume = exp((at.y / (0.09 + max(along, 0) * 0.06)).powi(2) * -1) * smoothstep(-0.02, 0.02, along)
  fade = smoothstep(2.8, 0, along / max(thrust.abs(), 0.01)).powi(2)
  picture + light(rgb(3, 0.9, 0.25) * (plume * fade * flicker * thrust.abs()))
}
