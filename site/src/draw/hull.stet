// The wheel itself, from the glass wall behind the fountain out to the plating.
import math { tau }
import shading { Quad, Rgb, Rgba, Vec2, exp, fract, noise, rgb, saturate, smoothstep, vec2 }
import ../station { Station }
import ../water
import ./colors { brass, bright_water, deep_water, ink, ivory, lamplight }
import ./lens { Lens, Sprite, cover, floor_radius, from_nearest, light, tile_angle }
import ./shapes { box, circle }

pub const outer_radius: F32 = 11.4
pub const arcade_radius: F32 = 6.75
const tank_top: F32 = 10.66
const tank_bottom: F32 = 11.16
const bay_count: F32 = 24

// `rim_level` is the share of all the water that is in the rim tank. The banners have the `tint`.
pub data Hull { rim_level: F32, tint: Rgb }

pub fn Hull.of(station: Station, tint: Rgb) -> Hull {
  Hull { rim_level: F32(station.water.rim_tank) / F32(water.total_drops), tint }
}

pub Hull is Sprite {
  fn quad(self, lens: Lens) -> Quad { Quad.square(Vec2.zero(), outer_radius + 0.2) }

  fn color_at(self, on_screen: Vec2, lens: Lens) -> Rgba? {
    at = lens.to_wheel(on_screen)
    (radius, bearing) = (at.length(), (-at.x).atan2(at.y))
    if radius > outer_radius + 0.2 { return none }

    var picture = rose_window(radius, bearing, @tint, lens)
    if radius > arcade_radius - 0.2 { paint_arcade(edit picture, radius, bearing, @tint, lens) }
    if radius > floor_radius - 0.2 {
      paint_deck(edit picture, radius, bearing, lens)
      paint_rim_tank(edit picture, radius, bearing, @rim_level, lens)
      paint_plating(edit picture, radius, bearing, lens)
    }

    picture
  }
}

// Smoked glass, leaded in twelve overlapping circles. It's kept dim, so that the water stands out.
fn rose_window(radius: F32, bearing: F32, tint: Rgb, lens: Lens) -> Rgba {
  var picture = (rgb(0.003, 0.006, 0.018) + tint * (0.022 * exp(radius * -0.3))).with_alpha(0.72)
  var leading = lens.on_line(radius - 2.2, 0.03)
  for k in -3..=3 {
    petal = shading.direction(from_nearest(bearing, 12) + F32(k) * tau / 12) * radius
    leading =
      max(leading, lens.on_line(circle(petal, arcade_radius / 2, 0, arcade_radius / 2), 0.025))
  }

  cover(edit picture, leading * smoothstep(1.6, 3.0, radius) * 0.8, brass * 0.045)

  // Arrowheads round the edge point the way that the wheel spins.
  arrow = vec2(from_nearest(bearing, 12) * radius, (radius - arcade_radius + 0.45).abs())
  arrowhead = max(arrow.x + arrow.y * 2.4 - 0.3, -0.1 - arrow.x - arrow.y * 0.8) * 0.4
  lens.paint(edit picture, arrowhead, brass * 0.2)
  picture * lens.inside(radius - floor_radius)
}

// A ring of arched windows, with a lamp or a banner on each pier.
fn paint_arcade(edit picture: Rgba, radius: F32, bearing: F32, tint: Rgb, lens: Lens) {
  height = floor_radius - radius
  bay = vec2(from_nearest(bearing, bay_count) * radius, height)
  pier = vec2(from_nearest(bearing + tau / bay_count / 2, bay_count) * radius, height)
  lamp = vec2(from_nearest(bearing + tau / bay_count / 2, bay_count / 2) * radius, height - 1.85)
  banner = vec2(from_nearest(bearing - tau / bay_count / 2, bay_count / 2) * radius, height)

  window = max(vec2(bay.x, max(height - 2.05, 0)).length() - 0.66, 0.75 - height)
  lit = lamplight * (0.3 * exp(lamp.length() * -3.6)) + rgb(0.01, 0.035, 0.075) * exp(height * -1.2)
  fluting = 1 + 0.16 * (pier.x * 36).cos() * lens.inside(pier.x.abs() - 0.26)
  wall = (rgb(0.006, 0.011, 0.038) + tint * 0.004 + lit) * fluting
  in_ring = lens.between(radius, arcade_radius, floor_radius + 0.1)
  cover(edit picture, in_ring * lens.inside(-window), wall)

  mullions =
    max(lens.on_line(bay.x, 0.025), lens.on_line(height - 2.05, 0.025)) * lens.inside(window)
  cover(edit picture, max(lens.on_line(window, 0.045), mullions * 0.4), brass * 0.12 + lit)
  cover(edit picture, lens.on_line(height - 0.55, 0.03), brass * 0.08 + lit)
  cover(edit picture, lens.on_line(radius - arcade_radius, 0.07), brass * 0.2)
  cover(edit picture, lens.on_line(radius - arcade_radius - 0.17, 0.02), brass * 0.1)

  cloth = max(box(banner, 0, 2.2, 0.2, 0.85), 1.6 - banner.x.abs() * 1.2 - height)
  lens.paint(edit picture, cloth, tint * (0.05 + 0.045 * (height - 1.3)))
  lens.paint(edit picture, (banner - vec2(0, 2.45)).abs().dot(vec2(1, 0.6)) - 0.11, brass * 0.45)
  lens.paint(edit picture, box(lamp, 0, -0.17, 0.03, 0.1), brass * 0.4)
  lens.paint(edit picture, circle(lamp, 0, 0, 0.085), lamplight * 2.4)
}

// The tiled floor, and the trusses under it.
fn paint_deck(edit picture: Rgba, radius: F32, bearing: F32, lens: Lens) {
  depth = radius - floor_radius
  cover(edit picture, lens.between(radius, floor_radius, outer_radius), rgb(0.005, 0.007, 0.02))
  zigzag = depth - 0.2 - from_nearest(bearing, 72).abs() * floor_radius
  cover(edit picture, lens.on_line(zigzag, 0.05) * lens.between(depth, 0.2, 0.64), brass * 0.1)

  joint = lens.on_line(from_nearest(bearing + tile_angle / 2, 120) * radius, 0.03)
  marble = ivory * (0.72 + 0.2 * noise(shading.direction(bearing) * 60) - depth * 1.3)
  cover(edit picture, lens.between(depth, 0, 0.17), marble * (1 - joint * 0.7))
  cover(edit picture, lens.on_line(depth - 0.19, 0.04), brass * 0.45)
}

// The tank runs all the way round, and its water lies along its outer wall.
fn paint_rim_tank(edit picture: Rgba, radius: F32, bearing: F32, level: F32, lens: Lens) {
  swell = (bearing * 48 + lens.time * 2).sin() * 0.012
  depth = radius - shading.mix(tank_bottom, tank_top, level) - swell
  in_tank = lens.between(radius, tank_top, tank_bottom)
  shimmer = noise(shading.direction(bearing + lens.time * 0.02) * radius * 3)
  water = deep_water * (0.45 + shimmer * 0.4) + bright_water * (0.4 * exp(max(depth, 0) * -16))
  cover(edit picture, in_tank, ink)
  cover(edit picture, in_tank * lens.inside(-depth) * saturate(level * 100), water)
  cover(edit picture, in_tank * lens.on_line(from_nearest(bearing, 24) * radius, 0.09), brass * 0.3)
  cover(edit picture, lens.on_line(radius - tank_top, 0.04), brass * 0.3)
}

fn paint_plating(edit picture: Rgba, radius: F32, bearing: F32, lens: Lens) {
  across = saturate((radius - tank_bottom) / (outer_radius - tank_bottom))
  seam = lens.on_line(from_nearest(bearing, 48) * radius, 0.03)
  steel = rgb(0.04, 0.055, 0.1) * (0.5 + 3 * across * (1 - across)) * (1 - seam * 0.6)
  cover(edit picture, lens.between(radius, tank_bottom, outer_radius), steel)
  cover(edit picture, lens.on_line(radius - tank_bottom, 0.04), brass * 0.4)

  beacon = vec2(from_nearest(bearing, 12) * radius, radius - outer_radius).length()
  blink = exp(fract(lens.time * 0.4 - bearing / tau) * -7)
  picture += light(rgb(1, 0.25, 0.12) * (smoothstep(0.09, 0.03, beacon) * (0.25 + blink * 3)))
}
