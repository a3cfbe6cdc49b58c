// Space, and the home planet of whoever is visiting. They hang still, so from the floor they seem
// to go round.
import math { tau }
import shading {
  Quad, Rgb, Rgba, Vec2, Vec3, direction, exp, noise, random, rgb, saturate, smoothstep, vec2,
}
import ../delegation { Delegation }
import ./colors
import ./lens { Lens, Sprite, light }
import ./shapes

// Noise at three scales. Rotating by a long vector also scales, and hides the noise's grid.
fn clouds(at: Vec2) -> F32 {
  noise(at) * 0.55
    + noise(at.rotate(vec2(1.9, 1.1))) * 0.3
    + noise(at.rotate(vec2(2.1, 4.6))) * 0.15
}

pub fn nebula_at(on_screen: Vec2, lens: Lens) -> Rgb {
  at = lens.to_sky(on_screen)
  haze = clouds(at * 0.16 + 40)
  band = exp(((at.y + at.x * 0.45) / 9).powi(2) * -1)
  nebula = rgb(0.004, 0.016, 0.05).mix(rgb(0.045, 0.01, 0.06), smoothstep(-16, 16, at.x))
  rgb(0.001, 0.002, 0.007) + nebula * (haze.powi(3) * (0.4 + band * 2))
}

// ## Stars

pub data Star { at: Vec2, radius: F32, color: Rgb }

pub fn stars() -> List<Star> {
  List.filled_by(1800, k => {
    size = random(4 * k).powi(7)
    Star {
      at: direction(random(4 * k + 1) * tau) * (random(4 * k + 2).sqrt() * 36),
      radius: 0.014 + size * 0.028,
      color: rgb(0.5, 0.65, 1).mix(rgb(1, 0.75, 0.5), random(4 * k + 3)) * (0.12 + size * 0.9),
    }
  })
}

// A star is smeared along the way that it seems to be going.
fn Star.ends(self, lens: Lens) -> (Vec2, Vec2) {
  head = @at.rotate(lens.sky_turn)
  (head.rotate(direction(lens.sky_drift * -0.012 - 0.0001)), head)
}

pub Star is Sprite {
  fn quad(self, lens: Lens) -> Quad {
    (tail, head) = @ends(lens)
    Quad.stroke(tail, head, @radius + lens.pixel)
  }

  fn color_at(self, on_screen: Vec2, lens: Lens) -> Rgba? {
    (tail, head) = @ends(lens)
    spread = 1 + (head - tail).length() * 5
    light(@color * (lens.inside(shapes.taper(on_screen, tail, head, 0, @radius)) / spread))
  }
}

// ## Planets

// The surface goes from `low` to `high`. `banding` stretches its features into stripes.
pub data Planet { low: Rgb, high: Rgb, air: Rgb, cloud: F32, banding: F32, radius: F32 }

table planet_of(guests: Delegation) -> Planet {
  :luna     => Planet { low: rgb(0.1, 0.11, 0.14), high: rgb(0.4, 0.4, 0.42), air: rgb(0.03, 0.03, 0.04), cloud: 0, banding: 1, radius: 2.2 }
  :mars     => Planet { low: rgb(0.2, 0.04, 0.02), high: rgb(0.6, 0.19, 0.05), air: rgb(0.4, 0.14, 0.07), cloud: 0.1, banding: 1.3, radius: 2.7 }
  :trappist => Planet { low: rgb(0.07, 0.015, 0.22), high: rgb(0.5, 0.13, 0.42), air: rgb(0.35, 0.12, 0.6), cloud: 0.25, banding: 2, radius: 3 }
  :earth    => Planet { low: rgb(0.005, 0.06, 0.3), high: rgb(0.07, 0.22, 0.05), air: rgb(0.08, 0.3, 0.8), cloud: 0.9, banding: 1, radius: 3.3 }
  :kepler   => Planet { low: rgb(0.3, 0.12, 0.02), high: rgb(0.6, 0.45, 0.13), air: rgb(0.45, 0.3, 0.08), cloud: 0.2, banding: 5, radius: 3.9 }
}

// One planet turns into the next as `share` goes from 0.0 to 1.0.
pub fn Planet.between(before: Delegation, after: Delegation, share: F32) -> Planet {
  (a, b) = (planet_of(before), planet_of(after))
  Planet {
    low: a.low.mix(b.low, share),
    high: a.high.mix(b.high, share),
    air: a.air.mix(b.air, share),
    cloud: shading.mix(a.cloud, b.cloud, share),
    banding: shading.mix(a.banding, b.banding, share),
    radius: shading.mix(a.radius, b.radius, share),
  }
}

const planet_place = vec2(-8.85, 11.5)

pub Planet is Sprite {
  fn quad(self, lens: Lens) -> Quad {
    Quad.square(planet_place.rotate(lens.sky_turn), @radius * 1.4)
  }

  fn color_at(self, on_screen: Vec2, lens: Lens) -> Rgba? {
    at = (lens.to_sky(on_screen) - planet_place) / @radius
    bulge = saturate(1 - at.length_squared()).sqrt()
    on_globe = at / (bulge + 0.8) * vec2(3.5, 3.5 * @banding) + 20
    ground = @low.mix(@high, smoothstep(0.42, 0.6, clouds(on_globe)))
    weather = smoothstep(0.5, 0.75, clouds(on_globe * vec2(1.2, 2.2) + 9)) * @cloud
    daylight = smoothstep(-0.15, 0.9, Vec3.of(at, bulge).dot(shading.vec3(-0.25, -0.8, 0.55)))
    surface = ground.mix(colors.ivory, weather) * (daylight * 0.7 + 0.012)

    altitude = at.length() - 1
    haze = exp(altitude.abs() * -16) * smoothstep(0.4, 0.2, altitude) * (daylight + 0.04)
    surface.opaque() * lens.inside(altitude * @radius) + light(@air * haze)
  }
}
