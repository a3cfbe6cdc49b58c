// The glow round bright things, which is a small, blurred copy of the picture's highlights.
import graphics as g
import shading as s { Rgb, Vec2 }

const rows = 200

pub fn of(edit frame: g.Frame, scene: g.Texture) -> g.Texture {
  columns = (rows * frame.width / frame.height).clamp(1, 1000)
  texel = s.vec2(1 / F32(columns), 1 / F32(rows))
  bright = frame.render_to_texture(columns, rows, s.transparent, (edit pass) => {
    pass.fill(pixel => highlights(scene, pixel.uv, texel))
  })

  across = frame.render_to_texture(columns, rows, s.transparent, (edit pass) => {
    pass.fill(pixel => blurred(bright, pixel.uv, s.vec2(texel.x, 0)))
  })

  frame.render_to_texture(columns, rows, s.transparent, (edit pass) => {
    pass.fill(pixel => blurred(across, pixel.uv, s.vec2(0, texel.y)))
  })
}

// Several samples are averaged, or a thin jet would flicker as it crossed the coarser pixels.
fn highlights(scene: g.Texture, uv: Vec2, texel: Vec2) -> Rgb {
  var sum = s.black
  for x in -1..=1 {
    for y in -1..=1 {
      color = scene.sample(uv + s.vec2(F32(x), F32(y)) * texel / 3).rgb()
      sum += color * s.smoothstep(0.6, 1.3, max(color.r, max(color.g, color.b)))
    }
  }

  sum / 9
}

fn blurred(texture: g.Texture, uv: Vec2, step: Vec2) -> Rgb {
  var sum = s.black
  for k in -6..=6 {
    sum += texture.sample(uv + step * F32(k)).rgb() * s.exp(F32(k * k) * -0.07)
  }

  sum / 6.5
}
