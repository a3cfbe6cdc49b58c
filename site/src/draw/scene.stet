// Draws the whole picture, from the back to the front.
import browser
import gpu
import graphics as g
import shading as s { Rgb, Vec2 }
import ../world { World }
import ./colors
import ./fireworks
import ./fittings
import ./guests
import ./guides { Mark }
import ./hub { Machinery }
import ./hull { Hull }
import ./jets
import ./lanterns
import ./lens { Lens, Sprite }
import ./sky { Planet }
import ./spills

pub fn draw(world: World, guides: List<Mark>, canvas: HTMLCanvasElement) {
  var frame = g.Frame.new(canvas)
  lens = Lens.of(world, frame.width, frame.height)
  scene = frame.render_to_texture(frame.width, frame.height, s.black.opaque(), (edit pass) => {
    pass.camera = lens.view
    draw_sky(edit pass, world, lens)
    draw_wheel(edit pass, world, lens)
    draw_all(edit pass, guests.of(world, lens), lens)
    draw_all(edit pass, fittings.pools(world.station), lens)
    draw_all(edit pass, spills.puddles(world.station), lens)
    draw_all(edit pass, guides, lens)
    draw_all(
      edit pass,
      jets.streaks(world) + spills.spray(world.station, lens) + fireworks.of(world),
      lens,
    )
    draw_all(edit pass, fittings.spouts(world.station), lens)
    draw_all(edit pass, lanterns.of(world), lens)
  })

  glow = glow_of(edit frame, scene)
  frame.render_to_screen(s.black, (edit pass) => pass.fill(pixel => {
    color = pixel.sample(scene, pixel.uv).rgb() + pixel.sample(glow, pixel.uv).rgb() * 0.55
    color.map(s.tanh)
  }))
}

const stars = sky.stars()

fn draw_sky(edit pass: g.RenderPass, world: World, lens: Lens) {
  mood = world.mood
  pass.fill(pixel => sky.nebula_at(pixel.position_2d(), lens))
  draw_all(edit pass, stars, lens)
  draw_all(
    edit pass,
    [Planet.between(mood.leaving.guests, mood.arriving.guests, mood.changeover)],
    lens,
  )
}

fn draw_wheel(edit pass: g.RenderPass, world: World, lens: Lens) {
  mood = world.mood
  tint = colors.of(mood.leaving.guests).mix(colors.of(mood.arriving.guests), mood.changeover)
  draw_all(edit pass, [Hull.of(world.station, tint)], lens)
  draw_all(edit pass, [Machinery.of(world.station)], lens)
}

fn draw_all<T: Sprite + Plain>(edit pass: g.RenderPass, sprites: List<T>, lens: Lens) {
  pass.draw_quads(
    gpu.Buffer.of(sprites),
    :premultiplied,
    sprite => sprite.quad(lens),
    (pixel, sprite) => sprite.color_at(pixel.position_2d(), lens),
  )
}

// ## The glow round bright things

const glow_rows = 200

fn glow_of(edit frame: g.Frame, scene: g.Texture) -> g.Texture {
  columns = (glow_rows * frame.width / frame.height).clamp(1, 1000)
  texel = s.vec2(1 / F32(columns), 1 / F32(glow_rows))
  bright = frame.render_to_texture(columns, glow_rows, s.transparent, (edit pass) => {
    pass.fill(pixel => highlights(scene, pixel.uv, texel))
  })

  across = frame.render_to_texture(columns, glow_rows, s.transparent, (edit pass) => {
    pass.fill(pixel => blurred(bright, pixel.uv, s.vec2(texel.x, 0)))
  })

  frame.render_to_texture(columns, glow_rows, s.transparent, (edit pass) => {
    pass.fill(pixel => blurred(across, pixel.uv, s.vec2(0, texel.y)))
  })
}

// Several samples are averaged, or a thin jet would flicker as it crossed the coarser pixels.
fn highlights(scene: g.Texture, uv: Vec2, texel: Vec2) -> Rgb {
  var sum = s.black
  for x in -1..=1 {
    for y in -1..=1 {
      color = scene.sample(uv + s.vec2(F32(x), F32(y)) * texel / 3).rgb()
      sum += color * s.smoothstep(0.6, 1.3, max(color.r, max(color.g, color.b)))
    }
  }

  sum / 9
}

fn blurred(texture: g.Texture, uv: Vec2, step: Vec2) -> Rgb {
  var sum = s.black
  for k in -6..=6 {
    sum += texture.sample(uv + step * F32(k)).rgb() * s.exp(F32(k * k) * -0.07)
  }

  sum / 6.5
}
