// Draws the whole picture, from the back to the front.
import browser
import gpu
import graphics as g
import shading as s
import ../world { World }
import ./bands { Patch }
import ./colors
import ./fireworks
import ./fittings
import ./glow
import ./guests
import ./guides { Mark }
import ./hub { Machinery }
import ./hull { Hull }
import ./jets
import ./lanterns
import ./lens { Lens, Sprite }
import ./sky { Planet }
import ./spills

pub fn draw(world: World, guides: List<Mark>, patches: List<Patch>, canvas: HTMLCanvasElement) {
  var frame = g.Frame.new(canvas)
  lens = Lens.of(world, frame.width, frame.height)
  scene = frame.render_to_texture(frame.width, frame.height, s.black.opaque(), (edit pass) => {
    pass.camera = lens.view
    draw_sky(edit pass, world, lens)
    draw_wheel(edit pass, world, lens)
    draw_all(edit pass, guests.of(world, lens), lens)
    draw_fountain(edit pass, world, guides, patches, lens)
    draw_all(edit pass, lanterns.of(world), lens)
  })

  halos = glow.of(edit frame, scene)
  frame.render_to_screen(s.black, (edit pass) => pass.fill(pixel => {
    color = pixel.sample(scene, pixel.uv).rgb() + pixel.sample(halos, pixel.uv).rgb() * 0.55

    // Bright colors fade gently to white. Some GPUs' tanh overflows, so its input is limited.
    color.min(s.gray(8)).map(s.tanh)
  }))
}

const stars = sky.stars()

fn draw_sky(edit pass: g.RenderPass, world: World, lens: Lens) {
  mood = world.mood
  planet = Planet.between(mood.leaving.guests, mood.arriving.guests, mood.changeover)
  pass.fill(pixel => sky.nebula_at(pixel.position_2d(), lens))
  draw_all(edit pass, stars, lens)
  draw_all(edit pass, [planet], lens)
}

fn draw_wheel(edit pass: g.RenderPass, world: World, lens: Lens) {
  mood = world.mood
  tint = colors.of(mood.leaving.guests).mix(colors.of(mood.arriving.guests), mood.changeover)
  draw_all(edit pass, [Hull.of(world.station, tint)], lens)
  draw_all(edit pass, [Machinery.of(world.station)], lens)
}

// The guides go behind the jets, which would otherwise be hidden by their own forecasts.
fn draw_fountain(
  edit pass: g.RenderPass,
  world: World,
  guides: List<Mark>,
  patches: List<Patch>,
  lens: Lens,
) {
  streaks = jets.streaks(world) + spills.spray(world.station, lens) + fireworks.of(world)
  draw_all(edit pass, fittings.pools(world.station), lens)
  draw_all(edit pass, spills.puddles(world.station), lens)
  draw_all(edit pass, patches, lens)
  draw_all(edit pass, guides, lens)
  draw_all(edit pass, streaks, lens)
  draw_all(edit pass, fittings.spouts(world.station), lens)
}

fn draw_all<T: Sprite + Plain>(edit pass: g.RenderPass, sprites: List<T>, lens: Lens) {
  pass.draw_quads(
    gpu.Buffer.of(sprites),
    :premultiplied,
    sprite => sprite.quad(lens),
    (pixel, sprite) => sprite.color_at(pixel.position_2d(), lens),
  )
}
