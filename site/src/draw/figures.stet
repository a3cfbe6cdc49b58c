// What each people looks like. A place is in meters from between a guest's feet, with y up and x
// the way that they face.
import shading { Rgb, Rgba, Vec2, rgb, vec2 }
import ../delegation { Delegation }
import ./colors { brass, ink, ivory }
import ./lens { Lens, cover, light }
import ./shapes { box, circle, oval, stroke, taper }

// `quirk` is a number from 0.0 to 1.0 that makes one guest differ from the next. `reach` is the
// direction of their arms, and `eyes` is how wide their eyes are open.
pub data Figure { people: Delegation, cloth: Rgb, quirk: F32, reach: Vec2, eyes: F32 }

pub fn Figure.paint(self, edit picture: Rgba, at: Vec2, lens: Lens) {
  match @people {
    :luna => @paint_selenite(edit picture, at, lens)
    :mars => @paint_martian(edit picture, at, lens)
    :trappist => @paint_medusa(edit picture, at, lens)
    :earth => @paint_human(edit picture, at, lens)
    :kepler => @paint_toad(edit picture, at, lens)
  }
}

fn mirrored(at: Vec2) -> Vec2 { vec2(at.x.abs(), at.y) }

// Cloth is brighter on the side that faces the fountain.
fn Figure.shaded(self, at: Vec2) -> Rgb { @cloth * (0.6 + at.x * 0.7) }

fn Figure.arms(self, at: Vec2, shoulder: Vec2, length: F32, radius: F32) -> F32 {
  stroke(mirrored(at), shoulder, shoulder + @reach * length, radius)
}

fn Figure.eyes_at(self, at: Vec2, y: F32, apart: F32, radius: F32) -> F32 {
  oval(mirrored(at - vec2(0.04, 0)), apart, y, radius, radius * 1.3 * @eyes)
}

// Tall and frail, in a long gown and a glass helmet.
fn Figure.paint_selenite(self, edit picture: Rgba, at: Vec2, lens: Lens) {
  skin = rgb(0.5, 0.5, 0.85)
  lens.paint(edit picture, @arms(at, vec2(0.11, 1.72), 0.7, 0.035), skin)
  gown = max(taper(at, vec2(0, 0), vec2(0, 1.72), 0.33, 0.11), -at.y)
  lens.paint(edit picture, gown, @shaded(at) * (1 + 0.14 * (at.x * 45 / (2.4 - at.y)).cos()))
  lens.paint(edit picture, max(gown, (at.y - 1.25).abs() - 0.04), brass)
  lens.paint(edit picture, min(oval(at, 0, 2.2, 0.15, 0.2), box(at, 0, 1.95, 0.035, 0.15)), skin)
  lens.paint(edit picture, @eyes_at(at, 2.21, 0.06, 0.032), ink)

  helmet = circle(at, 0, 2.19, 0.3)
  picture += light(@cloth * (lens.inside(helmet) * 0.07 + lens.on_line(helmet, 0.03) * 0.8))
  lens.paint(edit picture, box(at, 0, 1.88, 0.17, 0.035), brass)
}

// Green, of course, with a cape and feelers.
fn Figure.paint_martian(self, edit picture: Rgba, at: Vec2, lens: Lens) {
  (skin, side) = (rgb(0.22, 0.6, 0.12) * (0.8 + @quirk * 0.4), mirrored(at))
  legs = min(box(side, 0.1, 0.2, 0.035, 0.2), oval(side, 0.14, 0.04, 0.11, 0.05))
  lens.paint(edit picture, min(legs, @arms(at, vec2(0.14, 0.98), 0.48, 0.04)), skin)
  cape = max(taper(at, vec2(0, 0.3), vec2(0, 1.0), 0.36, 0.13), 0.3 - at.y)
  lens.paint(edit picture, cape, @shaded(at) * 1.2)
  lens.paint(edit picture, max(cape, min(at.y - 0.37, (at.x - 0.04).abs() - 0.025)), brass)

  tip = vec2(0.22 + 0.05 * (lens.time * 3 + @quirk * 9).sin(), 1.84)
  head = min(oval(at, 0, 1.42, 0.28, 0.21), oval(at, 0.02, 1.28, 0.15, 0.18))
  lens.paint(edit picture, min(head, stroke(side, vec2(0.1, 1.55), tip, 0.018)), skin)
  lens.paint(edit picture, (side - tip).length() - 0.055, rgb(1.8, 0.6, 0.2))
  lens.paint(edit picture, @eyes_at(at, 1.39, 0.115, 0.06), ink)
}

// A jellyfish in a bow tie, who stands on tiptoe.
fn Figure.paint_medusa(self, edit picture: Rgba, at: Vec2, lens: Lens) {
  for k in -2..=2 {
    ripple = (at.y * 5 + lens.time * 2.5 + F32(k) * 1.7 + @quirk * 9).sin() * 0.055
    aside = at.x - F32(k) * (0.15 - at.y * 0.03) - ripple
    tentacle = max(aside.abs() - 0.016 - at.y * 0.022, (at.y - 0.75).abs() - 0.75)
    lens.paint(edit picture, tentacle, @cloth.mix(rgb(1, 0.35, 0.6), 1 - at.y * 0.7) * 0.65)
  }

  lens.paint(edit picture, @arms(at, vec2(0.28, 1.42), 0.42, 0.03), @cloth * 0.8)
  bell = max(oval(at, 0, 1.55, 0.44, 0.55), 1.42 + (at.x * 30).cos() * 0.03 - at.y)
  lens.paint(edit picture, bell, @cloth * (0.55 + shading.exp(min(bell, 0) * 14) * 0.7))
  lens.paint(edit picture, @eyes_at(at, 1.7, 0.13, 0.075), ivory * 1.2)
  lens.paint(edit picture, @eyes_at(at - vec2(0.02, 0), 1.7, 0.13, 0.038), ink)
  lens.paint(
    edit picture,
    max((at.y - 1.36).abs() - 0.02 - at.x.abs() * 0.5, at.x.abs() - 0.15),
    brass * 1.3,
  )
}

// An ambassador in a tailcoat or a gown, with a sash and a top hat.
fn Figure.paint_human(self, edit picture: Rgba, at: Vec2, lens: Lens) {
  (skin, side) =
    (rgb(0.8, 0.48, 0.3).mix(rgb(0.2, 0.085, 0.035), shading.fract(@quirk * 7)), mirrored(at))
  legs = min(box(side, 0.095, 0.42, 0.07, 0.42), oval(side, 0.13, 0.04, 0.12, 0.06))
  lens.paint(edit picture, legs, ivory * 0.6)
  lens.paint(edit picture, @arms(at, vec2(0.2, 1.27), 0.54, 0.05), skin)
  lens.paint(edit picture, @arms(at, vec2(0.2, 1.27), 0.43, 0.062), @cloth * 0.42)

  hem: F32 = if @quirk < 0.5 { 0.62 } else { 0.06 }
  coat = max(taper(at, vec2(0, hem), vec2(0, 1.2), 0.38 - hem * 0.24, 0.2), hem - at.y)
  lens.paint(edit picture, coat, @shaded(at))
  lens.paint(
    edit picture,
    max(coat, (at.y - 1.08 - at.x * 1.1).abs() - 0.075),
    rgb(0.8, 0.06, 0.05),
  )
  lens.paint(edit picture, circle(at, 0, 1.55, 0.17), skin)
  lens.paint(edit picture, @eyes_at(at, 1.56, 0.06, 0.022), ink)
  lens.paint(
    edit picture,
    min(box(at, 0, 1.84, 0.135, 0.16), box(at, 0, 1.69, 0.24, 0.025)),
    ivory * 0.8,
  )
  lens.paint(edit picture, box(at, 0, 1.75, 0.135, 0.035), @cloth * 0.4)
}

// Built low for a heavy world, with three eyes and a medal.
fn Figure.paint_toad(self, edit picture: Rgba, at: Vec2, lens: Lens) {
  side = mirrored(at)
  limbs = min(oval(side, 0.27, 0.08, 0.2, 0.1), @arms(at, vec2(0.38, 0.62), 0.3, 0.075))
  stalks = min(box(side, 0.22, 0.95, 0.04, 0.15), box(at, 0, 1.0, 0.04, 0.2))
  lens.paint(edit picture, min(limbs, stalks), @cloth * 0.45)
  lens.paint(edit picture, oval(at, 0, 0.52, 0.46, 0.44), @shaded(at) * (0.7 + at.y * 0.7))
  lens.paint(edit picture, oval(at, 0.04, 0.33, 0.29, 0.21), ivory * 0.8)
  cover(
    edit picture,
    lens.on_line(at.y - 0.64 - at.x * at.x * (0.4 + @reach.y), 0.035) * lens.inside(side.x - 0.27),
    ink,
  )
  lens.paint(edit picture, circle(at, 0.04, 0.42, 0.075), rgb(0.7, 0.04, 0.05))

  for k in -1..=1 {
    eye = vec2(F32(k) * 0.22, 1.19 - F32(k * k) * 0.1)
    lens.paint(edit picture, (at - eye).length() - 0.105, ivory * 1.1)
    lens.paint(edit picture, oval(at, eye.x + 0.03, eye.y, 0.05, 0.05 * @eyes), ink)
  }
}
