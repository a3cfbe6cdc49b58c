// What the designer needs to see: where each delegation will stand, and where the water will go at
// each one's spin.
import shading { Quad, Rgb, Rgba, Vec2, white }
import ../commission { Commission }
import ../design { Design, Nozzle, Piece }
import ../grip
import ../spin
import ../visit { Visit, rug_reach }
import ../wheel { Point }
import ./colors { ink }
import ./lens { Lens, Sprite }
import ./shapes

const dot_spacing = 0.28

// A dot or a stroke, between two places on the wheel. If it `is_hollow`, only its edge is drawn.
pub data Mark { from: Vec2, to: Vec2, radius: F32, color: Rgb, is_hollow: Bool = false }

fn dot(at: Point, radius: F32, color: Rgb) -> Mark { line(at, at + 0.001, radius, color) }

fn ring(at: Point, radius: F32, color: Rgb) -> Mark {
  Mark { ..dot(at, radius, color), is_hollow: true }
}

fn line(from: Point, to: Point, radius: F32, color: Rgb) -> Mark {
  Mark { from: from.to_f32(), to: to.to_f32(), radius, color }
}

// Guides only show while a piece is selected, so that they don't clutter a finished fountain.
pub fn marks(commission: Commission, design: Design, selected: Piece?) -> List<Mark> {
  piece = selected else return []
  var all = List<Mark>()
  for row, visit in commission.visits {
    add_rugs(edit all, visit, row)
    rate = spin.rate_of(commission.momentum_for(visit), design.hub_level())
    for index, nozzle in design.nozzles {
      path = visit.forecast(nozzle.throw(), rate).path
      if piece == (Piece { kind: :nozzle, index }) {
        add_dots(edit all, path, colors.of(visit.guests))
      }

      all.push(ring(path[path.size - 1], 0.17, colors.of(visit.guests)))
    }
  }

  match piece.kind {
    :nozzle => add_handle(edit all, design.nozzles[piece.index])
    :basin => all.push(
      dot(
        wheel.point_at(wheel.bearing_of_tile(design.basins[piece.index]), grip.dot_height),
        0.15,
        white * 1.2,
      )
    )
  }

  all
}

// Each delegation has its own row of stripes under the floor.
fn add_rugs(edit marks: List<Mark>, visit: Visit, row: Int) {
  (height, reach) = (-0.28 - 0.08 * F64(row), (F64(rug_reach) + 0.4) * wheel.tile_angle)
  for rug in visit.rugs {
    bearing = wheel.bearing_of_tile(rug)
    ends = (wheel.point_at(bearing - reach, height), wheel.point_at(bearing + reach, height))
    marks.push(line(ends.0, ends.1, 0.032, colors.of(visit.guests) * 0.6))
  }
}

fn add_dots(edit marks: List<Mark>, path: [Point], color: Rgb) {
  var last = path[0]
  for point in path {
    if (point - last).length() < dot_spacing { continue }
    marks.push(dot(point, 0.055, color * 0.9))
    last = point
  }
}

fn add_handle(edit marks: List<Mark>, nozzle: Nozzle) {
  handle = grip.handle_of(nozzle)
  marks.push(line(grip.joint_of(nozzle), handle, 0.02, white * 0.6))
  marks.push(dot(handle, 0.14, white * 1.2))
  marks.push(ring(handle, 0.3, white * 0.9))
}

pub Mark is Sprite {
  fn quad(self, lens: Lens) -> Quad {
    Quad.stroke(lens.to_screen(@from), lens.to_screen(@to), @radius + 0.08 + lens.pixel)
  }

  // A dark edge lets it show against the water.
  fn color_at(self, on_screen: Vec2, lens: Lens) -> Rgba? {
    solid = shapes.stroke(lens.to_wheel(on_screen), @from, @to, @radius)
    distance = if @is_hollow { solid.abs() - 0.035 } else { solid }
    var picture = ink.opaque() * (lens.inside(distance - 0.03) * 0.7)
    lens.paint(edit picture, distance, @color)
    picture
  }
}
