// What the rehearsals found: a band along each delegation's puddles, and a cross over each of its
// wet rugs. Each delegation has a lane in the air, above any real puddle and far from the stripes.
import shading { Quad, Rgb, Rgba, Vec2, vec2 }
import ../delegation { Delegation }
import ../design { Piece }
import ../rehearsal { Outlook }
import ../wheel { Tile }
import ../world { World }
import ./colors { ink }
import ./lens { Lens, Sprite, floor_radius, tile_angle }
import ./shapes

const lowest_lane: F32 = 0.95
const lane_spacing: F32 = 0.45
const half_tile = tile_angle * floor_radius / 2

// One tile's share of a band, or a cross.
pub data Patch { bearing: F32, height: F32, color: Rgb, is_cross: Bool = false }

// Like the guides, these only show while a piece is selected.
pub fn patches(world: World, selected: Piece?) -> List<Patch> {
  if selected is none { return [] }
  var all = List<Patch>()
  for row, visit in world.station.commission.visits {
    outlook = world.outlook(visit.guests) else continue
    all.append(lane_for(outlook, visit.guests, row))
  }

  all
}

// `row` is the delegation's place in the list. The crosses come last, so that they're on top.
fn lane_for(outlook: Outlook, guests: Delegation, row: Int) -> List<Patch> {
  outlook.puddles.map(tile => patch_over(tile, guests, row))
    + outlook.wet_rugs.map(rug => Patch { ..patch_over(rug, guests, row), is_cross: true })
}

fn patch_over(tile: Tile, guests: Delegation, row: Int) -> Patch {
  Patch {
    bearing: F32(wheel.bearing_of_tile(tile)),
    height: lowest_lane + lane_spacing * F32(row),
    color: colors.of(guests),
  }
}

pub Patch is Sprite {
  fn quad(self, lens: Lens) -> Quad { lens.standing(@bearing, 0.45, @height - 0.4, @height + 0.4) }

  // A dark edge lets it show against the jets, and against guests who wear the same color.
  fn color_at(self, on_screen: Vec2, lens: Lens) -> Rgba? {
    at = (lens.along_floor(on_screen, @bearing) - vec2(0, @height)).abs()
    if not @is_cross and at.x > half_tile { return none }

    cross = shapes.stroke(at, Vec2.zero(), vec2(0.24, 0.17), 0.055)
    distance = if @is_cross { cross } else { at.y - 0.07 }
    var picture = ink.opaque() * (lens.inside(distance - 0.05) * 0.85)
    lens.paint(edit picture, distance, @color * (if @is_cross { 1.3 } else { 0.75 }))
    picture
  }
}
