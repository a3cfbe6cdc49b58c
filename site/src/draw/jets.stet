// The water in flight. Each drop is a short streak, from where it was a moment ago to where it is.
import shading { Quad, Rgb, Rgba, Vec2, exp, rgb }
import ../station { Station }
import ./lens { Lens, light }
import ./shapes

const streak_ticks = 3

// The nozzles take these colors in turn, so that jets can be told apart where they cross.
const tints: List<Rgb> = [rgb(0.1, 0.55, 1.0), rgb(0.08, 0.8, 0.9)]

// Both ends are places on the screen.
pub data Streak { from: Vec2, to: Vec2, radius: F32, color: Rgb }

pub fn streaks(station: Station, lens: Lens) -> List<Streak> {
  (now, before) = (station.pose(), station.pose().after(-streak_ticks))
  station.water.flight.map(drop => {
    size = shading.random(drop.launched_at * 16 + drop.nozzle)
    Streak {
      from: lens.to_screen(drop.seen_from_floor(before).to_f32()),
      to: lens.to_screen(drop.seen_from_floor(now).to_f32()),
      radius: 0.028 + size * size * 0.03,
      color: tints[drop.nozzle % tints.size] * 0.55 + shading.gray(size.powi(8) * 0.9),
    }
  })
}

pub fn Streak.quad(self, lens: Lens) -> Quad { Quad.stroke(@from, @to, @radius + lens.pixel) }

pub fn Streak.color_at(self, on_screen: Vec2, lens: Lens) -> Rgba {
  light(@color * lens.inside(shapes.taper(on_screen, @from, @to, @radius * 0.3, @radius)))
}
