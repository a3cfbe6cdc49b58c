// Sparks for a finished run: from the lantern for a seal, and from the hub once the design has
// passed. They fly as drops do, so they curl in the same way.
import math { tau }
import shading { Rgb, random }
import vectors { vec2 }
import ../drop { Drop }
import ../tour { applause_ticks }
import ../wheel { Point }
import ../world { World }
import ./colors
import ./exposure { Exposure }
import ./jets { Streak }

const tail_ticks = 9

// `center` is as seen from the floor, and `speed` is that of the fastest spark.
data Burst { center: Point, sparks: Int, speed: F64, colors: List<Rgb> }

pub fn of(world: World) -> List<Streak> {
  if not 0 < world.tour.applause < applause_ticks { return [] }
  station = world.station
  own_color = colors.of(station.visit.guests)
  seal = Burst {
    center: station.visit.lantern.center(),
    sparks: 90,
    speed: 3.0,
    colors: [own_color],
  }

  if not station.has_passed() { return seal.streaks(world) }

  every_color = station.commission.visits.map(visit => colors.of(visit.guests))
  finale = Burst {
    center: vec2(0.0, 0.0),
    sparks: 700,
    speed: 8.0,
    colors: every_color + [colors.lamplight],
  }

  seal.streaks(world) + finale.streaks(world)
}

fn Burst.streaks(self, world: World) -> List<Streak> {
  (age, now, before) = (world.tour.applause, Exposure.of(world, 0), Exposure.of(world, tail_ticks))
  start = world.station.pose().after(-age)
  origin = wheel.turned(@center, start.angle)
  fade = 1 - (F32(age) / F32(applause_ticks)).powi(2)

  var streaks = List<Streak>()
  for k in 0..@sparks {
    outward = wheel.turning(F64(random(2 * k)) * tau) * (F64(random(2 * k + 1)).sqrt() * @speed)
    spark = Drop {
      origin,
      velocity: outward + origin.perpendicular() * start.spin,
      launched_at: start.tick,
    }

    if wheel.height_of(spark.seen_from_outside(now.tick)) < 0.0 { continue }
    twinkle = 1.2 + 0.6 * (F32(age + 7 * k) * 0.4).sin()
    streaks.push(Streak {
      from: before.place_of(spark),
      to: now.place_of(spark),
      radius: 0.045,
      color: @colors[k % @colors.size] * (fade * twinkle),
    })
  }

  streaks
}
