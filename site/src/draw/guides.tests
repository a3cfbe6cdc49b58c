import ../commissions
import ../design { Percent }
import ../station { Station }

fn distance(mark: Mark, point: Point) -> F32 { (mark.from - point.to_f32()).length() }

// The pump moves this jet's landing by half a meter or more, and its flutter by far less. "Tired
// thrusters" is here because its spins are below the guests' own.
test "each delegation's dots and ring are where the water really goes, whatever the pump does" {
  commission = each(commissions.two_homes(), commissions.tired_thrusters())
  hub_percent = Percent(each(0, 50, 100))
  design = Design { nozzles: [Nozzle { tile: 88, lean: 10, speed: 120 }], hub_percent }
  guides = marks(commission, design, Piece { kind: :nozzle, index: 0 })

  var station = Station.new(commission, design)
  for visit in commission.visits {
    station.receive(visit.guests)
    for _ in 0..600 { station.step() }
    color = colors.of(visit.guests)

    [landing] = guides.filter(mark => mark.is_hollow and mark.color == color) else {
      panic("a jet has one ring for each delegation")
    }

    expect station.splashes.any(splash => distance(landing, splash.at) < 0.1)

    // The last dot can be where the water has already landed.
    jet = station.water.flight.map(drop => drop.seen_from_floor(station.pose()))
      + station.splashes.map(splash => splash.at)
    dots = guides.filter(mark => mark.color == color * 0.9)
    expect dots.size > 20
    expect dots.all(mark => jet.any(point => distance(mark, point) < 0.2))
  }
}
