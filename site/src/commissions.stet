// The commissions on offer.
import ./commission { Commission }
import ./delegation { Delegation }
import ./design { Design, Nozzle }
import ./visit { Lantern, Visit }
import ./wheel { Tile }

pub const all: List<Commission> = [open_house()]

fn party(guests: Delegation, rugs: List<Tile>, lantern: (Tile, F64)) -> Visit {
  Visit { guests, rugs, lantern: Lantern { tile: lantern.0, height: lantern.1 } }
}

// Each of these jets finds a basin or the hub at all five spins, though seldom the same one.
fn open_house() -> Commission {
  arches = List.filled_by(6, k => Nozzle { tile: 12 + 20 * k, lean: -52, speed: 113 })
  curls = List.filled_by(3, k => Nozzle { tile: 7 + 40 * k, lean: -44, speed: 52 })
  rugs: List<Tile> = [115, 15, 35, 55, 75, 95]
  Commission {
    title: "Open house",
    brief: "The house fountain suits everyone. Watch it change with the spin, or pull it apart.",
    visits: [
      party(:trappist, rugs, (107, 7.0)),
      party(:kepler, rugs, (47, 6.3)),
      party(:earth, rugs, (80, 5.4)),
      party(:luna, rugs, (5, 4.4)),
      party(:mars, rugs, (35, 6.1)),
    ],
    nozzles: 12,
    basins: 6,
    sketch: Design { nozzles: arches + curls, basins: [0, 20, 40, 60, 80, 100] },
  }
}
