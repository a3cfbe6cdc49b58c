// Designs and commissions that several modules' tests use. Places are in tiles.
import ./commission { Commission }
import ./delegation { Delegation }
import ./design { Design, Lean, Nozzle, Speed }
import ./visit { Lantern, Visit }
import ./wheel { Tile }

pub fn jet(tile: Tile, lean: Lean, speed: Speed) -> Nozzle { Nozzle { tile, lean, speed } }

// Jets that are all aimed alike, from tile 0 onward.
pub fn row_of_jets(count: Size, gap: Size, lean: Lean, speed: Speed) -> List<Nozzle> {
  List.filled_by(count, k => jet(Tile(k * gap), lean, speed))
}

// A design that passes it.
pub fn solution_to(commission: Commission) -> Design {
  match commission.title {
    "Open house" => commission.sketch
    "Wide of the mark" => Design { nozzles: [jet(110, 0, 135)], basins: [9] }
    "Two homes" => Design { nozzles: [jet(110, -14, 92)], basins: [0, 14] }
    "Turning back" => Design { nozzles: [jet(5, -48, 68)], basins: [116] }
    "Tired thrusters" => Design {
      nozzles: [jet(100, 15, 80), jet(40, -30, 110)],
      basins: [3, 44, 91],
      hub_percent: 100,
    }
    "Dry season" => Design { nozzles: [jet(7, -37, 138)] }
    "State banquet" => Design {
      nozzles: [jet(100, 35, 90), jet(30, -44, 52), jet(72, -52, 113)],
      basins: [0, 23, 60, 109],
    }
    else => panic("every commission needs a solution")
  }
}

// In Wide of the mark, this jet lights the lantern, and its puddle reaches a guest in about ten
// seconds.
pub const creeping_puddle = Design { nozzles: [jet(104, 1, 140)] }

// Five jets that barely leave their nozzles. In Open house, their water never finds its level at
// Kepler's spin, so that rehearsal takes all of its three minutes.
pub const dribbles = Design { nozzles: row_of_jets(5, 2, 0, 20) }

pub fn commission_for(visits: List<Visit>) -> Commission {
  Commission { title: "", brief: "", visits, nozzles: 8, basins: 6 }
}

// Nobody stands anywhere, and the first jet always lights the lantern.
pub fn empty_room(guests: Delegation, design: Design) -> Visit {
  Visit { guests, rugs: [], lantern: Lantern { tile: design.nozzles[0].tile, height: 0.6 } }
}

// A search found this, in one of some thousands of designs. In `fickle_commission`, its puddle
// stops a tile short of the Martian's rug when it grows from a dry floor, but not when it shrinks
// from what Trappist's visit left.
pub const fickle_design = Design {
  nozzles: [
    jet(68, -20, 47), jet(69, -26, 66), jet(69, -10, 32), jet(64, 66, 78), jet(95, 23, 44),
    jet(63, 25, 36),
  ],
  basins: [77],
}

pub const fickle_commission = commission_for([
  Visit { ..empty_room(:mars, fickle_design), rugs: [87] },
  empty_room(:trappist, fickle_design),
])
