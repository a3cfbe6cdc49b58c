// The commissions on offer.
import ./commission { Commission }
import ./delegation { Delegation }
import ./design { Design, Nozzle, Piece }
import ./visit { Lantern, Visit }
import ./wheel { Tile }

pub const all: List<Commission> = [
  open_house(),
  wide_of_the_mark(),
  two_homes(),
  turning_back(),
  tired_thrusters(),
  dry_season(),
  state_banquet(),
]

fn party(guests: Delegation, rugs: List<Tile>, lantern: (Tile, F64)) -> Visit {
  Visit { guests, rugs, lantern: Lantern { tile: lantern.0, height: lantern.1 } }
}

// Each of these jets finds a basin or the hub at all five spins, though seldom the same one.
pub fn open_house() -> Commission {
  arches = List.filled_by(6, k => Nozzle { tile: 12 + 20 * k, lean: -52, speed: 113 })
  curls = List.filled_by(3, k => Nozzle { tile: 7 + 40 * k, lean: -44, speed: 52 })
  rugs: List<Tile> = [115, 15, 35, 55, 75, 95]
  Commission {
    title: "Open house",
    brief: "The house fountain suits everyone. Watch it change with the spin, or pull it apart. Six puzzles follow.",
    visits: [
      party(:trappist, rugs, (107, 7.0)),
      party(:kepler, rugs, (47, 6.3)),
      party(:earth, rugs, (80, 5.4)),
      party(:luna, rugs, (5, 4.4)),
      party(:mars, rugs, (35, 6.1)),
    ],
    nozzles: 12,
    basins: 6,
    sketch: Design { nozzles: arches + curls, basins: [0, 20, 40, 60, 80, 100] },
  }
}

pub fn wide_of_the_mark() -> Commission {
  Commission {
    title: "Wide of the mark",
    brief: "The last designer thought that what goes up comes straight down. Drag the basin to where the water really lands.",
    visits: [party(:earth, [15, 103, 40, 60, 82], (0, 4.6))],
    nozzles: 1,
    basins: 1,
    sketch: Design { nozzles: [Nozzle { tile: 110, speed: 135 }], basins: [110] },
    subject: Piece { kind: :basin, index: 0 },
  }
}

pub fn two_homes() -> Commission {
  Commission {
    title: "Two homes",
    brief: "One jet has to light two lanterns, at two spins. Drag its handle until each dotted line meets its own lantern, and then catch both.",
    visits: [party(:earth, [6, 104, 28, 62], (115, 4.1)), party(:mars, [20, 7, 98, 50], (3, 6.5))],
    nozzles: 1,
    basins: 2,
    sketch: Design { nozzles: [Nozzle { tile: 110 }] },
  }
}

pub fn turning_back() -> Commission {
  Commission {
    title: "Turning back",
    brief: "There is only one basin, and it has to do for both. A jet that leans against the spin will loop back on itself.",
    visits: [
      party(:trappist, [110, 9, 24, 45, 70, 92], (2, 5.7)),
      party(:kepler, [109, 11, 30, 55, 78, 96], (1, 2.1)),
    ],
    nozzles: 1,
    basins: 1,
    sketch: Design { nozzles: [Nozzle { tile: 4, speed: 110 }] },
  }
}

pub fn tired_thrusters() -> Commission {
  Commission {
    title: "Tired thrusters",
    brief: "The thrusters fall 4% short of every spin. Make up the rest by pumping water to the hub.",
    visits: [
      party(:kepler, [10, 30, 52, 80], (43, 4.8)),
      party(:luna, [12, 28, 54, 68, 82], (112, 4.2)),
    ],
    nozzles: 2,
    basins: 3,
    thrust: 96,
    sketch: Design { nozzles: [Nozzle { tile: 100 }, Nozzle { tile: 40 }] },
  }
}

pub fn dry_season() -> Commission {
  Commission {
    title: "Dry season",
    brief: "The basins are away for polishing, and the floor is crowded. There is one other place where water can land.",
    visits: [
      party(:trappist, [0, 12, 24, 36, 48, 60, 72, 84, 96, 108], (2, 3.8)),
      party(:earth, [118, 14, 26, 38, 50, 62, 74, 86, 98, 108], (0, 7.0)),
    ],
    nozzles: 1,
    basins: 0,
    sketch: Design { nozzles: [Nozzle { tile: 7, speed: 120 }] },
  }
}

pub fn state_banquet() -> Commission {
  Commission {
    title: "State banquet",
    brief: "Everyone is coming. You can't catch it all, so spill it where nobody stands.",
    visits: [
      party(:kepler, [12, 49, 76, 94], (67, 6.3)),
      party(:earth, [16, 43, 90, 114], (27, 2.1)),
      party(:trappist, [8, 36, 52, 82], (7, 7.0)),
      party(:mars, [14, 33, 46, 78], (28, 5.3)),
      party(:luna, [10, 40, 54, 85], (110, 2.7)),
    ],
    nozzles: 3,
    basins: 4,
    sketch: Design { nozzles: [Nozzle { tile: 0, lean: -30, speed: 100 }] },
  }
}
