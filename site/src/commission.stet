// A job for the player: who is coming, and what there is to work with.
import ./design { Design, Kind, Piece }
import ./spin { Momentum }
import ./visit { Visit }
import ./wheel

// The percentage of the right spin that the thrusters can give.
pub type Thrust = Int where 90 <= it <= 100

// `sketch` is the design that the player is first handed. `subject` is a piece that the brief tells
// them to move.
pub data Commission {
  title: Text,
  brief: Text,
  visits: List<Visit>,
  nozzles: Size,
  basins: Size,
  thrust: Thrust = 100,
  sketch: Design = Design {},
  subject: Piece? = none,
} where visits.size > 0 and each_comes_once(visits)

// A seal is a delegation's, so one that came twice would only be tried once.
fn each_comes_once(visits: [Visit]) -> Bool {
  every later in 0..visits.size {
    every earlier in 0..later { visits[earlier].guests != visits[later].guests }
  }
}

// How many more pieces of this kind the design may have.
pub fn Commission.spare(self, kind: Kind, design: Design) -> Int {
  match kind {
    :nozzle => @nozzles - design.nozzles.size
    :basin => @basins - design.basins.size
  }
}

pub fn Commission.allows(self, design: Design) -> Bool {
  @spare(:nozzle, design) >= 0 and @spare(:basin, design) >= 0
}

// The player may have removed it.
pub fn Commission.subject_in(self, design: Design) -> Piece? {
  design.pieces().first_where(piece => piece == @subject)
}

// Adds a piece as near to the bottom of the wheel as it can, clear of the rugs and the other
// pieces. Returns none if the commission has no more of that kind.
pub fn Commission.add(self, kind: Kind, edit design: Design) -> Piece? {
  claim if @allows(old design) { @allows(design) }

  if @spare(kind, design) <= 0 { return none }
  taken = @visits.flat_map(visit => visit.rugs) + design.tiles_of(:nozzle) + design.basins
  clearance = if kind == :basin { 5 } else { 4 }
  tiles = List
    .filled_by(wheel.tile_count, tile => wheel.wrap(tile))
    .sorted_by(
      tile => (
        taken.any(other => wheel.steps_between(other, tile) < clearance),
        wheel.steps_between(0, tile),
      )
    )

  for tile in tiles {
    if design.add(kind, tile) is some(piece) { return piece }
  }

  none
}

pub fn Commission.momentum_for(self, visit: Visit) -> Momentum {
  claim spin.rate_of(result, 1200) == visit.guests.rate * @thrust / 100

  spin.momentum_for(visit.guests.rate * @thrust / 100)
}
