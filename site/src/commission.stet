// A job for the player: who is coming, and what there is to work with.
import ./design { Design, Kind }
import ./spin { Momentum }
import ./visit { Visit }

// The percentage of the right spin that the thrusters can give.
pub type Thrust = Int where 90 <= it <= 100

// `sketch` is the design that the player is first handed.
pub data Commission {
  title: Text,
  brief: Text,
  visits: List<Visit>,
  nozzles: Size,
  basins: Size,
  thrust: Thrust = 100,
  sketch: Design = Design {},
} where visits.size > 0

// How many more pieces of this kind the design may have.
pub fn Commission.spare(self, kind: Kind, design: Design) -> Int {
  match kind {
    :nozzle => @nozzles - design.nozzles.size
    :basin => @basins - design.basins.size
  }
}

pub fn Commission.allows(self, design: Design) -> Bool {
  @spare(:nozzle, design) >= 0 and @spare(:basin, design) >= 0
}

pub fn Commission.momentum_for(self, visit: Visit) -> Momentum {
  spin.momentum_for(visit.guests.rate * @thrust / 100)
}
