// The station, and the way that it is being looked at.
import ./commission { Commission }
import ./design { Design }
import ./station { Station }

pub type World { pub readonly station: Station }

// The fountain has been running for a while when the player walks in.
const warm_up_ticks = 330

pub fn World.new(commission: Commission, design: Design) -> World {
  var station = Station.new(commission, design)
  for _ in 0..warm_up_ticks { station.step() }
  World { station }
}

pub fn World.step(edit self) { @station.step() }
