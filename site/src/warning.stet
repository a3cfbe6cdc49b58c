// What the page shows as wet. A puddle can leave a rug and come back several times a second, which
// is too fast to read, so this outlasts the water. It's only for show, and the trial never sees it.
import ./station { Station }
import ./trial { Verdict }
import ./wheel { Tile }

// The last wet tick, and then a whole second of dry ones.
pub const hold_ticks = 61

// How many more ticks something is shown as wet for, counting this one.
type Hold = Int where 0 <= it <= hold_ticks

// The message is held until all of the guests are dry, and each guest's look until they are.
pub type Warning { pub readonly message: Hold = 0, looks: Map<Tile, Hold> = Map() }

// Start a new one whenever the design or the guests change.
pub fn Warning.new(station: Station) -> Warning {
  claim result.message == (if station.verdict() == :wet { hold_ticks } else { 0 })

  var warning = Warning {}
  warning.step(station)
  warning
}

// Call this once for each of the station's ticks.
pub fn Warning.step(edit self, station: Station) {
  // Only a wet verdict starts the message, and it can only run down while everyone is dry.
  claim (@message == hold_ticks)
    == (station.verdict() == :wet or (old @message > 0 and not station.report().are_guests_dry))
  claim @message == hold_ticks or @message == max(old @message - 1, 0)

  goes_on = @message > 0 and not station.report().are_guests_dry
  @message = next(@message, goes_on or station.verdict() == :wet)
  for rug in station.visit.rugs {
    @looks[rug] = next(@looks.get(rug) else 0, station.is_wet(rug))
  }
}

fn next(hold: Hold, is_wet: Bool) -> Hold {
  if is_wet { hold_ticks } else { max(hold - 1, 0) }
}

// An empty tank, a wrong spin and unsettled jets still come first.
pub fn Warning.verdict(self, station: Station) -> Verdict {
  claim if station.verdict() is :tank_empty | :settling | :too_light | :too_heavy | :wet {
    result == station.verdict()
  }

  verdict = station.verdict()
  if @message > 0 and verdict is :lantern_dark | :going_well { :wet } else { verdict }
}

pub fn Warning.looks_wet(self, rug: Tile) -> Bool { (@looks.get(rug) else 0) > 0 }

pub fn Warning.does_anyone_look_wet(self) -> Bool { @looks.any((_, hold) => hold > 0) }
