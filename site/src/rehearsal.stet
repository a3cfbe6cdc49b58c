// An unseen visit to a fresh station, which says how a design should fare with one delegation.
import ./commission { Commission }
import ./delegation { Delegation }
import ./design { Design }
import ./station { Station }
import ./wheel { Tile }

// Three minutes, and six seconds.
const max_ticks = 10_800
const recent_ticks = 360

pub type Ending = sealed | tank_dry | level | never_level

// How a rehearsal ended, and all that was so at any moment of its last six seconds. The tiles are
// listed lowest first.
pub data Outlook {
  ending: Ending,
  is_too_light: Bool = false,
  is_too_heavy: Bool = false,
  wet_rugs: List<Tile> = [],
  is_lantern_dark: Bool = false,
  puddles: List<Tile> = [],
}

// The last tick at which each thing was so.
data Sightings {
  too_light: Int? = none,
  too_heavy: Int? = none,
  lantern_dark: Int? = none,
  wet_rugs: List<Int?> = List.filled(wheel.tile_count, none),
  puddles: List<Int?> = List.filled(wheel.tile_count, none),
}

fn Sightings.take_in(edit self, station: Station) {
  (report, now) = (station.report(), station.tick)
  if not report.guests.is_at_home(report.spin) {
    if report.spin < report.guests.rate { @too_light = now } else { @too_heavy = now }
  }

  if not report.is_lantern_lit { @lantern_dark = now }
  for rug in station.visit.rugs {
    if station.is_wet(rug) { @wet_rugs[rug] = now }
  }

  for tile, drops in station.water.puddles {
    if drops > 0 { @puddles[tile] = now }
  }
}

fn Sightings.outlook(self, ending: Ending, now: Int) -> Outlook {
  tiles = List.filled_by(wheel.tile_count, tile => wheel.wrap(tile))
  Outlook {
    ending,
    is_too_light: is_recent(@too_light, now),
    is_too_heavy: is_recent(@too_heavy, now),
    wet_rugs: tiles.filter(tile => is_recent(@wet_rugs[tile], now)),
    is_lantern_dark: is_recent(@lantern_dark, now),
    puddles: tiles.filter(tile => is_recent(@puddles[tile], now)),
  }
}

fn is_recent(sighting: Int?, now: Int) -> Bool {
  sighting is some(tick) and now - tick < recent_ticks
}

// Its station is private, so its water and its seal can't be mistaken for real ones. `level_at` is
// the tick at which the water found its level.
pub type Rehearsal { station: Station, sightings: Sightings = Sightings {}, level_at: Int? = none }

// `row` is the delegation's place in the commission's list.
pub fn Rehearsal.new(commission: Commission, design: Design, row: Size) -> Rehearsal {
  Rehearsal { station: Station.new(commission, design, first: row) }
}

fn Rehearsal.ending(self) -> Ending? {
  if @station.trial.sealed.has(@station.visit.guests) { return :sealed }
  if @station.water.rim_tank == 0 { return :tank_dry }
  if @level_at is some(tick) and @station.tick - tick >= recent_ticks { return :level }
  if @station.tick < max_ticks { return none }
  if @level_at is none { :never_level } else { :level }
}

pub fn Rehearsal.has_ended(self) -> Bool { @ending() is not none }

// This is none until the rehearsal has ended.
fn Rehearsal.outlook(self) -> Outlook? { @sightings.outlook(try @ending(), @station.tick) }

// An outlook, and what it's for. Only a rehearsal that has ended can make one.
pub type Finding {
  pub readonly commission: Commission,
  pub readonly design: Design,
  pub readonly guests: Delegation,
  pub readonly outlook: Outlook,
}

pub fn Rehearsal.finding(self) -> Finding? {
  Finding {
    commission: @station.commission,
    design: @station.trial.design,
    guests: @station.visit.guests,
    outlook: try @outlook(),
  }
}

// Takes this many ticks, unless it ends first.
pub fn Rehearsal.after(take self, ticks: Size) -> Rehearsal {
  for _ in 0..ticks {
    if @has_ended() { break }
    @step()
  }

  self
}

fn Rehearsal.step(edit self) {
  @station.step()
  @sightings.take_in(@station)
  if @level_at is none and @station.report().phase == :level { @level_at = @station.tick }
}
