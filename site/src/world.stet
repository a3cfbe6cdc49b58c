// The station, and the way that it is being looked at.
import ./camera { Camera }
import ./commission { Commission }
import ./delegation { Delegation }
import ./design { Design }
import ./mood { Mood }
import ./rehearsal { Finding, Outlook }
import ./station { Station }
import ./tour { Tour }
import ./trial { Verdict }
import ./warning { Warning }
import ./wheel { Tile }

pub type World {
  pub readonly station: Station,
  pub readonly mood: Mood,
  warning: Warning,
  findings: Map<Delegation, Finding> = Map(),
  pub tour: Tour = Tour {},
  pub camera: Camera = Camera.new(),
}
  // The page never has to say both that a design has passed and that a guest is getting wet.
  claim not (@station.has_passed() and @warning.verdict(@station) == :wet)
  // That's because a run takes longer than a warning lasts.
  claim @warning.message == 0
    or (not @station.trial.sealed.has(@station.visit.guests)
      and @station.trial.progress + @warning.message <= warning.hold_ticks)
  // Nor does an empty tank hide such a guest, whom a mop would bring to light by filling it.
  claim not @station.has_wet_seal()
  // No outlook is ever for another design, another commission or other guests.
  claim every guests, finding in @findings {
    finding.guests == guests
      and finding.design == @station.trial.design
      and finding.commission == @station.commission
  }

// The fountain has been running for a while when the player walks in.
const warm_up_ticks = 450

pub fn World.new(commission: Commission, design: Design) -> World {
  var station = Station.new(commission, design)
  for _ in 0..warm_up_ticks {
    invariant station.verdict() != :wet
      or (station.trial.progress == 0 and not station.trial.sealed.has(station.visit.guests))

    station.step()
  }

  World { station, mood: Mood.new(station.visit), warning: Warning.new(station) }
}

// What the page says of the visit.
pub fn World.verdict(self) -> Verdict { @warning.verdict(@station) }

// Whether the guest on this rug is drawn wet. The warning knows nothing of those who are leaving.
pub fn World.looks_wet(self, rug: Tile) -> Bool { @warning.looks_wet(rug) or @station.is_wet(rug) }

pub fn World.step(edit self) {
  @station.step()
  @tour.step(edit @station)

  // The tour only moves on after a dry run, so it leaves no warning for the next guests.
  @warning.step(@station)
  @mood.step(@station, @warning)
}

// A 60th of a second on the page, in which the station takes this many ticks. While the
// `camera_waits`, the wheel stays just where it is on the screen.
pub fn World.play(edit self, ticks: Size, camera_waits: Bool = false) {
  // At any pace, even in a pause, the guests who are being drawn in are the ones who are here.
  claim @mood.arriving.guests == @station.visit.guests

  // Only the pace says how far the station gets, so no viewpoint can hurry it or hold it back.
  claim @station.tick == old @station.tick + ticks
  claim if ticks == 0 { identical(@station, old @station) }

  for done in 0..ticks {
    invariant @station.tick == old @station.tick + done

    @step()
  }

  // A pause stops the water, but guests can still be invited.
  if ticks == 0 { @mood.step(@station, @warning) }
  if not camera_waits { @move_camera(ticks) }
}

// The camera moves once for each 60th of a second, however many `ticks` the station took in it.
pub fn World.move_camera(edit self, ticks: Int) {
  claim identical(self, World { ..old self, camera: @camera })

  @camera.step(@station.pose().spin * F64(ticks), @station.visit.host_bearing())
}

pub fn World.redesign(edit self, design: Design) {
  if design == @station.trial.design { return }
  @station.redesign(design)
  @warning = Warning.new(@station)
  @findings.clear()
}

pub fn World.invite(edit self, guests: Delegation) {
  before = @station.visit.guests
  @station.receive(guests)
  if @station.visit.guests != before { @warning = Warning.new(@station) }
}

// The warning still waits for its dry second, and the outlooks are still for this design.
pub fn World.mop(edit self) {
  claim identical(self, World { ..old self, station: @station })
  claim identical(@station.trial, old @station.trial)
  claim every depth in @station.water.puddles { depth == 0 }

  @station.mop()
}

// Takes up another commission, and goes on watching in the same way.
pub fn World.start_over(edit self, commission: Commission, design: Design) {
  World { station, mood, warning, .. } = World.new(commission, design)
  (@station, @mood, @warning) = (station, mood, warning)
  @findings.clear()
}

// ## What the rehearsals found

// One that comes too late, for a design or a commission that has gone, is thrown away.
pub fn World.record(edit self, finding: Finding) {
  // It moves no water, and gives no seal.
  claim identical(self, World { ..old self, findings: @findings })

  if finding.design != @station.trial.design or finding.commission != @station.commission { return }
  @findings[finding.guests] = finding
}

pub fn World.has_rehearsed(self, guests: Delegation) -> Bool { @findings.has(guests) }

// The outlook to show for these guests. It's hidden while their seal is on the design.
pub fn World.outlook(self, guests: Delegation) -> Outlook? {
  if @station.trial.sealed.has(guests) { return none }
  @findings.get(guests)?.outlook
}

// ## The way of watching changes nothing

// A tick does the same to the station, down to the last drop, whichever camera is watching. That
// goes for the tour and the mood too, so no difference can wait there for a later tick.
pub proof fn viewpoints_change_nothing(world: World, mine: Camera, yours: Camera) {
  claim if step_through(world, mine) is some(my_world)
      and step_through(world, yours) is some(your_world) {
    identical(my_world, World { ..your_world, camera: my_world.camera })
  }
}

// Nor does it matter what is shown as wet, so a warning can't delay a run or move a seal.
pub proof fn warnings_change_nothing(mine: World, yours: World) {
  require identical(mine.station, yours.station) and identical(mine.tour, yours.tour)
  claim if step_through(mine, mine.camera) is some(my_world)
      and step_through(yours, yours.camera) is some(your_world) {
    identical(my_world.station, your_world.station) and identical(my_world.tour, your_world.tour)
  }
}

fn step_through(world: World, camera: Camera) -> World? {
  var watched = World { ..world, camera }
  watched.move_camera(1)
  watched.step()
  watched
}
