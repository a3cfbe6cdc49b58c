// The embassy itself, one tick at a time. It knows nothing of how it is being looked at.
// tide.stet says what settled, level and grace mean.
import math { tau }
import shading { random }
import ./commission { Commission }
import ./delegation { Delegation }
import ./design { Design, Nozzle }
import ./drop { Drop, Pose, Throw }
import ./plumbing { hub_slack }
import ./spin { Momentum }
import ./tide { Beat, Tide }
import ./trial { Report, Trial, Verdict }
import ./visit { Landing, Visit }
import ./water { HubLevel, Water }
import ./wheel { Point, Tile }

// A nozzle's flutter repeats after this many ticks. A run is longer, so it sees every drop that
// the nozzle will ever throw.
const flutter_ticks = 90

// A run also sees all that the water will ever do, once it repeats every cycle or two.
claim tide.cycle_ticks % flutter_ticks == 0 and 2 * tide.cycle_ticks <= trial.run_ticks

// A lantern stays lit, and a splashed guest stays wet, for this many ticks.
pub const linger_ticks = 40

// `at` is as seen from the floor.
pub data Splash { at: Point, landing: Landing, tick: Int }

// `unsettled_at` is the last tick at which something unsettled the jets. `splashes` has those of
// the last `linger_ticks`.
pub type Station {
  pub readonly commission: Commission,
  pub readonly trial: Trial,
  pub readonly water: Water,
  pub readonly visit: Visit,
  pub readonly momentum: Momentum,
  pub readonly tick: Int = 0,
  pub readonly angle: F64 = 0.0,
  pub readonly splashes: List<Splash> = [],
  unsettled_at: Int = 0,
  lit_until: Int = 0,
  tide: Tide = Tide.new(),
}
  // The rugs and the lantern are always those that the commission gives for the guests who are
  // here, so a seal can't be earned with any others.
  claim any planned in @commission.visits { identical(planned, @visit) }
  claim every method { identical(@commission, old @commission) }
  // No light from before a change lasts into a run.
  claim @tick >= 0 and @lit_until <= @tick + 40
  // Seals come only from telling the trial what is really there.
  claim every pub method {
    identical(@trial, old @trial)
      or (@trial.sealed.is_empty() and @trial.progress == 0)
      or identical(@trial, trial.after_observing(old @trial, @report()))
  }
  // Water that's moved between ticks has to find its level again, so no seal rests on mopping.
  claim every pub method {
    @tick != old @tick
      or identical(@water, old @water)
      or (@tide.marks.is_empty() and @tide.phase != :level)
  }
  // All the water that has been thrown since the last change is this design's, at these guests'
  // spin. So whatever changes either one has to move `unsettled_at`.
  claim every drop in @water.flight {
    drop.launched_at <= @tick
      and (drop.launched_at <= @unsettled_at
        or is_thrown_by(drop, @trial.design, @commission.momentum_for(@visit)))
  }

// Whether one of the design's nozzles threw this drop, while the wheel had this momentum and the
// hub was about as full as the design asks.
spec fn is_thrown_by(drop: Drop, design: Design, momentum: Momentum) -> Bool {
  any angle: F64 {
    any in_hub: HubLevel { is_thrown_at(drop, design, momentum, angle, in_hub) }
  }
}

spec fn is_thrown_at(
  drop: Drop,
  design: Design,
  momentum: Momentum,
  angle: F64,
  in_hub: HubLevel,
) -> Bool {
  nozzle = design.nozzles.get(drop.nozzle) else return false
  pose = Pose {
    tick: drop.launched_at,
    angle,
    spin: spin.in_radians(spin.rate_of(momentum, in_hub)),
  }

  (in_hub - design.hub_level()).abs() <= 60 and identical(drop, Drop {
    ..Drop.thrown(fluttered(nozzle, tide.beat_of(pose.tick)), pose),
    nozzle: drop.nozzle,
  })
}

// It's already spinning for its `first` guests, who are named by their place in the commission.
pub fn Station.new(commission: Commission, design: Design, first: Size = 0) -> Station {
  claim result.trial.design == design and result.trial.sealed.is_empty()
  claim identical(result.commission, commission)

  visit = commission.visits[first]
  Station {
    commission,
    trial: Trial.new(design),
    water: Water.new(design.hub_level()),
    visit,
    momentum: commission.momentum_for(visit),
  }
}

// ## What the player can do

// Any change to the design loses all of its seals.
pub fn Station.redesign(edit self, design: Design) {
  claim @trial.design == design
  claim if design != old @trial.design {
    @trial.sealed.is_empty() and @trial.progress == 0 and @unsettled_at == @tick
  } else {
    identical(self, old self)
  }

  if design == @trial.design { return }
  (@trial, @unsettled_at) = (Trial.new(design), @tick)
}

// Guests who aren't in the commission are turned away.
pub fn Station.receive(edit self, guests: Delegation) {
  spec is_expected = any planned in old @commission.visits { planned.guests == guests }

  claim if is_expected { @visit.guests == guests } else { identical(self, old self) }
  claim if @visit.guests == old @visit.guests {
    identical(self, old self)
  } else {
    @unsettled_at == @tick
      and @trial.progress == 0
      and identical(@trial, trial.after_observing(old @trial, @report()))
  }

  claim @trial.design == old @trial.design
  claim every delegation: Delegation {
    @trial.sealed.has(delegation) == (old @trial.sealed).has(delegation)
  }

  if guests == @visit.guests { return }
  visit = @commission.visits.first_where(planned => planned.guests == guests) else return
  (@visit, @unsettled_at, @lit_until) = (visit, @tick, 0)

  // This ends the last guests' run at once, even if the world is paused.
  @trial.observe(@report())
}

// The jets and the spin are as they were, so this starts no new grace.
pub fn Station.mop(edit self) {
  claim every depth in @water.puddles { depth == 0 }
  claim @water.rim_tank == old @water.rim_tank + (old @water.puddles).sum()
  claim @water.hub_tank == old @water.hub_tank and identical(@water.basins, old @water.basins)
  claim identical(@water.flight, old @water.flight)

  // The design, the seals and the run are all in the trial, which stays as it was.
  claim identical(self, Station { ..old self, water: @water, tide: @tide })
  claim (@tide.phase == :grace) == (old @tide.phase == :grace)
  claim @tide.grace_spent == old @tide.grace_spent
  claim if @has_wet_seal() { old @has_wet_seal() }
  claim if (old @water.puddles).sum() == 0 { identical(self, old self) }

  if @water.puddles.sum() == 0 { return }
  @water.mop()
  @tide.disturb()
}

// ## What can be seen

pub fn Station.rate(self) -> Size { spin.rate_of(@momentum, @water.hub_tank) }

pub fn Station.pose(self) -> Pose {
  // The wheel turns at the spin that the gauge shows, which follows the water that's in the hub.
  claim identical(result.spin, spin.in_radians(spin.rate_of(@momentum, @water.hub_tank)))
  claim result.tick == @tick and identical(result.angle, @angle)

  Pose { tick: @tick, angle: @angle, spin: spin.in_radians(@rate()) }
}

pub fn Station.is_lantern_lit(self) -> Bool { @tick < @lit_until }

pub fn Station.is_wet(self, rug: Tile) -> Bool {
  visit.has_wet_feet(rug, @water, @trial.design)
    or @splashes.any(splash => splash.landing == :guest(rug))
}

// A jet's first water is a whole flutter of drops, since those go everywhere that it will.
fn Station.is_settled(self) -> Bool {
  first_flutter_end = @unsettled_at + flutter_ticks
  @tick > first_flutter_end and @water.flight.all(drop => drop.launched_at > first_flutter_end)
}

pub fn Station.report(self) -> Report {
  claim result.guests == @visit.guests and result.spin == @rate()
  claim result.is_lantern_lit == (@tick < @lit_until)
  claim result.are_guests_dry == every rug in @visit.rugs { not @is_wet(rug) }
  claim result.has_water == (@water.rim_tank > 0)
  claim result.is_settled
    == (@tick > @unsettled_at + 90
      and every drop in @water.flight { drop.launched_at > @unsettled_at + 90 })
  claim result.phase == (if result.is_settled { @tide.phase } else { :grace })

  is_settled = @is_settled()
  Report {
    guests: @visit.guests,
    spin: @rate(),
    is_settled,
    phase: if is_settled { @tide.phase } else { :grace },
    are_guests_dry: not @visit.rugs.any(rug => @is_wet(rug)),
    is_lantern_lit: @is_lantern_lit(),
    has_water: @water.rim_tank > 0,
  }
}

// Guests who have given their seal aren't called wet during the grace.
pub fn Station.verdict(self) -> Verdict {
  claim result == @report().verdict()
    or (result == :settling and @trial.sealed.has(@visit.guests) and @report().phase == :grace)

  report = @report()
  is_excused = @trial.sealed.has(@visit.guests) and report.phase == :grace
  if report.verdict() == :wet and is_excused { :settling } else { report.verdict() }
}

// Whether these guests have kept their seal while they're wet, though the grace is over.
pub spec fn Station.has_wet_seal(self) -> Bool {
  @trial.sealed.has(@visit.guests)
    and @tide.phase != :grace
    and @tick > @unsettled_at + 90
    and (every drop in @water.flight { drop.launched_at > @unsettled_at + 90 })
    and any rug in @visit.rugs { @is_wet(rug) }
}

pub fn Station.has_passed(self) -> Bool {
  claim result == every visit in @commission.visits { @trial.sealed.has(visit.guests) }

  @commission.visits.all(visit => @trial.sealed.has(visit.guests))
}

// ## Time passing

pub fn Station.step(edit self) {
  spec turned = (old @pose()).after(1)
  spec hub_level = (old @trial.design).hub_level()

  claim @tick == old @tick + 1 and identical(@angle, turned.angle.floor_mod(tau))

  // Whatever lands in it, the hub comes nearer to its setting until it's within 60 drops, and then
  // stays there. It can only fall short for want of water.
  claim @water.rim_tank == 0
    or (@water.hub_tank - hub_level).abs() <= 60
    or (@water.hub_tank - hub_level).abs() < (old @water.hub_tank - hub_level).abs()

  // The lantern is lit only by a drop that passes through it, and no hit goes unrecorded.
  claim @lit_until == if @is_lit_by(old @water.flight) { @tick + 40 } else { old @lit_until }
  claim @has_recorded(old @water.flight) and @remembers(old @splashes)

  // The trial is told what is really there, and nothing else changes it.
  claim identical(@trial, trial.after_observing(old @trial, @report()))

  // No run makes progress at another spin than the guests', or while one of them stands in water
  // or has just been splashed.
  claim if @trial.progress > 0 {
    @visit.guests.is_at_home(spin.rate_of(@momentum, @water.hub_tank))
  }

  claim @trial.progress == 0 or every rug in @visit.rugs {
    not visit.has_wet_feet(rug, @water, @trial.design)
      and @water.puddles[rug] == 0
      and every splash in @splashes { splash.landing != :guest(rug) }
  }

  // Nor does it while the tank is empty, or any water is in the air that another design threw, or
  // that was thrown at another spin.
  claim @trial.progress == 0
    or (@water.rim_tank > 0 and every drop in @water.flight {
      is_thrown_by(drop, @trial.design, @commission.momentum_for(@visit))
    })

  // Guests who are getting wet have no seal on this design.
  claim @verdict() != :wet or not @trial.sealed.has(@visit.guests)
  claim not @has_wet_seal()

  // The water only counts as level once it's back at a mark. Each mark shows where it really
  // stood, and none outlasts a change.
  claim if @tide.phase == :level and old @tide.phase != :level {
    any mark in old @tide.marks { tide.is_back_at(mark, @tick, @water) }
  }

  claim every mark in @tide.marks {
    (old @tide.marks).has(mark) or (mark.tick == @tick and tide.stands_at(mark, @water))
  }

  claim @is_settled() or (@tide.marks.is_empty() and @tide.phase == :grace)

  @turn()
  plumbing.drain_basins(edit @water, @trial.design)
  plumbing.drain_floor(edit @water, @trial.design, tide.beat_of(@tick))

  // The pump has to outdo what lands in the hub, so it's told how much that was.
  in_hub = @water.hub_tank
  @bring_drops_down()
  landed = @water.hub_tank - in_hub
  plumbing.pump(edit @water, @trial.design.hub_level(), @trial.design.nozzles.size, landed)

  @adjust_spin()
  @run_nozzles()
  if @is_settled() { @tide.watch(@tick, @water) } else { @tide = Tide.new() }
  @trial.observe(@report())
}

fn Station.turn(edit self) {
  next = @pose().after(1)
  (@tick, @angle) = (next.tick, next.angle.floor_mod(tau))
}

// The jets can't settle until both the thrusters and the pump have done their work.
fn Station.adjust_spin(edit self) {
  (momentum, hub_level) = (@commission.momentum_for(@visit), @trial.design.hub_level())
  @momentum = spin.after_thrust(@momentum, momentum)
  if @momentum != momentum or (@water.hub_tank - hub_level).abs() > hub_slack {
    @unsettled_at = @tick
  }
}

fn Station.bring_drops_down(edit self) {
  spec before = old @water.flight

  claim @lit_until == if @is_lit_by(before) { @tick + 40 } else { old @lit_until }
  claim @has_recorded(before) and @remembers(old @splashes)
  claim @water.hub_tank >= old @water.hub_tank

  now = @tick
  @splashes.retain(splash => now - splash.tick < linger_ticks)

  (to_floor, lantern) = (wheel.turning(-@angle), @visit.lantern.center())
  for index in reverse 0..@water.flight.size {
    invariant every k in 0..index { identical(@water.flight[k], before[k]) }
    invariant @lit_until == if @is_lit_by(before[index..]) { @tick + 40 } else { old @lit_until }
    invariant @has_recorded(before[index..]) and @remembers(old @splashes)
    invariant @water.hub_tank >= old @water.hub_tank

    at = @water.flight[index].seen_from_outside(now).rotate(to_floor)
    if (at - lantern).length() <= visit.lantern_radius { @lit_until = now + linger_ticks }
    landing = @visit.landing_at(at) else continue
    @water.land(index, plumbing.place_for(landing, @water, @trial.design))
    @splashes.push(Splash { at, landing, tick: now })
  }
}

fn Station.run_nozzles(edit self) {
  proved require @unsettled_at == @tick
    or (@momentum == @commission.momentum_for(@visit)
      and (@water.hub_tank - @trial.design.hub_level()).abs() <= hub_slack)
  claim @water.hub_tank == old @water.hub_tank and @water.rim_tank <= old @water.rim_tank

  pose = @pose()
  for index, nozzle in @trial.design.nozzles {
    drop = Drop.thrown(fluttered(nozzle, tide.beat_of(@tick)), pose)
    if not @water.launch(Drop { ..drop, nozzle: index }) {
      // The gap in this jet has to come down before the water can be judged.
      @unsettled_at = @tick
      return
    }
  }
}

// No two drops in a row leave quite alike, so a jet fans out a little as it goes.
fn fluttered(nozzle: Nozzle, beat: Beat) -> Throw {
  (throw, seed) = (nozzle.throw(), 2 * (beat % flutter_ticks))
  Throw {
    ..throw,
    lean: throw.lean + F64(random(seed) - 0.5) * 0.016,
    speed: throw.speed * (1.0 + F64(random(seed + 1) - 0.5) * 0.016),
  }
}

// So once the first 90 ticks' drops have come down, a jet has been everywhere that it will go.
pub proof fn flutter_repeats(nozzle: Nozzle, early: Beat, late: Beat) {
  require late == early + 90
  claim identical(fluttered(nozzle, early), fluttered(nozzle, late))
}

// ## What the claims mean by a hit

// Where a drop is now, as seen from the floor.
spec fn Station.place_of(self, drop: Drop) -> Point {
  wheel.turned(drop.seen_from_outside(@tick), -@angle)
}

// Whether one of these drops is within 60 cm of the lantern's middle.
spec fn Station.is_lit_by(self, drops: [Drop]) -> Bool {
  any drop in drops { (@place_of(drop) - @visit.lantern.center()).length() <= 0.6 }
}

// Whether there's a splash on whatever these drops have hit.
spec fn Station.has_recorded(self, drops: [Drop]) -> Bool {
  every drop in drops {
    if @visit.landing_at(@place_of(drop)) is some(landing) {
      any splash in @splashes { splash.landing == landing }
    }
  }
}

// Whether these splashes are still on record, apart from those that are 40 ticks old.
spec fn Station.remembers(self, splashes: [Splash]) -> Bool {
  every splash in splashes {
    @tick - splash.tick >= 40 or any kept in @splashes { identical(kept, splash) }
  }
}
