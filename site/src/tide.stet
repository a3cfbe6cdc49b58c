// What the water does after a change. The rules have three words for it.
//
// The jets are *settled* once the spin and the hub are where they should be, and the first water
// that this design threw at that spin has come down. Until then they sweep across the floor, and no
// run can begin. A new design, new guests or a jet that runs dry unsettles them.
//
// The water is *level* once each tank, basin and puddle holds just what it held a cycle or two ago.
// The jets and the drains do the same things in every cycle, so all that can follow is those cycles
// over again. A puddle can spread for much longer than a run lasts, so a seal waits for this.
//
// The *grace* is the time that guests who have given their seal allow for the spill from that
// sweep to drain. It lasts while the jets are unsettled, and then for `grace_ticks` or until the
// water is level. If they're wet after it, they take their seal back.
import ./water { BasinLevel, HubLevel, Water }

pub const cycle_ticks = 180
const grace_ticks = 2 * cycle_ticks

// A tick's place in its cycle. The jets and the drains are told only this, so they have to repeat.
pub type Beat = Int where 0 <= it < cycle_ticks

pub fn beat_of(tick: Int) -> Beat { tick.floor_mod(cycle_ticks) }

// The water is `shifting` if the grace is over and it isn't level.
pub type Phase = grace | shifting | level

// Where the water stood at one tick.
pub data Mark {
  tick: Int,
  rim_tank: Size,
  hub_tank: HubLevel,
  basins: List<BasinLevel>,
  puddles: List<Size>,
}

fn mark_of(tick: Int, water: Water) -> Mark {
  Mark {
    tick,
    rim_tank: water.rim_tank,
    hub_tank: water.hub_tank,
    basins: water.basins,
    puddles: water.puddles,
  }
}

// It keeps two marks, since a few fountains only repeat every other cycle. `grace_spent` counts
// the ticks of grace since the jets settled.
pub type Tide {
  pub readonly phase: Phase = :grace,
  pub readonly marks: List<Mark> = [],
  pub readonly grace_spent: Int = 0,
}
  // Nothing may prolong the grace.
  claim @phase != :grace or @grace_spent <= 360

pub fn Tide.new() -> Tide { Tide {} }

// Call this at every tick while the jets are settled, and start a new Tide whenever they aren't.
pub fn Tide.watch(edit self, tick: Int, water: Water) {
  claim if @phase == :level {
    old @phase == :level or any mark in old @marks { is_back_at(mark, tick, water) }
  }

  claim if old @phase == :level { @phase == :level }
  claim if @phase == :grace {
    old @phase == :grace and @grace_spent == old @grace_spent + 1
  }

  claim every mark in @marks {
    (old @marks).has(mark) or (mark.tick == tick and stands_at(mark, water))
  }

  if @phase == :level { return }
  if @phase == :grace { @grace_spent += 1 }
  if @grace_spent > grace_ticks { @phase = :shifting }
  if @marks.last() is some(last) and tick - last.tick < cycle_ticks { return }

  if @marks.any(mark => mark.is_repeated(tick, water)) {
    @phase = :level
  } else if @marks.size == 2 {
    _ = @marks.remove(0)
  }

  @marks.push(mark_of(tick, water))
}

// Call this when water is moved by hand. Where it stood before says nothing of what the jets and
// the drains will do with it now, so it has to find its level again.
pub fn Tide.disturb(edit self) {
  claim @marks.is_empty() and @phase != :level
  claim (@phase == :grace) == (old @phase == :grace) and @grace_spent == old @grace_spent

  @marks.clear()
  if @phase == :level { @phase = :shifting }
}

fn Mark.is_repeated(self, tick: Int, water: Water) -> Bool {
  age = tick - @tick
  (age == cycle_ticks or age == 2 * cycle_ticks) and self == mark_of(@tick, water)
}

pub spec fn stands_at(mark: Mark, water: Water) -> Bool {
  mark.rim_tank == water.rim_tank
    and mark.hub_tank == water.hub_tank
    and mark.basins == water.basins
    and mark.puddles == water.puddles
}

// Whether the water is exactly where it was one or two whole cycles ago.
pub spec fn is_back_at(mark: Mark, tick: Int, water: Water) -> Bool {
  (tick - mark.tick == 180 or tick - mark.tick == 360) and stands_at(mark, water)
}
