// Whether the water has stopped rising and falling. A puddle can spread for much longer than a run
// lasts, so a dry run says nothing of what comes next until it has.
//
// The jets and the drains do the same things in every cycle. So once each tank, basin and puddle
// holds just what it held a cycle or two ago, all that can follow is those cycles over again.
import ./water { BasinLevel, HubLevel, Water }

pub const cycle_ticks = 180

// A tick's place in its cycle. The jets and the drains are told only this, so they have to repeat.
pub type Beat = Int where 0 <= it < cycle_ticks

pub fn beat_of(tick: Int) -> Beat { tick.floor_mod(cycle_ticks) }

// It's `unknown` until the water has been watched for long enough to tell.
pub type Trend = unknown | shifting | steady

// Where the water stood at one tick.
pub data Mark {
  tick: Int,
  rim_tank: Size,
  hub_tank: HubLevel,
  basins: List<BasinLevel>,
  puddles: List<Size>,
}

fn mark_of(tick: Int, water: Water) -> Mark {
  Mark {
    tick,
    rim_tank: water.rim_tank,
    hub_tank: water.hub_tank,
    basins: water.basins,
    puddles: water.puddles,
  }
}

// It keeps two marks, since a few fountains only repeat every other cycle. `watched` counts the
// ticks for which the trend has been unknown.
pub type Tide {
  pub readonly trend: Trend = :unknown,
  pub readonly marks: List<Mark> = [],
  pub readonly watched: Int = 0,
}
  // Sealed guests allow for a spill while the trend is unknown, so nothing may prolong that.
  claim @trend != :unknown or @watched <= 360

pub fn Tide.new() -> Tide { Tide {} }

// Call this at every tick, and start a new Tide whenever the jets or the spin change.
pub fn Tide.watch(edit self, tick: Int, water: Water) {
  claim if @trend == :steady {
    old @trend == :steady or any mark in old @marks { is_back_at(mark, tick, water) }
  }

  claim if old @trend == :steady { @trend == :steady }
  claim if @trend == :unknown { old @trend == :unknown and @watched == old @watched + 1 }
  claim every mark in @marks {
    (old @marks).has(mark) or (mark.tick == tick and stands_at(mark, water))
  }

  if @trend == :steady { return }
  if @trend == :unknown { @watched += 1 }
  if @watched > 2 * cycle_ticks { @trend = :shifting }
  if @marks.last() is some(last) and tick - last.tick < cycle_ticks { return }

  if @marks.any(mark => mark.is_repeated(tick, water)) {
    @trend = :steady
  } else if @marks.size == 2 {
    _ = @marks.remove(0)
  }

  @marks.push(mark_of(tick, water))
}

// Call this when water is moved by hand. Where it stood before says nothing of what the jets and
// the drains will do with it now, so it has to find its level again.
pub fn Tide.disturb(edit self) {
  claim @marks.is_empty() and @trend != :steady
  claim (@trend == :unknown) == (old @trend == :unknown) and @watched == old @watched

  @marks.clear()
  if @trend == :steady { @trend = :shifting }
}

fn Mark.is_repeated(self, tick: Int, water: Water) -> Bool {
  age = tick - @tick
  (age == cycle_ticks or age == 2 * cycle_ticks) and self == mark_of(@tick, water)
}

pub spec fn stands_at(mark: Mark, water: Water) -> Bool {
  mark.rim_tank == water.rim_tank
    and mark.hub_tank == water.hub_tank
    and mark.basins == water.basins
    and mark.puddles == water.puddles
}

// Whether the water is exactly where it was one or two whole cycles ago.
pub spec fn is_back_at(mark: Mark, tick: Int, water: Water) -> Bool {
  (tick - mark.tick == 180 or tick - mark.tick == 360) and stands_at(mark, water)
}
