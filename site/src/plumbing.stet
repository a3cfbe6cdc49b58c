// How water that has come down finds its way back to the rim tank, and the pump that feeds the hub.
import ./design { Design }
import ./tide { Beat }
import ./visit { Landing }
import ./water { HubLevel, Place, Water }
import ./wheel { Tile }

// The drops that the pump usually moves in a tick. A jet throws one, so this keeps up with as many
// jets as a design can have, should they all land in the hub.
const usual_pace = design.max_nozzles

// Drops that land in the hub come in bunches, which the pump needs a tick or two to clear. That
// doesn't count as a change of spin.
pub const hub_slack = 60

// A basin is topped up to this level, so that it never looks empty.
pub const resting_level = 30

// A basin drains one drop a tick for each this many that it holds. So it can keep up with three
// jets, and a fourth makes it overflow.
const drops_per_outflow = 40

// Each tile's drain takes a drop once in this many ticks.
const ticks_per_seep = 20

// Moves the hub tank toward `goal`. Keeping up with the jets wouldn't lower a hub that's too full,
// so the pump speeds up to let out one drop more than have just `landed` there, though no more than
// brings it within its slack.
pub fn pump(edit water: Water, goal: HubLevel, jets: Size, landed: Size) {
  claim min(old water.hub_tank, goal) <= water.hub_tank <= max(old water.hub_tank, goal)
  claim if old water.rim_tank > 0 and old water.hub_tank != goal {
    water.hub_tank != old water.hub_tank
  }

  // A bunch may only wait in the slack if the usual pace outdoes the jets, and so will clear it.
  slack = if usual_pace > jets { hub_slack } else { 0 }
  excess = water.hub_tank - goal
  pace = max(usual_pace, min(landed + 1, excess - slack))
  if excess < 0 {
    water.pour(:rim_tank, :hub_tank, min(-excess, pace))
  } else {
    water.pour(:hub_tank, :rim_tank, min(excess, pace))
  }
}

// Where water that reaches this tile goes: into a basin if there's one with room, or else onto the
// floor.
fn place_at(tile: Tile, water: Water, design: Design) -> Place {
  claim water.room_in(result) > 0

  slot = design.basin_over(tile) else return :puddle(tile)
  if water.room_in(:basin(slot)) > 0 { :basin(slot) } else { :puddle(tile) }
}

// Water that hits a guest drips onto their rug, and what a full hub can't take is piped to the rim.
pub fn place_for(landing: Landing, water: Water, design: Design) -> Place {
  claim water.room_in(result) > 0
  claim if landing is :floor(tile) and design.basin_over(tile) is none { result == :puddle(tile) }
  claim if landing is :guest(rug) and design.basin_over(rug) is none { result == :puddle(rug) }
  claim if landing == :hub {
    result == (if water.hub_tank < 2400 { :hub_tank } else { :rim_tank })
  }

  match landing {
    :hub => if water.room_in(:hub_tank) > 0 { :hub_tank } else { :rim_tank }
    :floor(tile) | :guest(tile) => place_at(tile, water, design)
  }
}

pub fn drain_basins(edit water: Water, design: Design) {
  claim identical(water.flight, old water.flight) and water.hub_tank == old water.hub_tank

  for slot in 0..water.basins.size {
    level = water.basins[slot]
    if slot >= design.basins.size {
      water.pour(:basin(slot), :rim_tank, level)
    } else if level < resting_level {
      water.pour(:rim_tank, :basin(slot), 1)
    } else {
      water.pour(:basin(slot), :rim_tank, level / drops_per_outflow)
    }
  }
}

// Puddles even out, run into any basin that they reach, and slowly seep away.
pub fn drain_floor(edit water: Water, design: Design, beat: Beat) {
  claim identical(water.flight, old water.flight) and water.hub_tank == old water.hub_tank

  for step in 0..wheel.tile_count {
    // Sweeping each way in turn keeps puddles from creeping in one direction.
    tile = wheel.wrap(if beat % 2 == 0 { step } else { -step })
    if water.puddles[tile] == 0 { continue }
    water.pour(:puddle(tile), place_at(tile, water, design), water.puddles[tile])
    spread(edit water, design, tile, wheel.wrap(tile + 1))
    spread(edit water, design, tile, wheel.wrap(tile - 1))
    if (beat + tile * 7) % ticks_per_seep == 0 { water.pour(:puddle(tile), :rim_tank, 1) }
  }
}

fn spread(edit water: Water, design: Design, from: Tile, to: Tile) {
  excess = max(water.puddles[from] - water.puddles[to], 0)
  water.pour(:puddle(from), place_at(to, water, design), excess / 2)
}
