// How fast the wheel turns. The thrusters set its angular momentum, and the water in the hub
// decides how much spin that momentum gives, as a skater's arms do.
import ./water { HubLevel }
import ./wheel

// A rate of spin is in millionths of a radian a second.
pub const one_radian_a_second = 1_000_000
pub type Rate = Int where 300_000 <= it <= 1_400_000

// Inertia is counted in drops at the rim. Water in the hub adds none, and the rest is all counted
// as if it were at the rim.
const dry_inertia = 24_000

// The thrusters are tuned for a hub tank that is half full.
pub const usual_hub_level = water.hub_capacity / 2
const usual_inertia = dry_inertia + water.total_drops - usual_hub_level

const thrust_per_tick = 3_500 * usual_inertia

pub type Momentum = Int where 300_000 * usual_inertia <= it <= 1_400_000 * usual_inertia

pub fn momentum_for(rate: Rate) -> Momentum {
  claim rate_of(result, usual_hub_level) == rate

  rate * usual_inertia
}

pub fn rate_of(momentum: Momentum, in_hub: HubLevel) -> Size {
  momentum / (dry_inertia + water.total_drops - in_hub)
}

// The momentum after the thrusters have pushed toward `goal` for one tick.
pub fn after_thrust(momentum: Momentum, goal: Momentum) -> Momentum {
  claim min(momentum, goal) <= result <= max(momentum, goal)
  claim (result - momentum).abs() == min((goal - momentum).abs(), thrust_per_tick)

  momentum + (goal - momentum).clamp(-thrust_per_tick, thrust_per_tick)
}

pub fn in_radians(rate: Int) -> F64 { F64(rate) / F64(one_radian_a_second) }

// The weight that is felt on the floor, where 1.0 is Earth's.
pub fn gravity_at(rate: Int) -> F64 { in_radians(rate).powi(2) * wheel.floor_radius / 9.81 }

// Every drop that is pumped to the hub speeds the wheel up, and a whole tankful by under a tenth.
pub proof fn pumping_inward_speeds_it_up_a_little(
  momentum: Momentum,
  less: HubLevel,
  more: HubLevel,
) {
  require less < more
  claim rate_of(momentum, more) > rate_of(momentum, less)
  claim rate_of(momentum, more) * 10 < rate_of(momentum, less) * 11
}
