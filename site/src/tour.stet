// Who visits next. A delegation stays until it has had a whole dry run and a moment to applaud.
import ./station { Station }
import ./trial
import ./visit { Visit }

pub const applause_ticks = 170

// `applause` counts the ticks since these guests finished their run.
pub data Tour { is_on: Bool = true, applause: Int = 0 }

pub fn Tour.step(edit self, edit station: Station) {
  @applause = if station.trial.progress == trial.run_ticks { @applause + 1 } else { 0 }
  if @is_on and @applause > applause_ticks { station.receive(next_visit(station).guests) }
}

// Those who haven't given their seal come first. Once all have, they just take turns.
fn next_visit(station: Station) -> Visit {
  visits = station.commission.visits
  current = visits.find(station.visit) else 0
  waiting = visits[current + 1..] + visits[..current + 1]
  waiting.first_where(visit => not station.trial.sealed.has(visit.guests)) else waiting[0]
}
