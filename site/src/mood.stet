// The things that are only for show, and that change gently where the station changes at once.
import ./station { Station }
import ./trial
import ./visit { Visit }
import ./warning { Warning }

// Each number runs from 0.0 to 1.0. As `changeover` does, `leaving` gives way to `arriving`.
pub data Mood {
  leaving: Visit,
  arriving: Visit,
  changeover: F32 = 1,
  umbrellas: F32 = 0,
  delight: F32 = 0,
  glow: F32 = 1,
}

pub fn Mood.new(visit: Visit) -> Mood { Mood { leaving: visit, arriving: visit } }

pub fn Mood.step(edit self, station: Station, warning: Warning) {
  claim @arriving.guests == station.visit.guests

  if station.visit != @arriving {
    (@leaving, @arriving, @changeover) = (@arriving, station.visit, 0)
  }

  report = station.report()
  @changeover = min(@changeover + 0.012, 1)
  ease(edit @umbrellas, not report.is_settled or warning.does_anyone_look_wet())
  ease(edit @delight, station.trial.progress == trial.run_ticks)
  ease(edit @glow, report.is_lantern_lit)
}

fn ease(edit amount: F32, is_on: Bool) {
  amount += ((if is_on { 1 } else { 0 }) - amount) * 0.09
}
