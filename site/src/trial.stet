// How a design earns its seals. Each delegation gives one after an unbroken dry run at its own
// spin, and the design passes once it has them all. A trial is for one design, which can't be
// changed, so an edit means starting a new trial with no seals.
import ./delegation { Delegation }
import ./design { Design }
import ./tide { Phase }

// A run takes six seconds on the page. Its last tick has to wait until the water is level.
pub const run_ticks = 360
pub type Progress = Int where 0 <= it <= run_ticks

// What the station saw in one tick. tide.stet says what settled, level and grace mean.
pub data Report {
  guests: Delegation,
  spin: Size,
  is_settled: Bool = false,
  phase: Phase = :grace,
  are_guests_dry: Bool = true,
  is_lantern_lit: Bool = false,
  has_water: Bool = true,
}

pub type Verdict = settling | too_light | too_heavy | wet | tank_empty | lantern_dark | going_well

pub fn Report.verdict(self) -> Verdict {
  claim (result == :going_well)
    == (@is_settled
      and @guests.is_at_home(@spin)
      and @are_guests_dry
      and @is_lantern_lit
      and @has_water)

  if not @has_water { return :tank_empty }
  if not @is_settled { return :settling }
  if not @guests.is_at_home(@spin) {
    return if @spin < @guests.rate { :too_light } else { :too_heavy }
  }

  if not @are_guests_dry { return :wet }
  if @is_lantern_lit { :going_well } else { :lantern_dark }
}

// `progress` is how many ticks in a row have gone well for `guests`, up to the end of a run.
pub type Trial {
  pub readonly design: Design,
  pub readonly sealed: Set<Delegation> = Set(),
  pub readonly guests: Delegation? = none,
  pub readonly progress: Progress = 0,
}
  claim @progress < run_ticks or (@guests is some(them) and @sealed.has(them))

pub fn Trial.new(design: Design) -> Trial {
  claim result.design == design and result.sealed.is_empty() and result.progress == 0

  Trial { design }
}

pub fn Trial.observe(edit self, report: Report) {
  spec so_far = if old @guests == report.guests { old @progress } else { 0 }
  spec most = if report.phase == :level or so_far == run_ticks { run_ticks } else { run_ticks - 1 }
  spec is_let_down = not report.are_guests_dry and report.phase != :grace

  claim @design == old @design and @guests == report.guests
  claim @progress == (if report.verdict() == :going_well { min(so_far + 1, most) } else { 0 })
  claim every delegation: Delegation {
    @sealed.has(delegation)
      == if delegation == report.guests {
        @progress == run_ticks or ((old @sealed).has(delegation) and not is_let_down)
      } else {
        (old @sealed).has(delegation)
      }
  }

  // Only level water ever earns a seal.
  claim report.phase == :level or every delegation in @sealed { (old @sealed).has(delegation) }

  if @guests != report.guests { (@guests, @progress) = (report.guests, 0) }

  // A run that has ended stays ended after a mop, or the guests would applaud it twice.
  limit = if report.phase == :level or @progress == run_ticks { run_ticks } else { run_ticks - 1 }
  @progress = if report.verdict() == :going_well { min(@progress + 1, limit) } else { 0 }
  if @progress == run_ticks { _ = @sealed.add(report.guests) }

  // A puddle can find more than one level, depending on what the last visit left. So guests who
  // come back may be wet after all, and then they take their seal back.
  if not report.are_guests_dry and report.phase != :grace { _ = @sealed.swap_remove(report.guests) }
}

// ## What a seal stands for

// Whether the `length` reports before `end` all show these guests dry, at their own spin, with the
// display working.
spec fn is_dry_run(reports: [Report], end: Int, length: Int, guests: Delegation) -> Bool {
  length <= end <= reports.size and every k in end - length..end {
    reports[k].guests == guests
      and guests.is_at_home(reports[k].spin)
      and reports[k].are_guests_dry
      and reports[k].is_settled
      and reports[k].is_lantern_lit
      and reports[k].has_water
  }
}

pub spec fn after_observing(trial: Trial, report: Report) -> Trial {
  var after = trial
  after.observe(report)
  after
}

spec fn trial_after(design: Design, reports: [Report]) -> Trial {
  last = reports.last() else return Trial.new(design)
  after_observing(trial_after(design, reports[..reports.size - 1]), last)
}

// Whatever is reported, and in whatever order, a seal means that there was a whole dry run, and
// that the water was level by the end of it.
pub proof fn seals_come_only_from_dry_runs(design: Design, reports: [Report], guests: Delegation) {
  spec trial = trial_after(design, reports)

  claim if trial.guests == guests { is_dry_run(reports, reports.size, trial.progress, guests) }
  claim if trial.sealed.has(guests) {
    any end in 1..=reports.size {
      is_dry_run(reports, end, 360, guests) and reports[end - 1].phase == :level
    }
  }

  if reports.size > 0 {
    seals_come_only_from_dry_runs(design, reports[..reports.size - 1], guests)
  }
}
