// The page's state: which commission is open, and the world that is running it.
import storage
import extra/gestures
import ./camera { Viewpoint }
import ./commissions
import ./delegation { Delegation }
import ./design { Design }
import ./editor
import ./portfolio { Portfolio }
import ./rehearsal { Finding }
import ./wheel { Point }
import ./world { World }

pub table Pace | ticks: Size {
  paused       | 0
  usual        | 1
  fast         | 4
}

live saved = storage.slot(
  "portfolio",
  Portfolio.new(),
  from_text: portfolio.from_text,
  on.outside_change: catch_up(),
)

pub live honors = @saved.value.honors

pub var chosen = @saved.value.open_index()

pub var world =
  World.new(commissions.all[@chosen], @saved.value.design_for(commissions.all[@chosen]))

// The design on the screen is the one that a reload would bring back. Otherwise it could be lost,
// or be saved over newer work.
tested claim @world.station.trial.design == @saved.value.design_for(@world.station.commission)

// From the floor the whole sky goes round, so it starts still for anyone who has asked for that.
pub var pace = if Window.matches_media("(prefers-reduced-motion: reduce)") {
  Pace.paused
} else {
  Pace.usual
}

pub fn open(index: Int) {
  commission = commissions.all.get(index) else return
  @chosen = index
  @world.start_over(commission, @saved.value.design_for(commission))
  @saved.change(it => it.open = commission.title)
}

// Every change is saved at once, even in the middle of a drag, whose end may never be heard.
pub fn redesign(design: Design) {
  if design == @world.station.trial.design { return }
  @world.redesign(design)
  title = @world.station.commission.title
  @saved.change(it => it.designs[title] = copy design)
}

// Takes up whatever another tab has made of this commission.
fn catch_up() {
  design = @saved.value.design_for(@world.station.commission)
  if design == @world.station.trial.design { return }
  @world.redesign(design)
  editor.forget_edits()
}

task record_pass {
  run while @world.station.has_passed()

  station = @world.station
  @saved.change(it => it.honor(station))
}

pub fn record(finding: Finding) { @world.record(finding) }

// The page calls this 60 times a second.
pub fn tick(camera_waits: Bool) { @world.play(@pace.ticks, camera_waits: camera_waits) }

pub fn toggle_pace(pace: Pace) {
  @pace = if @pace == pace { :usual } else { pace }
}

pub fn invite(guests: Delegation) { @world.invite(guests) }

pub fn mop() {
  claim identical(@world.station.trial, old @world.station.trial)
  claim never uses Storage

  @world.mop()
}

pub fn set_touring(is_on: Bool) { @world.tour.is_on = is_on }

pub fn look_from(viewpoint: Viewpoint) {
  claim identical(@world.station, old @world.station)

  @world.camera.look_from(viewpoint)
}

pub fn turn_with_wheel() {
  claim identical(@world.station, old @world.station)

  @world.camera.turn_with_wheel()
}

pub fn move_camera(motion: gestures.Motion, canvas: Point) {
  claim identical(@world.station, old @world.station)

  @world.camera.follow(motion, canvas)
}
