// The page's state: which commission is open, and the world that is running it.
import extra/gestures
import ./camera { Viewpoint }
import ./commissions
import ./design { Design }
import ./visit { Visit }
import ./wheel { Point }
import ./world { World }

pub table Pace | ticks: Int {
  paused       | 0
  usual        | 1
  fast         | 4
}

pub var chosen = 0
pub var world = World.new(commissions.all[0], commissions.all[0].sketch)
pub var pace = Pace.usual

pub fn open(index: Int) {
  commission = commissions.all.get(index) else return
  @chosen = index
  @world.start_over(commission, commission.sketch)
}

// The page calls this 60 times a second. The camera keeps its own pace.
pub fn tick() {
  for _ in 0..@pace.ticks { @world.step() }
  @world.move_camera(@pace.ticks)
}

pub fn toggle_pace(pace: Pace) {
  @pace = if @pace == pace { :usual } else { pace }
}

pub fn redesign(design: Design) { @world.redesign(design) }

pub fn invite(visit: Visit) { @world.invite(visit) }

pub fn set_touring(is_on: Bool) { @world.tour.is_on = is_on }

pub fn look_from(viewpoint: Viewpoint) { @world.camera.look_from(viewpoint) }

pub fn hold_camera() { @world.camera.hold_on() }

pub fn move_camera(motion: gestures.Motion, canvas: Point) { @world.camera.follow(motion, canvas) }
