// What tells a finger that means to change the design from one that is zooming or scrolling.
import browser
import vectors { vec2 }
import ../wheel { Point }

// A finger that has strayed less than this many pixels hasn't begun to do anything.
const wobble = 8.0

// Whether another finger has landed anywhere on the page, since the first of those that are down.
pub var are_several = false

// The page calls this for every press.
pub fn notice(event: PointerEvent) {
  if not event.touch { return }
  @are_several = browser.event_of(event.handle)?.as<browser.PointerEvent>()?.is_primary == false
}

// How far a finger has gone from where it landed, or none if that's only a wobble.
pub fn stray(landing: PointerEvent, now: PointerEvent) -> Point? {
  travel = vec2(now.client_x - landing.client_x, now.client_y - landing.client_y)
  if travel.length() < wobble { none } else { travel }
}

// ## On a slider

type Stroke = undecided | sliding | scrolling

// A browser offers a slider a new setting as soon as a finger lands on it, before it knows whether
// that finger will scroll. So each offer is held until the finger has gone sideways, or lifted.
pub type SliderTouch {
  landing: PointerEvent,
  travel: Point? = none,
  offer: Int? = none,
  stroke: Stroke = :undecided,
  is_braking: Bool = false,
}

pub fn SliderTouch.new(landing: PointerEvent) -> SliderTouch { SliderTouch { landing } }

// Call this if the finger has landed on a page that was still coasting. It's there to stop it.
pub fn SliderTouch.brake(edit self) { @is_braking = true }

pub fn SliderTouch.follow(edit self, event: PointerEvent) {
  if event.id == @landing.id { @travel = stray(@landing, event) }
}

// Call this when the browser takes the finger over.
pub fn SliderTouch.cancel(edit self) { @stroke = :scrolling }

// Returns whether to set the slider now.
pub fn SliderTouch.accept(edit self, offer: Int, is_pinch: Bool) -> Bool {
  @offer = offer
  if @travel is not none and @could_set() and not is_pinch { @stroke = :sliding }
  @stroke == :sliding
}

// The setting that was held back, if lifting the finger now makes this a tap.
pub fn SliderTouch.tapped(self, is_pinch: Bool) -> Int? {
  if @could_set() and not is_pinch and not @is_braking { @offer } else { none }
}

fn SliderTouch.could_set(self) -> Bool {
  is_swipe = @travel is some(travel) and travel.y.abs() >= travel.x.abs()
  @stroke == :undecided and not is_swipe
}
