// What tells a finger that means to change the design from one that is zooming or scrolling.
import browser
import vectors { vec2 }
import ../wheel { Point }

// A finger that has strayed less than this many pixels hasn't begun to do anything.
const wobble = 8.0

// Whether another finger has landed anywhere on the page, since the first of those that are down.
pub var are_several = false

// The page calls this for every press.
pub fn notice(event: PointerEvent) {
  if not event.touch { return }
  @are_several = browser.event_of(event.handle)?.as<browser.PointerEvent>()?.is_primary == false
}

// How far a finger has gone from where it landed, or none if that's only a wobble.
pub fn stray(landing: PointerEvent, now: PointerEvent) -> Point? {
  travel = vec2(now.client_x - landing.client_x, now.client_y - landing.client_y)
  if travel.length() < wobble { none } else { travel }
}
