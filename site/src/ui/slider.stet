// A slider for one of the design's settings, which a finger can scroll past without setting it.
//
// A browser offers a slider a new setting as soon as a finger lands on it, before it knows whether
// that finger will scroll. So each offer is held until the finger has gone sideways, or lifted.
import browser
import ../editor
import ../wheel { Point }
import ./fingers

type Touch =
  // No finger is down. What a mouse, a pen or a key offers is taken at once.
  | absent
  // It may yet slide, scroll, pinch or tap, so its latest offer is held.
  | undecided(Finger)
  // It has gone sideways, so its offers are taken.
  | sliding
  // The browser has taken it over, so its offers are ignored.
  | scrolling

// `travel` is none while it has only wobbled.
data Finger {
  landing: PointerEvent,
  travel: Point? = none,
  offer: Int? = none,
  is_braking: Bool = false,
}

fn Finger.is_swiping(self) -> Bool { @travel is some(travel) and travel.y.abs() >= travel.x.abs() }

fn Touch.of(landing: PointerEvent) -> Touch {
  if landing.touch { :undecided(Finger { landing }) } else { :absent }
}

// Call this if the finger has landed on a page that was still coasting. It's there to stop it.
fn Touch.brake(edit self) {
  if edit self is :undecided(finger) { finger.is_braking = true }
}

fn Touch.follow(edit self, event: PointerEvent) {
  if edit self is :undecided(finger) and event.id == finger.landing.id {
    finger.travel = fingers.stray(finger.landing, event)
  }
}

fn Touch.cancel(edit self) {
  if self is not :absent { self = :scrolling }
}

// Returns whether to set the slider now.
fn Touch.accept(edit self, offer: Int, is_pinch: Bool) -> Bool {
  if edit self is :undecided(finger) {
    finger.offer = offer
    if finger.travel is not none and not finger.is_swiping() and not is_pinch { self = :sliding }
  }

  self is :absent | :sliding
}

// The setting that was held back, if lifting the finger now makes this a tap.
fn Touch.tapped(self, is_pinch: Bool) -> Int? {
  :undecided(finger) = self else return none
  if finger.is_swiping() or finger.is_braking or is_pinch { none } else { finger.offer }
}

// `on.slide` should call `editor.adjust`. The slider finishes that edit when it's let go.
pub view Slider(label: Str, reading: Str, low: Int, high: Int, at: Int, on.slide: Int, ...input) {
  var touch = Touch.absent
  var has_slid = false

  fn slide(setting: Int) {
    @has_slid = true
    on.slide(setting)
  }

  // If this slider set nothing, the edit that's under way is another finger's.
  fn let_go() {
    if @has_slid { editor.finish() }
    @has_slid = false
  }

  // A finger that scrolls sends no more pointer events, but the browser may still make offers. So
  // only a touch event can end a touch.
  fn end_touch() {
    @touch = :absent
    let_go()
  }

  <label class="slider">
    <span>{label}</span>
    <span class="reading">{reading}</span>
    <input
      type="range"
      aria-label={label}
      aria-valuetext={reading}
      min={low}
      max={high}
      value={at}
      on.input={if @touch.accept(value, fingers.are_several) { slide(value) }}
      on.change={let_go()}
      // A touch on a coasting page can't be canceled. To a passive listener, no touch can.
      on.mount={element.on_touchstart(
        start => if not start.cancelable { @touch.brake() },
        passive: false,
      )}
      on.pointerdown={@touch = Touch.of(event)}
      on.pointermove={@touch.follow(event)}
      on.pointercancel={@touch.cancel()}
      on.pointerup={if @touch.tapped(fingers.are_several) is some(setting) { slide(setting) }}
      on.touchend={end_touch()}
      on.touchcancel={end_touch()}
      ...
    />
  </label>
}
