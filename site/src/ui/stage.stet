// The canvas, and what the pointers do on it. `Press` lists the states that they go through.
import browser
import vectors { vec2 }
import extra/gestures { Pointers }
import ../editor
import ../game
import ../grip { Grip }
import ../wheel { Point }
import ./fingers

// How near to a piece, in pixels, a press has to be.
const mouse_reach = 16.0
const finger_reach = 24.0

type Press =
  // Nothing is down.
  | idle
  // One finger is on a piece, and has changed nothing yet. If it strays or lifts, it takes hold.
  // If another finger joins it, they pan.
  | resting(landing: PointerEvent, pointers: Pointers)
  // One pointer has hold of a piece or a handle, and any other is ignored. A mouse starts here.
  | dragging(grip: Grip, pointer: Int)
  // The pointers pan or pinch, and can't change the design. A tap puts the selected piece down.
  | panning(Pointers)

pub var screen: HTMLCanvasElement? = none
var state = Press.idle
var is_over_piece = false

// The camera waits meanwhile, so that the piece stays under the finger.
pub live is_finger_resting = @state is :resting(_, _)

fn size_of(event: PointerEvent) -> Point { vec2(event.width, event.height) }

fn point_under(event: PointerEvent) -> Point {
  game.world.camera.point_under(vec2(event.x, event.y), size_of(event))
}

fn grip_under(event: PointerEvent) -> Grip? {
  pixels = if event.touch { finger_reach } else { mouse_reach }
  reach = pixels * game.world.camera.meters_per_pixel(size_of(event))
  grip.at(point_under(event), reach, editor.design, editor.selected)
}

// A key may have removed the piece since a finger landed on it, and then this does nothing.
fn take_hold(landing: PointerEvent) {
  found = grip_under(landing) else return
  @state = :dragging(found, landing.id)
  editor.select(found.piece())
  game.turn_with_wheel()
}

fn stop_resting(takes_hold: Bool = false) {
  :resting(landing, pointers) = copy @state else return
  @state = :panning(pointers)
  if takes_hold { take_hold(landing) }
}

fn begin(event: PointerEvent) {
  is_on_piece = grip_under(event) is not none
  if is_on_piece and not event.touch { return take_hold(event) }

  var pointers = Pointers.new()
  pointers.press(event)
  @state = if is_on_piece { :resting(event, pointers) } else { :panning(pointers) }
}

fn press(event: PointerEvent) {
  if event.button != 0 { return }
  if @state is :idle { return begin(event) }
  stop_resting()
  if edit @state is :panning(pointers) { pointers.press(event) }
}

fn move(event: PointerEvent) {
  if edit @state is :resting(landing, pointers) and landing.id == event.id {
    if fingers.stray(landing, event) is none {
      // A wobble doesn't move the view, but a pinch has to start from where the finger now is.
      _ = pointers.move(event)
      return
    }

    stop_resting(takes_hold: not fingers.are_several)
  }

  if @state is :dragging(held, pointer) {
    // A key may have removed the piece in the middle of the drag.
    if pointer != event.id or editor.selected != held.piece() { return }
    to = point_under(event)
    editor.adjust((edit design) => held.drag(edit design, to))
  } else if edit @state is :panning(pointers) and pointers.move(event) is some(motion) {
    game.move_camera(motion, size_of(event))
  } else {
    @is_over_piece = grip_under(event) is not none
  }
}

fn release(event: PointerEvent) {
  if @state is :resting(landing, _) and landing.id == event.id { stop_resting(takes_hold: true) }

  if @state is :dragging(_, pointer) and pointer == event.id {
    @state = :idle
    editor.finish()
  } else if edit @state is :panning(pointers) {
    is_tap = pointers.lift(event)
    if pointers.count() == 0 { @state = :idle }
    if is_tap { editor.select(none) }
  }
}

// It's like a release, except that it's never a tap.
fn cancel(event: PointerEvent) {
  stop_resting()
  if edit @state is :panning(pointers) { pointers.cancel(event) }
  release(event)
}

// A key moves the view by a share of its size, so any square will do for the canvas.
fn press_key(event: KeyEvent) {
  motion = gestures.key(event, 100.0, 100.0) else return
  event.prevent_default()
  game.move_camera(motion, vec2(100.0, 100.0))
}

pub view Stage(children: view()) {
  <div class="stage">
    <canvas
      role="img"
      aria-label="Fountains inside a spinning wheel. Drag a nozzle, its handle or a basin."
      tabindex="0"
      class.can-grab={@is_over_piece}
      on.mount={@screen = element}
      on.keydown={press_key(event)}
      on.pointerdown={press(event)}
      on.pointermove={move(event)}
      on.pointerup={release(event)}
      on.pointercancel={cancel(event)}
      on.wheel={
        event.prevent_default()
        game.move_camera(gestures.wheel(event, always_zooms: true), size_of(event))
      }
    ></canvas>
    children()
  </div>
}
