// The canvas, and what a pointer does on it. A press on a piece drags it, and any other pans.
import browser
import vectors { vec2 }
import extra/gestures
import ../editor
import ../game
import ../grip { Grip }
import ../wheel { Point }
import ./fingers

// How near to a piece, in pixels, a press has to be.
const mouse_reach = 16.0
const finger_reach = 24.0

data Hold { grip: Grip, pointer: Int }

pub var screen: HTMLCanvasElement? = none
var pointers = gestures.Pointers.new()
var hold: Hold? = none
var is_over_piece = false

// The press of a finger that is on a piece, and may yet turn out to be a tap, a drag or a pinch.
var resting: PointerEvent? = none

fn size_of(event: PointerEvent) -> Point { vec2(event.width, event.height) }

fn point_under(event: PointerEvent) -> Point {
  game.world.camera.point_under(vec2(event.x, event.y), size_of(event))
}

fn grip_under(event: PointerEvent) -> Grip? {
  pixels = if event.touch { finger_reach } else { mouse_reach }
  reach = pixels * game.world.camera.meters_per_pixel(size_of(event))
  grip.at(point_under(event), reach, editor.design, editor.selected)
}

// The picture waits meanwhile, so that the piece stays under the finger.
fn set_resting(landing: PointerEvent?) {
  @resting = landing
  game.freeze_camera(landing is not none)
}

fn take_hold(landing: PointerEvent) {
  found = grip_under(landing) else return
  @pointers.cancel(landing)
  @hold = Hold { grip: found, pointer: landing.id }
  editor.select(found.piece())
  game.hold_camera()
}

fn press(event: PointerEvent) {
  if event.button != 0 or @hold is not none { return }
  is_on_piece = @pointers.count() == 0 and grip_under(event) is not none
  if is_on_piece and not event.touch { return take_hold(event) }
  @pointers.press(event)
  set_resting(if is_on_piece { event } else { none })
}

fn move(event: PointerEvent) {
  if @resting is some(landing) and landing.id == event.id {
    if fingers.stray(landing, event) is none {
      _ = @pointers.move(event)
      return
    }

    if not fingers.are_several { take_hold(landing) }
    set_resting(none)
  }

  if @hold is some(held) {
    // A key may have removed the piece in the middle of the drag.
    if held.pointer != event.id or editor.selected != held.grip.piece() { return }
    to = point_under(event)
    editor.adjust((edit design) => held.grip.drag(edit design, to))
  } else if @pointers.move(event) is some(motion) {
    game.move_camera(motion, size_of(event))
  } else {
    @is_over_piece = grip_under(event) is not none
  }
}

fn release(event: PointerEvent) {
  if @resting is some(landing) and landing.id == event.id {
    take_hold(landing)
    set_resting(none)
  }

  if @hold?.pointer == event.id {
    @hold = none
    editor.finish()
  } else if @pointers.lift(event) {
    editor.select(none)
  }
}

// A key moves the view by a share of its size, so any square will do for the canvas.
fn press_key(event: KeyEvent) {
  motion = gestures.key(event, 100.0, 100.0) else return
  event.prevent_default()
  game.move_camera(motion, vec2(100.0, 100.0))
}

pub view Stage(children: view()) {
  <div class="stage">
    <canvas
      role="img"
      aria-label="Fountains inside a spinning wheel. Drag a nozzle, its handle or a basin."
      tabindex="0"
      class.can-grab={@is_over_piece}
      on.mount={@screen = element}
      on.keydown={press_key(event)}
      on.pointerdown={press(event)}
      on.pointermove={move(event)}
      on.pointerup={release(event)}
      on.pointercancel={
        @pointers.cancel(event)
        set_resting(none)
        release(event)
      }
      on.wheel={
        event.prevent_default()
        game.move_camera(gestures.wheel(event, always_zooms: true), size_of(event))
      }
    ></canvas>
    children()
  </div>
}
