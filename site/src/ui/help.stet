// The keyboard's shortcuts, and the dialog that explains the game.
import icons { Icon }
import widgets/dialog
import widgets/shortcuts { Command }
import ../camera { Viewpoint }
import ../design { Kind }
import ../editor
import ../game { Pace }

type Order =
  | look(Viewpoint)
  | add(Kind)
  | pace(Pace)
  | select_next
  | deselect
  | remove
  | undo
  | redo
  | mop
  | help

const commands: List<Command<Order>> = [
  Command { id: :look(:floor), label: "Watch from the floor", keys: "f" },
  Command { id: :look(:outside), label: "Watch from outside", keys: "o" },
  Command { id: :look(:guest), label: "Stand by a guest", keys: "g" },
  Command { id: :add(:nozzle), label: "Add a nozzle", keys: "n" },
  Command { id: :add(:basin), label: "Add a basin", keys: "b" },
  Command { id: :select_next, label: "Select the next piece", keys: "s" },
  Command { id: :deselect, label: "Put it down", keys: "escape" },
  Command { id: :remove, label: "Remove it", keys: "backspace" },
  Command { id: :undo, label: "Undo", keys: "mod+z" },
  Command { id: :redo, label: "Redo", keys: "mod+shift+z" },
  Command { id: :mop, label: "Mop", keys: "m" },
  Command { id: :pace(:paused), label: "Pause", keys: "p" },
  Command { id: :pace(:fast), label: "Fast forward", keys: "q" },
  Command { id: :help, label: "How to play", keys: "?" },
]

var listener = shortcuts.Listener()
var is_open = false

pub fn press(event: KeyEvent) {
  // The shortcuts would leave a list its letters, as they do a text field. But the page has no text
  // field, and a commission is found by its number.
  order = @listener.press(KeyEvent { ..event, in_text_field: false }, commands) else return
  match order {
    :look(viewpoint) => game.look_from(viewpoint)
    :add(kind) => editor.add(kind)
    :pace(pace) => game.toggle_pace(pace)
    :select_next => editor.select_next()
    :deselect => editor.select(none)
    :remove => editor.remove_selected()
    :undo => editor.undo()
    :redo => editor.redo()
    :mop => game.mop()
    :help => @is_open = true
  }
}

pub view Help() {
  <button
    class="ghost icon"
    aria-label="How to play"
    data-tip="How to play"
    on.click={@is_open = true}
  >
    <Icon name={icons.circle_help}/>
  </button>
  if @is_open {
    <dialog.Dialog class="help" aria-label="About the embassy" on.close={@is_open = false}>
      <header class="toolbar">
        <h2>"How to play"</h2>
        <button class="primary" on.click={@is_open = false}>"Close"</button>
      </header>
      <div class="columns">
        <Rules/>
        <shortcuts.Sheet commands={commands}/>
      </div>
    </dialog.Dialog>
  }
}

view Rules() {
  <div class="stack">
    <p>
      "The embassy spins to give each delegation the gravity of home. A drop that leaves a nozzle flies straight, but the floor turns under it, so every spin gives a jet a different curve."
    </p>
    <p>
      "Drag a nozzle or a basin along the floor, and drag a nozzle's handle to aim it. The dotted lines show where its water will go for each delegation, and the stripes under the floor show where they will stand. Scroll or pinch to zoom, or tab to the wheel and use +, -, 0 and the arrows."
    </p>
    <p>
      "A delegation gives its seal after six seconds at its own spin, with dry feet and with water running through its lantern. If a puddle is still spreading, it waits to see how far. A design passes when it has every seal."
    </p>
    <p>
      "The page rehearses your design for each delegation, unseen, and shows the outlook under its name. While a piece is selected, a band in its color runs above the rehearsal's puddles, and a cross marks each wet guest's rug. A rehearsal starts with a dry floor, but a real visit begins with whatever the last one left. So they can differ, and the real one decides."
    </p>
    <p>
      "Puddles spread until they drain or reach a basin. A basin can take three jets, and the hub can take any number. Water that is pumped to the hub speeds the wheel up, and guests put up with 2% either way."
    </p>
    <p>
      "The mop sends every puddle to the rim tank at once, and leaves your design and its seals as they are. The jets go on, so a puddle can form again, and guests wait to see how far it spreads before they give a seal."
    </p>
  </div>
}
