// The controls for the design. Everything that can be dragged on the wheel has a slider here too.
import icons { Icon }
import ../design { Kind, Lean, Nozzle, Percent, Piece, Speed }
import ../editor
import ../game
import ../wheel { Tile, Way }
import ./slider { Slider }

pub view Workbench() {
  <section>
    <div class="toolbar">
      for kind in Kind.all { <AddButton kind={kind}/> }
    </div>
    if editor.selected is some(piece) {
      <Inspector piece={piece}/>
    } else {
      <p class="hint">
        "Pick up a nozzle or a basin to move it, and to see where the water will land for each delegation."
      </p>
    }
  </section>
}

view AddButton(kind: Kind) {
  live spare = editor.commission.spare(kind, editor.design)

  <button
    class="add"
    aria-label="Add a {kind.name}"
    disabled={@spare <= 0}
    on.click={editor.add(kind)}
  >
    <Icon name={icons.plus}/>
    {kind.title}
    <small class="spare">"{@spare}"</small>
  </button>
}

view Inspector(piece: Piece) {
  tile = editor.design.tiles_of(piece.kind).get(piece.index) else return

  <div class="toolbar">
    <h2>"{piece.kind.title} {piece.index + 1}"</h2>
    <button class="ghost small" on.click={editor.remove_selected()}>"Remove"</button>
  </div>
  <PlaceSlider piece={piece} tile={tile}/>
  if piece.kind == :nozzle and editor.design.nozzles.get(piece.index) is some(nozzle) {
    <AimSliders index={piece.index} nozzle={nozzle}/>
  }
}

// Spinward is to the left at the bottom of the wheel, so this runs backward, and moves its piece
// the way that it goes. It counts tiles, with the bottom in its middle and the top at both ends.
view PlaceSlider(piece: Piece, tile: Tile) {
  <Slider
    label="Place"
    reading="{wheel.degrees_of_tile(tile)}°"
    low={-60}
    high={60}
    at={if tile > 60 { 120 - tile } else { -tile }}
    on.slide={editor.adjust((edit it) => it.move(piece, wheel.wrap(-value)))}
    on.keydown={press_arrow(event, piece)}
  />
}

table way_of(key: Str) -> Way? {
  "ArrowLeft" or "ArrowDown" => :with_spin
  "ArrowRight" or "ArrowUp"  => :against_spin
  else                       => none
}

// The browser would stop at the slider's end, and only ever offer the very next tile.
fn press_arrow(event: KeyEvent, piece: Piece) {
  way = way_of(event.key) else return
  event.prevent_default()
  editor.nudge(piece, way)
}

fn describe_lean(lean: Lean) -> Text {
  if lean == 0 { return "straight up" }
  "{lean.abs()}° {if lean > 0 { "with" } else { "against" }} the spin"
}

// Lean runs backward as Place does, so that a nozzle at the bottom tips the way that it goes.
view AimSliders(index: Size, nozzle: Nozzle) {
  <Slider
    label="Lean"
    reading={describe_lean(nozzle.lean)}
    low={-design.max_lean}
    high={design.max_lean}
    at={-nozzle.lean}
    on.slide={editor.adjust((edit it) => it.nozzles[index].lean = Lean(-value))}
  />
  <Slider
    label="Speed"
    reading="{(F64(nozzle.speed) / 10.0).to_fixed(1)} m/s"
    low={design.min_speed}
    high={design.max_speed}
    at={nozzle.speed}
    on.slide={editor.adjust((edit it) => it.nozzles[index].speed = Speed(value))}
  />
}

pub view HubPump() {
  <Slider
    label="Pump to the hub"
    reading="{editor.design.hub_percent}% full"
    low={0}
    high={100}
    at={editor.design.hub_percent}
    on.slide={editor.adjust((edit it) => it.hub_percent = Percent(value))}
  />
}

pub view HistoryButtons() {
  <button
    class="ghost icon"
    aria-label="Undo"
    data-tip="Undo"
    disabled={not editor.history.can_undo()}
    on.click={editor.undo()}
  >
    <Icon name={icons.undo_2}/>
  </button>
  <button
    class="ghost icon"
    aria-label="Redo"
    data-tip="Redo"
    disabled={not editor.history.can_redo()}
    on.click={editor.redo()}
  >
    <Icon name={icons.redo_2}/>
  </button>
  <button
    class="ghost icon"
    aria-label="Start again"
    data-tip="Start again"
    on.click={editor.reset()}
  >
    <Icon name={icons.eraser}/>
  </button>
}

pub view MopButton() {
  <button class="ghost icon" aria-label="Mop" data-tip="Mop" on.click={game.mop()}>
    <Icon name={icons.mop}/>
  </button>
}
