// The page's state for changing the design: what is selected, and what can be undone.
import extra/undo
import ./design { Design, Kind, Piece }
import ./game
import ./wheel { Way }

pub var selected: Piece? = game.world.station.commission.subject_in(game.world.station.trial.design)
pub var history = undo.History<Design>.new()

// The design from before the drag that is under way, so that a whole drag is one step to undo.
var before_drag: Design? = none

// These change far less often than the world does, so whatever follows them is seldom redone.
pub live design = game.world.station.trial.design
pub live commission = game.world.station.commission

pub fn open(index: Int) {
  game.open(index)
  forget_edits()
  @selected = @commission.subject_in(@design) else @design.pieces().first()
}

// Call this when the design has been replaced by one that wasn't made here.
pub fn forget_edits() {
  @history.clear()
  (@selected, @before_drag) = (none, none)
}

// This ends any drag, since the last piece's sliders may go without saying that they were let go.
pub fn select(piece: Piece?) {
  finish()
  @selected = piece
}

pub fn select_next() {
  pieces = @design.pieces()
  next = (@selected.map(piece => pieces.find(piece) else 0) else -1) + 1
  select(pieces.get(next) else pieces.first())
}

// Makes a change that may be one of many in a drag. Call `finish` after the last.
pub fn adjust(make_change: fn(edit Design)) {
  var changed = copy @design
  make_change(edit changed)
  if @before_drag is none { @before_drag = @design }
  game.redesign(changed)
}

pub fn finish() {
  before = @before_drag.take() else return
  if before != @design { @history.record(before) }
}

fn change(make_change: fn(edit Design)) {
  adjust(make_change)
  finish()
}

pub fn add(kind: Kind) {
  var changed = copy @design
  piece = @commission.add(kind, edit changed) else return
  change((edit it) => it = copy changed)
  @selected = piece
}

// Each press of a key is its own step to undo, even in the middle of a drag.
pub fn nudge(piece: Piece, way: Way) {
  finish()
  change((edit it) => it.nudge(piece, way))
}

pub fn remove_selected() {
  piece = @selected.take() else return
  change((edit it) => it.remove(piece))
}

pub fn reset() {
  sketch = @commission.sketch
  @selected = none
  change((edit it) => it = sketch)
}

pub fn undo() {
  finish()
  var earlier = copy @design
  if @history.undo(edit earlier) { restore(earlier) }
}

pub fn redo() {
  finish()
  var later = copy @design
  if @history.redo(edit later) { restore(later) }
}

fn restore(version: Design) {
  game.redesign(version)
  if @selected is some(piece) and not version.pieces().has(piece) { @selected = none }
}
