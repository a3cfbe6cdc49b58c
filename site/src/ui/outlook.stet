// The line under a delegation's name, and the rehearsal that fills it in.
import worker
import ../delegation { Delegation }
import ../editor
import ../game
import ../rehearsal { Outlook, Rehearsal }
import ../wheel

// Stopping a rehearsal ends its worker, so none starts between the moves of a drag.
const lull = 100ms

// There may be fewer workers than delegations, so a slow rehearsal has to give the others a turn.
const ticks_a_turn = 600

// If a worker can't be loaded, the page takes this many ticks at a time itself.
const ticks_between_frames = 4

// To the player, water that never finds its level "never settles".
fn remarks(outlook: Outlook) -> List<Text> {
  if outlook.ending == :sealed { return ["Should seal"] }
  if outlook.ending == :tank_dry { return ["Tank runs dry"] }

  var faults = List<Text>()
  places = outlook.wet_rugs.map(rug => "{wheel.degrees_of_tile(rug)}°")
  if outlook.is_too_light { faults.push("Too light") }
  if outlook.is_too_heavy { faults.push("Too heavy") }
  if not places.is_empty() { faults.push("Wet at {places.join(", ")}") }
  if outlook.is_lantern_dark { faults.push("Lantern dark") }
  if outlook.ending == :never_level { faults.push("Never settles") }
  faults
}

pub view OutlookLine(guests: Delegation, row: Size) {
  live outlook = game.world.outlook(guests)
  live is_rehearsing = not game.world.has_rehearsed(guests)
  live is_sealed = game.world.station.trial.sealed.has(guests)

  task rehearse {
    run while @is_rehearsing
    restart on editor.commission, editor.design

    await sleep(lull)
    var rehearsal = Rehearsal.new(editor.commission, editor.design, row)
    while not rehearsal.has_ended() {
      rehearsal = await worker.run(() => rehearsal.after(ticks_a_turn)) else break
    }

    while not rehearsal.has_ended() {
      rehearsal = rehearsal.after(ticks_between_frames)
      await sleep(4ms)
    }

    game.record(rehearsal.finding() else panic("it has ended"))
  }

  <p class="outlook" id="outlook-{guests.name}" class.promising={@outlook?.ending == :sealed}>
    if @outlook is some(outlook) {
      for remark in remarks(outlook) { <span>{remark}</span>" " }
    } else if not @is_sealed {
      <em>"Rehearsing…"</em>
    }
  </p>
}
