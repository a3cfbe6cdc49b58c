// The left panel: the commission, who is coming, and how their visit is going.
import icons { Icon }
import ../commissions
import ../editor
import ../game
import ../station { Station }
import ../tide { Phase }
import ../trial { Verdict }
import ../visit { Visit }
import ./help { Help }
import ./outlook { OutlookLine }

table advice(verdict: Verdict, phase: Phase, is_flood: Bool) -> Str {
  :settling     | _         | _    => "Umbrellas up, until the spin and the water settle."
  :too_light    | _         | _    => "The guests feel too light. Pump more water to the hub."
  :too_heavy    | _         | _    => "The guests feel too heavy. Let some water out of the hub."
  :wet          | _         | _    => "A guest is getting wet!"
  :tank_empty   | _         | true => "The rim tank is empty. Too much water is on the floor."
  :tank_empty   | _         | _    => "The rim tank is empty. Too much water is in the air."
  :lantern_dark | _         | _    => "Everyone is dry, but no water reaches their lantern."
  :going_well   | :shifting | _    => "Dry so far, but the water has yet to find its level."
  :going_well   | _         | _    => "Dry feet, and a lit lantern."
}

fn advice_for(verdict: Verdict, station: Station) -> Str {
  is_flood = station.water.puddles.sum() > station.water.flight.size
  advice(verdict, station.report().phase, is_flood)
}

pub view Reception() {
  <aside class="panel reception" aria-label="Reception">
    <header class="toolbar">
      <h1><small>"Fountain in a"</small>" Spinning Embassy"</h1>
      <Help/>
    </header>
    <CommissionPicker/>
    <section>
      <h2>"Delegations"</h2>
      <ul class="delegations">
        for row, visit in game.world.station.commission.visits key visit.guests {
          <li><Invitation visit={visit}/><OutlookLine guests={visit.guests} row={row}/></li>
        }
      </ul>
      <Status/>
      <label>
        <input
          type="checkbox"
          role="switch"
          checked={game.world.tour.is_on}
          on.change={game.set_touring(checked)}
        />
        "Receive them in turn"
      </label>
    </section>
  </aside>
}

view CommissionPicker() {
  <section>
    <select aria-label="Commission" value={game.chosen} on.change={editor.open(value)}>
      for index, commission in commissions.all key index {
        check_mark = if game.honors.has(commission.title) { " ✓" } else { "" }
        <option value={index}>"{index + 1}. {commission.title}{check_mark}"</option>
      }
    </select>
    <p class="brief">{game.world.station.commission.brief}</p>
  </section>
}

view Invitation(visit: Visit) {
  live is_here = game.world.station.visit.guests == visit.guests
  live is_sealed = game.world.station.trial.sealed.has(visit.guests)
  live percent = if @is_here {
    game.world.station.trial.progress * 100 / trial.run_ticks
  } else {
    0
  }

  <button
    class="plain invitation from-{visit.guests.name}"
    aria-label="Invite {visit.guests.title}"
    aria-describedby="outlook-{visit.guests.name}"
    aria-pressed={@is_here}
    on.click={game.invite(visit.guests)}
  >
    <span class="run" style.width="{@percent}%"></span>
    <span class="seal" class.sealed={@is_sealed}>
      if @is_sealed { <Icon name={icons.check}/> }
    </span>
    <strong>{visit.guests.title}</strong>
    <span class="number">"{(F64(visit.guests.gravity) / 100.0).to_fixed(2)} g"</span>
  </button>
}

view Status() {
  live verdict = game.world.verdict()
  live seals = game.world.station.trial.sealed.size
  live has_passed = game.world.station.has_passed()

  <p class="verdict is-{@verdict.name}" role="status">{advice_for(@verdict, game.world.station)}</p>
  <div class="outcome" class.passed={@has_passed}>
    if @has_passed {
      <strong>"This design has passed."</strong>
      if game.chosen + 1 < commissions.all.size {
        <button class="primary" on.click={editor.open(game.chosen + 1)}>"Next commission"</button>
      }
    } else {
      <span>
        "Seals: {@seals} of {game.world.station.commission.visits.size}. Any change to the design loses them."
      </span>
    }
  </div>
}
