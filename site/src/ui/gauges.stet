// The viewpoint, the pace, and the readings of the spin and the water.
import icons { Icon }
import math { tau }
import ../camera { Viewpoint }
import ../game
import ../spin
import ../water { Water }

pub view Viewpoints() {
  <section>
    <div class="toolbar">
      <div class="segmented" role="group" aria-label="Viewpoint">
        for viewpoint in Viewpoint.all {
          <button
            aria-pressed={game.world.camera.viewpoint == viewpoint}
            on.click={game.look_from(viewpoint)}
          >
            {viewpoint.title}
          </button>
        }
      </div>
    </div>
    <p class="hint">{game.world.camera.viewpoint.hint}</p>
  </section>
}

pub view PaceButtons() {
  <button
    class="ghost icon"
    aria-label="Pause"
    data-tip="Pause"
    aria-pressed={game.pace == :paused}
    on.click={game.toggle_pace(:paused)}
  >
    <Icon name={icons.pause}/>
  </button>
  <button
    class="ghost icon"
    aria-label="Fast forward"
    data-tip="Fast forward"
    aria-pressed={game.pace == :fast}
    on.click={game.toggle_pace(:fast)}
  >
    <Icon name={icons.fast_forward}/>
  </button>
}

pub view SpinGauge() {
  live rate = game.world.station.rate()

  <p class="spin">
    <strong id="gravity">"{spin.gravity_at(@rate).to_fixed(2)} g"</strong>
    <span id="turns">"{(spin.in_radians(@rate) * 60.0 / tau).to_fixed(2)} turns a minute"</span>
  </p>
}

table Store | title: Str {
  rim       | "Rim tank"
  hub       | "Hub tank"
  basins    | "Basins"
  flight    | "In flight"
  puddles   | "Puddles"
}

fn drops_in(store: Store, water: Water) -> Int {
  match store {
    :rim => water.rim_tank
    :hub => water.hub_tank
    :basins => water.basins.sum()
    :flight => water.flight.size
    :puddles => water.puddles.sum()
  }
}

// The total is added up from the rows, so it would show if a drop went missing.
pub view WaterGauge() {
  live counts = Store.all.map(store => drops_in(store, game.world.station.water))

  <div class="water-bar" aria-hidden="true">
    for store in Store.all {
      <span class="in-{store.name}" style.flex-grow={@counts[Int(store)]}></span>
    }
  </div>
  <dl class="ledger">
    for store in Store.all {
      <div class="in-{store.name}">
        <dt>{store.title}</dt><dd>{@counts[Int(store)].with_commas()}</dd>
      </div>
    }
    <div class="total"><dt>"All drops"</dt><dd>{@counts.sum().with_commas()}</dd></div>
  </dl>
}
