// The page. It steps the world 60 times a second, and draws it on each frame.
import gpu
import graphics
import widgets/tooltips
import ./draw/bands
import ./draw/guides
import ./draw/scene
import ./editor
import ./game
import ./ui/fingers
import ./ui/gauges
import ./ui/help
import ./ui/reception { Reception }
import ./ui/stage
import ./ui/workshop

const tick_ms = 1000.0 / 60.0

var has_gpu: Bool? = none
live marks = guides.marks(editor.commission, editor.design, editor.selected)

// A browser may take its GPU away, as after a long sleep, and then have none for a while. The GPU
// holds no state, so the world carries on.
task find_gpu {
  loop {
    @has_gpu = await gpu.start()
    if @has_gpu == true {
      await gpu.lost()
      @has_gpu = none
    }

    await sleep(2s)
  }
}

task play {
  var last_frame = await Window.next_frame(), unspent = tick_ms / 4.0
  loop {
    now = await Window.next_frame()

    // A hidden tab gets no frames, so the gap is limited.
    unspent = min(unspent + now - last_frame, 6.25 * tick_ms)
    last_frame = now
    while unspent >= tick_ms {
      game.tick(stage.is_finger_resting)
      unspent -= tick_ms
    }

    if @has_gpu == true and stage.screen is some(canvas) {
      graphics.resize_to_display(canvas)
      scene.draw(game.world, @marks, bands.patches(game.world, editor.selected), canvas)
    }
  }
}

view Page() {
  <main class="embassy dark" on.keydown={help.press(event)} on.pointerdown={fingers.notice(event)}>
    <stage.Stage>
      if @has_gpu == false { <p class="alert">"This page needs WebGPU."</p> }
    </stage.Stage>
    <Reception/>
    <aside class="panel workshop" aria-label="Workshop">
      <gauges.Viewpoints/>
      <workshop.Workbench/>
      <section>
        <gauges.SpinGauge/>
        <workshop.HubPump/>
        <gauges.WaterGauge/>
        <div class="toolbar actions">
          <workshop.HistoryButtons/><workshop.MopButton/><gauges.PaceButtons/>
        </div>
      </section>
    </aside>
    <tooltips.Tooltips/>
  </main>
}
