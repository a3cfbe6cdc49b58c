// The page. It steps the world 60 times a second, and draws it on each frame.
import browser
import gpu
import graphics
import ./camera { Viewpoint }
import ./commissions
import ./draw/scene
import ./world { World }

const tick_ms = 1000.0 / 60.0

var screen: HTMLCanvasElement? = none
var has_gpu: Bool? = none
var world = World.new(commissions.all[0], commissions.all[0].sketch)

// A browser may take its GPU away, as after a long sleep, and then have none for a while. The GPU
// holds no state, so the world carries on.
task find_gpu {
  loop {
    @has_gpu = await gpu.start()
    if @has_gpu == true {
      await gpu.lost()
      @has_gpu = none
    }

    await sleep(2s)
  }
}

task play {
  var last_frame = await Window.next_frame(), unspent = tick_ms / 4.0
  loop {
    now = await Window.next_frame()

    // A hidden tab gets no frames, so the gap is limited.
    unspent = min(unspent + now - last_frame, 6.25 * tick_ms)
    last_frame = now
    while unspent >= tick_ms {
      @world.step()
      unspent -= tick_ms
    }

    if @has_gpu == true and @screen is some(canvas) {
      graphics.resize_to_display(canvas)
      scene.draw(@world, canvas)
    }
  }
}

view Page() {
  <main>
    <canvas
      role="img"
      aria-label="Fountains inside a spinning wheel"
      on.mount={@screen = element}
    ></canvas>
    <div class="segmented viewpoints" role="group" aria-label="Viewpoint">
      for viewpoint in Viewpoint.all {
        <button
          aria-pressed={@world.camera.viewpoint == viewpoint}
          on.click={@world.camera.look_from(viewpoint)}
        >
          {viewpoint.title}
        </button>
      }
    </div>
    if @has_gpu == false { <p>"This page needs WebGPU."</p> }
  </main>
}
