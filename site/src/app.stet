// The page: it steps the world, and draws it on each frame.
import browser
import gpu
import graphics
import router
import ./picture
import ./flock { BirdCount, full_size }
import ./world { World, step_seconds }

var screen: HTMLCanvasElement? = none
var has_gpu: Bool? = none

// A slow device can ask for fewer birds, by an address such as /?birds=20000.
fn flock_size() -> BirdCount {
  BirdCount.of(router.query("birds")?.to_int() else 0) else full_size
}

// A browser may take its GPU away, as after a long sleep, and then have none for a while.
task find_gpu {
  loop {
    @has_gpu = await gpu.start()
    if @has_gpu == true {
      await gpu.lost()
      @has_gpu = none
    }

    await sleep(2s)
  }
}

task play {
  run while @has_gpu == true and @screen is some(canvas)

  var evening = World(flock_size())
  var last_frame = await Window.next_frame(), unspent = 0.0
  loop {
    now = await Window.next_frame()

    // Steps are all the same length. A hidden tab gets no frames, so the gap is limited.
    unspent += min((now - last_frame) / 1000.0, 3.0 * step_seconds)
    last_frame = now
    while unspent >= step_seconds {
      evening.step()
      unspent -= step_seconds
    }

    graphics.resize_to_display(canvas)
    picture.draw(canvas, evening, F32(step_seconds - unspent))
  }
}

view Page() {
  <main class="dark">
    <canvas role="img" aria-label="A marsh at sunset" on.mount={@screen = element}></canvas>
    if @has_gpu == false {
      <p class="notice" role="alert">"This page needs a browser that has WebGPU."</p>
    }
  </main>
}
