// The page: it steps the world, and draws it on each frame.
import browser
import gpu
import graphics
import router
import shading { saturate, vec2 }
import ./picture
import ./camera
import ./captions { Captions }
import ./census { Census, Tally }
import ./controls { Controls }
import ./flock { BirdCount, full_size }
import ./world { World, step_seconds }

const milliseconds_between_counts = 200.0

var screen: HTMLCanvasElement? = none
var has_gpu: Bool? = none
var input = Controls()
var counts = Census { flying: flock_size() }
var dusk: F32 = 0

// A slow device can ask for fewer birds, by an address such as /?birds=20000.
fn flock_size() -> BirdCount {
  BirdCount.of(router.query("birds")?.to_int() else 0) else full_size
}

// An address such as /?dusk=0.6 opens the page later in the evening.
fn starting_dusk() -> F32 { saturate(F32(router.query("dusk")?.to_float() else 0.0)) }

// A browser may take its GPU away, as after a long sleep, and then have none for a while.
task find_gpu {
  loop {
    @has_gpu = await gpu.start()
    if @has_gpu == true {
      await gpu.lost()
      @has_gpu = none
    }

    await sleep(2s)
  }
}

task play {
  run while @has_gpu == true and @screen is some(canvas)

  var evening = World(flock_size(), dusk: starting_dusk())
  var last_frame = await Window.next_frame(), unspent = 0.0, next_count = 0.0
  loop {
    now = await Window.next_frame()

    // Steps are all the same length. A hidden tab gets no frames, so the gap is limited.
    unspent += min((now - last_frame) / 1000.0, 3.0 * step_seconds)
    last_frame = now
    view = camera.wide_view(F32(canvas.width) / F32(max(canvas.height, 1)))
    while unspent >= step_seconds {
      evening.step(@input.next_aim(view, evening.hunter, step_seconds))
      unspent -= step_seconds
    }

    if now >= next_count {
      next_count = now + milliseconds_between_counts
      report(Tally(evening.starlings), evening.dusk)
    }

    graphics.resize_to_display(canvas)
    picture.draw(canvas, evening, F32(step_seconds - unspent))
  }
}

// Frames go on being drawn while this waits for the GPU.
action report(tally: Tally, dusk_then: F32) {
  skip if running

  @counts = await tally.read()
  @dusk = dusk_then
}

// A key that's let go in another window is never reported.
task release_keys {
  loop {
    await Window.wait_for(["blur"])
    @input = Controls()
  }
}

fn follow(event: PointerEvent) {
  @input.point(vec2(F32(event.x / max(event.width, 1.0)), F32(event.y / max(event.height, 1.0))))
}

view Page() {
  <main class="dark" on.keydown={@input.key_down(event.key)} on.keyup={@input.key_up(event.key)}>
    <canvas
      role="img"
      aria-label="A falcon and a cloud of starlings over a reed bed at sunset"
      on.mount={@screen = element}
      on.pointermove={follow(event)}
      on.pointerdown={
        follow(event)
        @input.press()
      }
      on.pointerup={@input.release()}
      on.pointercancel={@input.release()}
    ></canvas>
    if @has_gpu == true {
      <Captions counts={@counts} dusk={@dusk} is_playing={@input.is_in_use()}/>
    }
    if @has_gpu == false {
      <p class="notice" role="alert">"This page needs a browser that has WebGPU."</p>
    }
  </main>
}
