// The page: it steps the world, and draws it on each frame.
import browser
import gpu
import graphics
import router
import shading { saturate, vec2 }
import widgets/shortcuts
import ./picture { Viewing }
import ./camera
import ./captions { Captions }
import ./census { Census, Tally }
import ./controls { Controls }
import ./flock { BirdCount, full_size }
import ./toolbar { Tool, Toolbar }
import ./world { World, step_seconds }

const slow_pace = 0.2
const fade_seconds = 0.8
const milliseconds_between_counts = 200.0

var screen: HTMLCanvasElement? = none
var has_gpu: Bool? = none
var input = Controls()
var counts = Census { flying: flock_size() }
var dusk = starting_dusk()
var has_binoculars = true
var is_slow = Window.matches_media("(prefers-reduced-motion: reduce)")
var wants_sunset = false
var wants_new_evening = false

// A slow device can ask for fewer birds, by an address such as /?birds=20000.
fn flock_size() -> BirdCount {
  BirdCount.of(router.query("birds")?.to_int() else 0) else full_size
}

// An address such as /?dusk=0.6 opens the page later in the evening.
fn starting_dusk() -> F32 { saturate(F32(router.query("dusk")?.to_float() else 0.0)) }

// A browser may take its GPU away, as after a long sleep, and then have none for a while.
task find_gpu {
  loop {
    @has_gpu = await gpu.start()
    if @has_gpu == true {
      await gpu.lost()
      @has_gpu = none
    }

    await sleep(2s)
  }
}

task play {
  run while @has_gpu == true and @screen is some(canvas)

  var evening = World(flock_size(), dusk: starting_dusk())
  var last_frame = await Window.next_frame(), unspent = 0.0, next_count = 0.0, light = 1.0
  loop {
    // A hidden tab gets no frames, so the gap is limited.
    now = await Window.next_frame()
    seconds = min((now - replace(edit last_frame, now)) / 1000.0, 2.0 * step_seconds)
    graphics.resize_to_display(canvas, most_pixels: 3_000_000)

    // One evening fades to black before the next begins.
    is_ending = @wants_new_evening or evening.is_over(@counts.flying)
    light = (light + (if is_ending { -seconds } else { seconds }) / fade_seconds).clamp(0.0, 1.0)
    if is_ending and light == 0.0 {
      (evening, @wants_new_evening) = (evening.next_evening(), false)
    }

    unspent =
      catch_up(edit evening, canvas, unspent + seconds * (if @is_slow { slow_pace } else { 1.0 }))
    picture.draw(canvas, evening, Viewing {
      lag: F32(step_seconds - unspent),
      light: F32(light),
      has_binoculars: @has_binoculars,
    })

    if now >= next_count {
      next_count = now + milliseconds_between_counts
      report(Tally(evening.starlings), evening.dusk)
    }
  }
}

// Takes as many whole steps as fit in this much time, and returns the time that's left.
fn catch_up(edit evening: World, canvas: HTMLCanvasElement, seconds: F64) -> F64 {
  if replace(edit @wants_sunset, false) { evening.hurry() }
  view = camera.wide_view(F32(max(canvas.width, 1)) / F32(max(canvas.height, 1)))
  var left = seconds
  while left >= step_seconds {
    evening.step(@input.next_aim(view, evening.hunter, step_seconds))
    left -= step_seconds
  }

  left
}

// Frames go on being drawn while this waits for the GPU.
action report(tally: Tally, dusk_then: F32) {
  skip if running

  @counts = await tally.read()
  @dusk = dusk_then
}

fn follow(event: PointerEvent) {
  @input.point(vec2(F32(event.x / max(event.width, 1.0)), F32(event.y / max(event.height, 1.0))))
}

fn use_tool(tool: Tool) {
  match tool {
    :binoculars => @has_binoculars = not @has_binoculars
    :slow_motion => @is_slow = not @is_slow
    :sunset => @wants_sunset = true
    :new_evening => @wants_new_evening = true
  }
}

view Page() {
  var listener = shortcuts.Listener()

  <main
    class="dark"
    on.keydown={if @listener.press(event, toolbar.commands()) is some(tool) { use_tool(tool) }}
  >
    <canvas
      role="img"
      aria-label="A falcon and a cloud of starlings over a reed bed at sunset. The arrow keys fly the falcon, and Space dives."
      tabindex="0"
      autofocus
      on.keydown={@input.key_down(event.key)}
      on.keyup={@input.key_up(event.key)}
      on.blur={@input = Controls()}
      on.mount={@screen = element}
      on.pointermove={follow(event)}
      on.pointerdown={
        follow(event)
        @input.press()
      }
      on.pointerup={@input.release()}
      on.contextmenu.prevent={}
      on.pointercancel={@input.release()}
    ></canvas>
    if @has_gpu == true {
      <Captions counts={@counts} dusk={@dusk} is_playing={@input.is_in_use()}/>
      <Toolbar
        has_binoculars={@has_binoculars}
        is_slow={@is_slow}
        can_hurry={@dusk < world.sunset}
        on.use={use_tool(value)}
      />
    }
    if @has_gpu == false {
      <p class="notice" role="alert">"This page needs a browser that has WebGPU."</p>
    }
  </main>
}
