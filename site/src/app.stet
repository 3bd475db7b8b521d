// The page: it passes input to the world, steps it, and draws it on each frame.
import browser
import gpu
import graphics
import page
import shading { Camera2d, vec2 }
import widgets/shortcuts
import widgets/tooltips
import ./address
import ./camera
import ./captions { Captions, Invitation }
import ./census { Tally }
import ./controls { Controls }
import ./dive_log { Pending }
import ./flock { BirdCount }
import ./frame_clock { FrameClock }
import ./picture
import ./playback { Playback }
import ./readout { Readout }
import ./reports { FieldNotes, LatestReport }
import ./schedule { Schedule }
import ./toolbar { FlockSize, Tool, Toolbar }
import ./world { World }

type GpuState = awaited | ready | missing

var canvas: HTMLCanvasElement? = none
var gpu_state = GpuState.awaited
var input = Controls()
var readout = Readout(address.opening_bird_count(), address.opening_dusk())
var schedule = Schedule(address.opening_bird_count())

// These stay as the viewer set them, from one evening to the next.
var has_binoculars = true
var is_slow = Window.matches_media("(prefers-reduced-motion: reduce)")
var shows_notes = false

// The counts and the notes are always of the same flock.
tested claim @readout.counts.flying + @readout.counts.roosting == @readout.field_notes.bird_count

// A browser may take its GPU away, as after a long sleep, and then have none for a while.
task find_gpu {
  loop {
    @gpu_state = if await gpu.start() { :ready } else { :missing }
    if @gpu_state is :ready {
      await gpu.lost()
      @gpu_state = :awaited
      @schedule.lose_gpu()
    }

    await sleep(2s)
  }
}

// A key that's let go in another window is never reported.
task let_go_on_leaving {
  loop {
    await Window.wait_for(["blur"])
    @input = Controls()
  }
}

task play {
  run while @gpu_state is :ready and @canvas is some(canvas)

  var playback = Playback.on_new_gpu(edit @schedule, address.opening_dusk())
  show_new_evening(playback.evening)
  var clock = FrameClock(await Window.next_frame())
  loop {
    // This holds from frame to frame, and from one evening to the next.
    invariant playback.evening.is_sound()

    seconds = clock.tick(await Window.next_frame())
    view = fit_to_window(canvas)
    move_on(edit playback, seconds, view)
    picture.draw(canvas, playback, view, @has_binoculars, captions_share(canvas))
    if clock.take_turn_to_count() {
      evening = playback.evening
      read_counts(Tally(evening.starlings), evening.dusk, evening.bird_count)
    }
  }
}

// Gives the canvas the window's shape, and returns the part of the world that it then shows.
fn fit_to_window(canvas: HTMLCanvasElement) -> Camera2d {
  graphics.resize_to_display(canvas, most_pixels: 3_000_000)
  camera.wide_view(F32(max(canvas.width, 1)) / F32(max(canvas.height, 1)))
}

// Plays one frame's time, and has the readout follow what happened in it.
fn move_on(edit playback: Playback, seconds: F64, view: Camera2d) {
  proved require playback.evening.is_sound()
  claim playback.evening.is_sound()

  if playback.change_evenings(seconds, edit @schedule, @readout.counts.flying) {
    show_new_evening(playback.evening)
  }

  playback.advance(seconds, @schedule, @is_slow, edit @input, view)
  for pending in playback.take_reports() { read_report(pending, playback.evening.bird_count) }

  // Any edit of the readout draws the page's words again, so this one is made only once.
  if @readout.is_before_sunset and playback.evening.dusk >= world.sunset { @readout.show_sunset() }
}

// How much of the picture's height the captions take, which depends on how their words wrap.
fn captions_share(canvas: HTMLCanvasElement) -> F32 {
  room = page.rect(".below-captions") else return 0
  F32(room.y) / F32(max(canvas.client_height, 1))
}

// Frames go on being drawn while this waits for the GPU.
action read_counts(tally: Tally, dusk_then: F32, bird_count: BirdCount) {
  skip if running

  proved require tally.total() == bird_count

  counts = await tally.read()
  @readout.show_counts(counts, dusk_then, bird_count)
}

action read_report(pending: Pending, bird_count: BirdCount) {
  queue if running

  proved require pending.figures.get().make_sense(bird_count)

  report = await pending.read()
  unaware = await pending.unaware.read()
  @readout.show_report(report, unaware, bird_count)
}

// Whatever is still on its way from the GPU belongs to the evening before. If that GPU was lost it
// will never come, and waiting for it would hold up all that follows.
fn show_new_evening(evening: World) {
  read_counts.stop()
  read_report.stop()
  @readout.begin_evening(evening.bird_count, evening.dusk)
}

fn follow(event: PointerEvent) {
  @input.point(vec2(F32(event.x / max(event.width, 1.0)), F32(event.y / max(event.height, 1.0))))
}

fn use_tool(tool: Tool) {
  match tool {
    :binoculars => @has_binoculars = not @has_binoculars
    :slow_motion => @is_slow = not @is_slow
    :sunset => @schedule.skip_to_sunset(@readout.is_before_sunset)
    :new_evening => @schedule.ask_for_new_evening()
    :field_notes => @shows_notes = not @shows_notes
  }
}

fn use_size(size: FlockSize) {
  if @schedule.choose_size(size.birds) { address.write_bird_count(size.birds) }
}

view Page() {
  var listener = shortcuts.Listener()

  <main
    class="dark"
    on.keydown={
      @input.key_down(event.key)
      if @listener.press(event, toolbar.commands()) is some(tool) and not event.repeat {
        use_tool(tool)
      }

      if @listener.press(event, toolbar.size_commands()) is some(size) and not event.repeat {
        use_size(size)
      }
    }
    on.keyup={
      @input.key_up(event.key)

      // A tooltip that's showing keeps Escape's keydown to itself.
      if event.key == "Escape" { @shows_notes = false }
    }
  >
    <canvas
      id="sky"
      role="img"
      aria-label="A falcon and a cloud of starlings over a reed bed at sunset. The arrow keys fly the falcon, and Space dives."
      tabindex="0"
      autofocus
      on.mount={@canvas = element}
      on.pointermove={follow(event)}
      on.pointerdown={
        follow(event)
        if not toolbar.is_second_click_on_a_size(event) { @input.press(:pointer(event.id)) }
      }
      on.pointerup={@input.release(:pointer(event.id))}
      on.contextmenu.prevent={}
      on.pointercancel={@input.release(:pointer(event.id))}
    ></canvas>
    if @gpu_state is :ready {
      <div class="overlay">
        <Captions counts={@readout.counts} dusk={@readout.dusk}/>
        <div class="below-captions">
          <Invitation dusk={@readout.dusk} is_playing={@input.is_in_use()}/>
          <LatestReport notes={@readout.field_notes}/>
          <div class="toolbar-room">
            <Toolbar
              has_binoculars={@has_binoculars}
              is_slow={@is_slow}
              can_skip={@schedule.can_skip(@readout.is_before_sunset)}
              shows_notes={@shows_notes}
              bird_count={@schedule.bird_count}
              on.use={use_tool(value)}
              on.choose={use_size(value)}
            />
          </div>
          if @shows_notes { <FieldNotes notes={@readout.field_notes}/> }
        </div>
      </div>
      <tooltips.Tooltips/>
    }
    if @gpu_state is :missing {
      <p class="notice" role="alert">"This page needs a browser that has WebGPU."</p>
    }
  </main>
}
