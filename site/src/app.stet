// The page: it passes input to the world, steps it, and draws it on each frame.
import browser
import gpu
import graphics
import page
import shading { Camera2d, vec2 }
import widgets/shortcuts
import widgets/tooltips
import ./address
import ./camera
import ./captions { Captions, Invitation }
import ./census { Tally }
import ./controls { Controls }
import ./dive_log { Pending }
import ./flock { BirdCount }
import ./frame_clock { FrameClock }
import ./picture
import ./playback { Choices, Playback }
import ./readout { Readout }
import ./reports { FieldNotes, LatestReport }
import ./toolbar { FlockSize, Tool, Toolbar }
import ./world { World }

var canvas: HTMLCanvasElement? = none
var has_gpu: Bool? = none
var has_lost_a_gpu = false
var input = Controls()
var readout = Readout(address.opening_bird_count(), address.opening_dusk())
var shows_notes = false

var choices = Choices {
  bird_count: address.opening_bird_count(),
  is_slow: Window.matches_media("(prefers-reduced-motion: reduce)"),
}

// The counts and the notes are always of the same flock.
tested claim @readout.counts.flying + @readout.counts.roosting == @readout.field_notes.bird_count

live can_hurry = @readout.is_before_sunset or @choices.is_fading_out

// A browser may take its GPU away, as after a long sleep, and then have none for a while.
task find_gpu {
  loop {
    @has_gpu = await gpu.start()
    if @has_gpu == true {
      await gpu.lost()
      (@has_gpu, @has_lost_a_gpu) = (none, true)
    }

    await sleep(2s)
  }
}

// A key that's let go in another window is never reported.
task let_go_on_leaving {
  loop {
    await Window.wait_for(["blur"])
    @input = Controls()
  }
}

task play {
  run while @has_gpu == true and @canvas is some(canvas)

  var playback = Playback.on_new_gpu(edit @choices, address.opening_dusk(), @has_lost_a_gpu)
  show_new_evening(playback.evening)
  var clock = FrameClock(await Window.next_frame())
  loop {
    // This holds from frame to frame, and from one evening to the next.
    invariant playback.evening.is_sound()

    seconds = clock.tick(await Window.next_frame())
    view = fit_to_window(canvas)
    move_on(edit playback, seconds, view)
    picture.draw(canvas, playback, view, @choices.has_binoculars, captions_share(canvas))
    if clock.take_turn_to_count() {
      evening = playback.evening
      read_counts(Tally(evening.starlings), evening.dusk, evening.bird_count)
    }
  }
}

// Gives the canvas the window's shape, and returns the part of the world that it then shows.
fn fit_to_window(canvas: HTMLCanvasElement) -> Camera2d {
  graphics.resize_to_display(canvas, most_pixels: 3_000_000)
  camera.wide_view(F32(max(canvas.width, 1)) / F32(max(canvas.height, 1)))
}

// Plays one frame's time, and has the readout follow what happened in it.
fn move_on(edit playback: Playback, seconds: F64, view: Camera2d) {
  proved require playback.evening.is_sound()
  claim playback.evening.is_sound()

  if playback.fade(seconds, edit @choices, @readout.counts.flying) {
    show_new_evening(playback.evening)
  }

  playback.advance(seconds, @choices, edit @input, view)
  for pending in playback.take_reports() { read_report(pending, playback.evening.bird_count) }
  @readout.follow_sun(playback.evening.dusk)
}

// How much of the picture's height the captions take, which depends on how their words wrap.
fn captions_share(canvas: HTMLCanvasElement) -> F32 {
  room = page.rect(".below-captions") else return 0
  F32(room.y) / F32(max(canvas.client_height, 1))
}

// Frames go on being drawn while this waits for the GPU.
action read_counts(tally: Tally, dusk_then: F32, bird_count: BirdCount) {
  skip if running

  proved require tally.total() == bird_count

  counts = await tally.read()
  @readout.show_counts(counts, dusk_then, bird_count)
}

action read_report(pending: Pending, bird_count: BirdCount) {
  queue if running

  proved require pending.figures.get().make_sense(bird_count)

  report = await pending.read()
  unaware = await pending.unaware.read()
  @readout.show_report(report, unaware, bird_count)
}

// Whatever is still on its way from the GPU belongs to the evening before. If that GPU was lost it
// will never come, and waiting for it would hold up all that follows.
fn show_new_evening(evening: World) {
  read_counts.stop()
  read_report.stop()
  @readout.begin_evening(evening.bird_count, evening.dusk)
}

fn follow(event: PointerEvent) {
  @input.point(vec2(F32(event.x / max(event.width, 1.0)), F32(event.y / max(event.height, 1.0))))
}

fn use_tool(tool: Tool) {
  match tool {
    :binoculars => @choices.has_binoculars = not @choices.has_binoculars
    :slow_motion => @choices.is_slow = not @choices.is_slow
    :sunset => if @can_hurry { @choices.skips_to_sunset = true }
    :new_evening => @choices.ask_for_new_evening()
    :field_notes => @shows_notes = not @shows_notes
  }
}

fn choose_size(size: FlockSize) {
  if size.birds == @choices.bird_count { return }
  @choices.choose_size(size.birds)
  address.write_bird_count(size.birds)
}

view Page() {
  var listener = shortcuts.Listener()

  <main
    class="dark"
    on.keydown={
      @input.key_down(event.key)
      if @listener.press(event, toolbar.commands()) is some(tool) and not event.repeat {
        use_tool(tool)
      }

      if @listener.press(event, toolbar.size_commands()) is some(size) and not event.repeat {
        choose_size(size)
      }
    }
    on.keyup={
      @input.key_up(event.key)

      // A tooltip that's showing keeps Escape's keydown to itself.
      if event.key == "Escape" { @shows_notes = false }
    }
  >
    <canvas
      id="sky"
      role="img"
      aria-label="A falcon and a cloud of starlings over a reed bed at sunset. The arrow keys fly the falcon, and Space dives."
      tabindex="0"
      autofocus
      on.mount={@canvas = element}
      on.pointermove={follow(event)}
      on.pointerdown={
        follow(event)
        if not toolbar.is_second_click_on_a_size(event) { @input.press(:pointer(event.id)) }
      }
      on.pointerup={@input.release(:pointer(event.id))}
      on.contextmenu.prevent={}
      on.pointercancel={@input.release(:pointer(event.id))}
    ></canvas>
    if @has_gpu == true {
      <div class="overlay">
        <Captions counts={@readout.counts} dusk={@readout.dusk}/>
        <div class="below-captions">
          <Invitation dusk={@readout.dusk} is_playing={@input.is_in_use()}/>
          <LatestReport notes={@readout.field_notes}/>
          <div class="toolbar-room">
            <Toolbar
              has_binoculars={@choices.has_binoculars}
              is_slow={@choices.is_slow}
              can_hurry={@can_hurry}
              shows_notes={@shows_notes}
              bird_count={@choices.bird_count}
              on.use={use_tool(value)}
              on.choose={choose_size(value)}
            />
          </div>
          if @shows_notes { <FieldNotes notes={@readout.field_notes}/> }
        </div>
      </div>
      <tooltips.Tooltips/>
    }
    if @has_gpu == false {
      <p class="notice" role="alert">"This page needs a browser that has WebGPU."</p>
    }
  </main>
}
