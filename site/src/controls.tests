import ./camera
import ./test_helpers/windows { Screen }
import ./world { step_seconds }

fn Controls.aim_after(edit self, seconds: F64) -> Aim? {
  @next_aim(
    Camera2d { top_left: vec2(-80, -75), size: vec2(160, 100) },
    Falcon(vec2(0, -30)),
    seconds,
  )
}

test "the falcon is the viewer's from when they point until they've left it alone a while" {
  var controls = Controls()
  expect controls.aim_after(0.1) is none
  controls.point(vec2(0.75, 0.25))
  expect controls.aim_after(11.0) == Aim { at: vec2(40, -50), is_diving: false }
  expect controls.aim_after(2.0) is none
}

test "a click between two steps isn't missed" {
  var controls = Controls()
  controls.press(:pointer(1))
  controls.release(:pointer(1))
  expect controls.aim_after(0.1)?.is_diving == true
  expect controls.aim_after(0.1)?.is_diving == false
}

test "the arrows take over from the pointer, and Space dives" {
  var controls = Controls()
  controls.point(vec2(1, 1))
  for key in ["ArrowUp", " "] { controls.key_down(key) }
  expect controls.aim_after(60.0) == Aim { at: vec2(8, -50), is_diving: true }
  for key in ["ArrowUp", " "] { controls.key_up(key) }
  expect controls.aim_after(0.1) == Aim { at: vec2(8, -30), is_diving: false }
}

// These make anything from a tall sliver of a window to a wide one.
type Side = u16 where 50 <= it <= 305

data Spot { across: u8, down: u8 }

fn Spot.in_window(self) -> Vec2 { vec2(F32(@across), F32(@down)) / 255 }

fn Controls.fly(edit self, edit hunter: Falcon, view: Camera2d) {
  if @next_aim(view, hunter, step_seconds) is some(aim) { hunter.step(aim, step_seconds) }
}

test "the falcon comes to wherever the pointer is, in any window" (
  width: Side,
  height: Side,
  spot: Spot,
) {
  view = Screen { width, height }.view()
  var controls = Controls(), hunter = Falcon(vec2(-42, -64))
  for _ in 0..1800 {
    controls.point(spot.in_window())
    controls.fly(edit hunter, view)
  }

  expect (hunter.at - (view.top_left + spot.in_window() * view.size)).length() < 18
}

data Move { pointer: Spot?, arrows: List<Arrow>, is_diving: Bool, steps: u8 }

test "the falcon is never out of the picture for long, in any window" (
  width: Side,
  height: Side,
  moves: List<Move>,
) {
  view = Screen { width, height }.view()
  var hunter = Falcon(vec2(-42, -64)), steps_unseen = 0
  for move in moves {
    var controls = Controls { idle_seconds: 0.0 }
    if move.pointer is some(spot) { controls.point(spot.in_window()) }
    for arrow in move.arrows { controls.key_down(arrow.key) }
    if move.is_diving { controls.key_down(" ") }
    for _ in 0..move.steps {
      controls.fly(edit hunter, view)
      at = (hunter.at - view.top_left) / view.size
      steps_unseen = if 0 <= at.x <= 1 and 0 <= at.y <= 1 { 0 } else { steps_unseen + 1 }
      expect F64(steps_unseen) * step_seconds < 3.0
    }
  }
}

test "a falcon that's out of the picture comes straight back, however far off the pointer is" {
  var controls = Controls()
  controls.point(vec2(0, 1))
  aim = controls.next_aim(camera.wide_view(1.6), Falcon(vec2(60, 36)), step_seconds)
  expect aim?.at == vec2(60, 27)
}

// Space, or one of two fingers, goes down or comes up.
data Touch { finger: Bool?, is_down: Bool }

test "the falcon dives for just as long as anything is held" (touches: List<Touch>) {
  var controls = Controls(), held = Map<Bool?, Bool>()
  for touch in touches {
    held[touch.finger] = touch.is_down
    match (touch.finger, touch.is_down) {
      (none, true) => controls.key_down(" ")
      (none, false) => controls.key_up(" ")
      (some(finger), true) => controls.press(:pointer(Int(finger)))
      (some(finger), false) => controls.release(:pointer(Int(finger)))
    }

    expect (controls.aim_after(0.1)?.is_diving == true) == held.any((_, is_down) => is_down)
  }
}
