fn Controls.aim_after(edit self, seconds: F64) -> Aim? {
  @next_aim(
    Camera2d { top_left: vec2(-80, -75), size: vec2(160, 100) },
    Falcon(vec2(0, -30)),
    seconds,
  )
}

test "the falcon is the viewer's from when they point until they've left it alone a while" {
  var controls = Controls()
  expect controls.aim_after(0.1) is none
  controls.point(vec2(0.75, 0.25))
  expect controls.aim_after(11.0) == Aim { at: vec2(40, -50), is_diving: false }
  expect controls.aim_after(2.0) is none
}

test "a click between two steps isn't missed" {
  var controls = Controls()
  controls.press()
  controls.release()
  expect controls.aim_after(0.1)?.is_diving == true
  expect controls.aim_after(0.1)?.is_diving == false
}

test "the arrows take over from the pointer, and Space dives" {
  var controls = Controls()
  controls.point(vec2(1, 1))
  for key in ["ArrowUp", " "] { controls.key_down(key) }
  expect controls.aim_after(60.0) == Aim { at: vec2(8, -50), is_diving: true }
  for key in ["ArrowUp", " "] { controls.key_up(key) }
  expect controls.aim_after(0.1) == Aim { at: vec2(8, -30), is_diving: false }
}
