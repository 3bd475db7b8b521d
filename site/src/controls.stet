// What the viewer is asking the falcon to do.
import shading { Camera2d, Vec2, vec2 }
import ./falcon { Aim, Falcon }

// The falcon goes back to hunting by itself if it's left alone for this long.
const patience_seconds = 12.0

// The falcon circles its goal, so that's kept this far inside the picture.
const margin: F32 = 5

table Arrow | key: Str     | toward: Vec2 {
  left      | "ArrowLeft"  | vec2(-1, 0)
  right     | "ArrowRight" | vec2(1, 0)
  up        | "ArrowUp"    | vec2(0, -1)
  down      | "ArrowDown"  | vec2(0, 1)
}

// What can hold the falcon in a dive. Each finger is a pointer of its own.
pub type Trigger = space | pointer(id: Int)

// `pointer` runs from (0, 0) to (1, 1) across the window, and is none while the keys are in use.
// `was_pressed` remembers a click that's over before the world's next step.
pub type Controls {
  pointer: Vec2? = none,
  arrows: List<Arrow> = [],
  held: List<Trigger> = [],
  was_pressed: Bool = false,
  idle_seconds: F64 = patience_seconds,
}

pub fn Controls.new() -> Controls { Controls {} }

pub fn Controls.is_in_use(self) -> Bool { @idle_seconds < patience_seconds }

pub fn Controls.point(edit self, at: Vec2) { (@pointer, @idle_seconds) = (at, 0.0) }

pub fn Controls.press(edit self, trigger: Trigger) {
  if not @held.has(trigger) { @held.push(trigger) }
  @was_pressed = true
}

pub fn Controls.release(edit self, trigger: Trigger) { @held.retain(other => other != trigger) }

pub fn Controls.key_down(edit self, key: Str) {
  if key == " " { @press(:space) }
  arrow = Arrow.all.first_where(it => it.key == key) else return
  if not @arrows.has(arrow) { @arrows.push(arrow) }
  @pointer = none
}

pub fn Controls.key_up(edit self, key: Str) {
  if key == " " { @release(:space) }
  @arrows.retain(arrow => arrow.key != key)
}

// The viewer's aim for one step of the world, or none if they're only watching.
pub fn Controls.next_aim(edit self, view: Camera2d, hunter: Falcon, seconds: F64) -> Aim? {
  is_diving = replace(edit @was_pressed, false) or not @held.is_empty()
  @idle_seconds = if is_diving or not @arrows.is_empty() { 0.0 } else { @idle_seconds + seconds }
  if not @is_in_use() { return none }

  // A falcon that has overshot the edge comes straight back, before it goes on.
  is_in_sight = kept_inside(view, hunter.at, 0) == hunter.at
  goal = if is_in_sight { @goal(view, hunter) } else { hunter.at }
  Aim { at: kept_inside(view, goal, margin), is_diving }
}

fn kept_inside(view: Camera2d, at: Vec2, inset: F32) -> Vec2 {
  at.max(view.top_left + inset).min(view.top_left + view.size - inset)
}

fn Controls.goal(self, view: Camera2d, hunter: Falcon) -> Vec2 {
  if @pointer is some(at) { return view.top_left + at * view.size }

  // With no arrow held, the falcon keeps to its course.
  var course = hunter.heading * 0.4
  for arrow in @arrows { course += arrow.toward }
  hunter.at + course * 20
}
