// The buttons along the bottom, and their keys.
import icons { Icon }
import widgets/floating
import widgets/menus
import widgets/shortcuts
import ./flock { BirdCount }

pub table Tool | label: Str       | key: shortcuts.Keys | tip: Str {
  binoculars   | "Binoculars"     | "b"                 | "Follow one starling and the seven that it watches"
  slow_motion  | "Slow motion"    | "s"                 | "Watch a warning spread"
  sunset       | "Skip to sunset" | "t"                 | "Hurry on to when the birds come down"
  new_evening  | "New evening"    | "n"                 | "Begin again, with the sun up"
  field_notes  | "Field notes"    | "f"                 | "See how this evening’s dives went"
}

pub fn commands() -> List<shortcuts.Command<Tool>> {
  Tool.all.map(tool => shortcuts.Command { id: tool, label: tool.label, keys: tool.key })
}

pub table FlockSize | birds: BirdCount | key: shortcuts.Keys {
  small             | 2000             | "1"
  medium            | 10_000           | "2"
  large             | 30_000           | "3"
  full              | 100_000          | "4"
}

fn FlockSize.label(self) -> Text { Int(@birds).with_noun("bird", "birds") }

pub fn size_commands() -> List<shortcuts.Command<FlockSize>> {
  FlockSize.all.map(size => shortcuts.Command { id: size, label: size.label(), keys: size.key })
}

pub view Toolbar(
  has_binoculars: Bool,
  is_slow: Bool,
  can_skip: Bool,
  shows_notes: Bool,
  bird_count: BirdCount,
  on.use: Tool,
  on.choose: FlockSize,
) {
  // Space presses the button that has the focus, so the falcon mustn't hear it.
  <footer class="toolbar" on.keydown={if event.key == " " { event.stop_propagation() }}>
    <ToolButton tool={:binoculars} aria-pressed={has_binoculars} on.click={on.use(:binoculars)}>
      <Icon name={icons.binoculars}/>
    </ToolButton>
    <ToolButton tool={:slow_motion} aria-pressed={is_slow} on.click={on.use(:slow_motion)}>
      <Icon name={icons.snail}/>
    </ToolButton>
    <ToolButton tool={:sunset} disabled={not can_skip} on.click={on.use(:sunset)}>
      <Icon name={icons.sunset}/>
    </ToolButton>
    <ToolButton tool={:new_evening} on.click={on.use(:new_evening)}>
      <Icon name={icons.rotate_ccw}/>
    </ToolButton>
    <ToolButton tool={:field_notes} aria-pressed={shows_notes} on.click={on.use(:field_notes)}>
      <Icon name={icons.notebook_pen}/>
    </ToolButton>
    <SizeList bird_count={bird_count} on.choose={on.choose(value)}/>
  </footer>
}

var latest_press_on_a_size: PointerEvent? = none

// The list closes at the first click of a double click, so the second lands on the sky.
pub fn is_second_click_on_a_size(press: PointerEvent) -> Bool {
  first = @latest_press_on_a_size else return false
  pixels_apart = (press.client_x - first.client_x).hypot(press.client_y - first.client_y)
  press.time_stamp - first.time_stamp < 500.0 and pixels_apart < 20.0
}

view SizeList(bird_count: BirdCount, on.choose: FlockSize) {
  <menus.Menu
    class="ghost small"
    aria-label="Flock size"
    data-tip="Begin again, with more birds or fewer"
    data-tip-keys="1–4"
    popup_label="Sizes of flock"
    popup_class="sizes"
    placement={floating.Placement { side: :top, align: :end, gap: 10 }}
    on.mousedown.prevent={}
  >
    view label() {
      <Icon name={icons.bird}/>
      <span class="words">"Flock size"</span>
    }
    for size in FlockSize.all {
      <menus.RadioItem
        checked={size.birds == bird_count}
        aria-keyshortcuts={size.key}
        on.pointerdown={@latest_press_on_a_size = event}
        on.click={
          on.choose(size)

          // Otherwise the focus could go back to the button, where Space doesn't dive.
          if value is :pointer { Window.focus("sky") }
        }
      >
        {size.label()}
        <kbd aria-hidden="true">{size.key}</kbd>
      </menus.RadioItem>
    }
  </menus.Menu>
}

view ToolButton(tool: Tool, children: view(), ...button) {
  // A click leaves the focus on the sky, so that Space still dives.
  <button
    class="ghost small"
    aria-label={tool.label}
    data-tip={tool.tip}
    data-tip-keys={tool.key.upper_ascii()}
    on.mousedown.prevent={}
    ...
  >
    children()
    <span class="words">{tool.label}</span>
  </button>
}
