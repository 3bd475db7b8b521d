// Checks on where the parts of the page lie.
import test_tabs { BoundingBox }
import ./windows { Screen }

pub fn bottom_of(box: BoundingBox) -> F64 { box.y + box.height }

pub fn is_inside(box: BoundingBox, screen: Screen) -> Bool {
  box.x >= 0.0
    and box.x + box.width <= F64(screen.width)
    and box.y >= 0.0
    and bottom_of(box) <= F64(screen.height)
}

// Each box overlaps only itself.
pub fn are_apart(boxes: [BoundingBox]) -> Bool {
  boxes.all(box => boxes.count(other => other.overlaps(box)) == 1)
}
