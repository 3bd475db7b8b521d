// How a starling is drawn.
import gpu
import graphics { RenderPass }
import math { tau }
import shading { Vec2, direction, exp, rgb, saturate, sqrt }

const plumage = rgb(0.006, 0.005, 0.014)

// `size` is the length of a wing. `bank` is 0 in level flight, and 1 at the height of a roll.
pub data Silhouette { at: Vec2, size: F32, bank: F32 }

// `blur` is the width of a pixel.
pub fn draw_all(edit pass: RenderPass, shapes: gpu.Buffer<Silhouette>, blur: F32) {
  // Each bird is cut from one triangle, since a GPU is slow to draw this many tiny instances.
  view = pass.camera
  pass.draw(
    :triangles,
    shapes.size * 3,
    1,
    :alpha,
    (corner, _) => {
      shape = shapes.items()[corner / 3]
      offset = direction(F32(corner % 3) * tau / 3) * (2 * shape.speck_radius(blur))
      (view.project(shape.at + offset), (shape, offset))
    },
    (_, (shape, offset), _) => plumage.with_alpha(shape.speck_cover(offset, blur)),
  )
}

// How much of the sky the bird hides. A bird that rolls shows the flat of its wings.
fn Silhouette.area(self) -> F32 { @size * @size * (0.38 + @bank * 1.2) }

fn Silhouette.speck_radius(self, blur: F32) -> F32 { max(sqrt(@area()) * 0.8, blur * 1.1) }

// A distant bird is a speck that hides the right amount of sky, so the flock is as dark on a small
// screen as on a large one.
fn Silhouette.speck_cover(self, offset: Vec2, blur: F32) -> F32 {
  square = @speck_radius(blur).powi(2)
  1 - exp(-saturate(1 - offset.length_squared() / square) * @area() / square * 0.64)
}
