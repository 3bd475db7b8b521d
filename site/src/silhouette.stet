// How a starling is drawn.
import gpu
import graphics { RenderPass }
import math { tau }
import shading { Vec2, direction, exp, rgb, saturate, sin, smoothstep, sqrt, vec2 }
import ./flock { Flock }
import ./outline
import ./world { step_seconds }

pub const plumage = rgb(0.006, 0.005, 0.014)

// `bank` is 0 in level flight, and 1 at the height of a roll. `flap` is the angle of the wings.
pub data Silhouette {
  at: Vec2,
  heading: Vec2,
  bank: F32 = 0,
  flap: F32 = 0,
  is_sitting: Bool = false,
}

// Each bird as it was at `time`, which is `lag` seconds before the latest step.
pub fn of_flock(starlings: Flock, time: F32, lag: F32) -> gpu.Buffer<Silhouette> {
  gpu.Buffer.filled_by(starlings.birds.size, number => {
    one = starlings.birds.items()[number]
    at = one.at - one.velocity * lag
    if one.intent is :roosting {
      return Silhouette {
        at,
        heading: vec2(if number % 2 == 0 { 1 } else { -1 }, 0),
        is_sitting: true,
      }
    }

    bank = starlings.bank_of(number, lag / step_seconds)
    flap = sin(time * (34 + one.quirk * 10) + one.quirk * 300) * 0.8 * (1 - bank)
    Silhouette { at, heading: one.velocity.normalize() else vec2(1, 0), bank, flap }
  })
}

// How much of a spot the bird covers when it's seen close up, where its wing is 1 long.
pub fn Silhouette.close_cover(self, offset: Vec2, blur: F32) -> F32 {
  on_bird = vec2(@heading.dot(offset), @heading.cross(offset))
  outside = if @is_sitting {
    outline.of_sitting_starling(vec2(on_bird.x, offset.y))
  } else {
    outline.of_starling(on_bird, @flap, 0.12 + @bank * 1.4)
  }

  smoothstep(blur, -blur, outside)
}

// Draws the birds as they look from afar. `blur` is the width of a pixel.
pub fn draw_specks(
  edit pass: RenderPass,
  shapes: gpu.Buffer<Silhouette>,
  sparseness: F32,
  blur: F32,
) {
  // A bird that rolls shows the flat of its wings, and hides four times as much sky.
  level_area = 0.023 * sparseness.pow(1.7)

  // Each bird is cut from one triangle, since a GPU is slow to draw this many tiny instances.
  view = pass.camera
  pass.draw(
    :triangles,
    shapes.size * 3,
    1,
    :alpha,
    (corner, _) => {
      shape = shapes.items()[corner / 3]
      area = level_area * (1 + shape.bank * 3)
      radius = max(sqrt(area) * 0.8, blur * 1.1)
      offset = direction(F32(corner % 3) * tau / 3) * 2
      (view.project(shape.at + offset * radius), (offset, area / (radius * radius)))
    },
    (_, (offset, area), _) => plumage.with_alpha(speck_cover(offset, area)),
  )
}

// This spreads an area over a soft spot whose radius is 1. So a speck hides the same amount of sky
// however few pixels it gets, and the flock is as dark on a small screen as on a large one.
fn speck_cover(offset: Vec2, area: F32) -> F32 {
  1 - exp(-saturate(1 - offset.length_squared()) * area * 4 / tau)
}
