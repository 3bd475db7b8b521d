// A round close-up that follows one starling, and draws a thread to each bird that it watches.
import gpu
import graphics { Extent, Frame, RenderPass, Texture }
import shading { Camera2d, Quad, Vec2, abs, rgb, smoothstep, transparent, vec2 }
import ./alarm { watched_count }
import ./close_up_place { place_in }
import ./marsh
import ./silhouette { Silhouette, plumage }
import ./sky { Sky }
import ./strokes { Stroke }
import ./world { World }

// Any bird would do.
const followed = 0

const cream = rgb(1, 0.92, 0.8)
const sheen = rgb(0, 0.26, 0.27)
const warning_red = rgb(0.9, 0.03, 0.01)

// `shapes` are the flock's birds, in order. Only the GPU knows where the followed one is, so each
// shader looks that up, and measures from there.
pub fn render(
  edit frame: Frame,
  evening: World,
  shapes: gpu.Buffer<Silhouette>,
  sky: Sky,
) -> Texture {
  pixels = Extent(max(min(frame.width, frame.height) * 2 / 5, 1))
  width = 0.85 * evening.starlings.sparseness
  blur = width / F32(pixels)
  frame.render_to_texture(pixels, pixels, transparent, (edit pass) => {
    pass.camera = Camera2d { top_left: vec2(width, width) / -2, size: vec2(width, width) }
    pass.fill(
      pixel => marsh.backdrop(
        sky,
        evening.starlings.thickness,
        pixel.position_2d() + shapes.items()[followed].at,
        blur * 40,
      )
    )
    draw_reeds(edit pass, evening, shapes, sky, blur * 6)
    strokes.draw(edit pass, threads(evening, shapes, width), blur)
    draw_birds(edit pass, evening, shapes, width * 0.066, blur)
  })
}

fn draw_reeds(
  edit pass: RenderPass,
  evening: World,
  shapes: gpu.Buffer<Silhouette>,
  sky: Sky,
  blur: F32,
) {
  pass.draw_quads(
    evening.stems,
    :alpha,
    reed => {
      quad = reed.quad(sky.time)
      Quad { ..quad, center: quad.center - shapes.items()[followed].at }
    },
    (pixel, reed) => reed.color_at(pixel.position_2d() + shapes.items()[followed].at, sky, blur),
  )
}

// A thread turns red while the bird at its far end is rolling.
fn threads(evening: World, shapes: gpu.Buffer<Silhouette>, width: F32) -> gpu.Buffer<Stroke> {
  gpu.Buffer.filled_by(watched_count, k => {
    unseen = Stroke { from: Vec2.zero(), to: Vec2.zero(), radius: 0, color: transparent }
    other = shapes.items().get(evening.starlings.nearest.items()[followed][k]) else return unseen
    Stroke {
      from: Vec2.zero(),
      to: other.at - shapes.items()[followed].at,
      radius: width * (0.005 + other.bank * 0.003),
      color: cream.mix(warning_red, smoothstep(0, 0.2, other.bank)).opaque(),
    }
  })
}

// The followed bird is green, its seven are dark, and the rest are faint.
fn draw_birds(
  edit pass: RenderPass,
  evening: World,
  shapes: gpu.Buffer<Silhouette>,
  size: F32,
  blur: F32,
) {
  reach = pass.camera.size.x / 2 + size
  var in_view = gpu.Buffer.filled(shapes.size, u32(0))
  count = gpu.filter(edit in_view, shapes.size, k => {
    // Counting down puts the followed bird on top.
    number = shapes.size - 1 - k
    distance = (shapes.items()[number].at - shapes.items()[followed].at).length()
    if distance < reach { some(u32.wrap(number)) } else { none }
  })

  pass.draw_quads(
    in_view,
    :alpha,
    number => Quad.square(shapes.items()[number].at - shapes.items()[followed].at, size * 1.1),
    (pixel, number) => {
      cover = shapes.items()[number].close_cover((pixel.uv - 0.5) * 2.2, blur / size)
      is_watched = evening.starlings.nearest.items()[followed].has(number)
      if number == followed {
        sheen.with_alpha(cover)
      } else {
        plumage.with_alpha(cover * (if is_watched { 1 } else { 0.58 }))
      }
    },
    only_first: count,
  )
}

// Shows what `render` drew in a corner of the picture, and rings the followed bird in the flock.
pub fn draw(
  edit pass: RenderPass,
  close_up: Texture,
  shapes: gpu.Buffer<Silhouette>,
  captions_share: F32,
  blur: F32,
) {
  (center, radius) = place_in(pass.camera, captions_share) else return
  pass.fill_with_alpha(:alpha, pixel => {
    offset = pixel.position_2d() - center
    outside = offset.length() - radius
    seen = close_up.sample(offset / (radius * 2) + 0.5).rgb()
      * (1 - smoothstep(-0.3 * radius, 0, outside) * 0.35)
    rim = smoothstep(-0.15 - blur, -0.15, outside)
    ring = abs((pixel.position_2d() - shapes.items()[followed].at).length() - 1.1)
    seen.mix(cream, rim)
      .with_alpha(max(smoothstep(blur, 0, outside), smoothstep(0.06 + blur, 0, ring)))
  })
}
