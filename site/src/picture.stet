// Draws the world, from far to near.
import browser
import gpu
import graphics { Fragment, Frame, RenderPass, Texture }
import shading { Rgb, black, random, transparent }
import ./camera
import ./falcon_drawing
import ./marsh
import ./silhouette { Silhouette }
import ./world { World, step_seconds }

pub data Viewing {
  // Frames fall between steps, so they show the world this many seconds before its latest one.
  lag: F32,
  // This goes from 1 to 0 as the picture fades out.
  light: F32,
}

pub fn draw(canvas: HTMLCanvasElement, evening: World, viewing: Viewing) {
  lag = viewing.lag
  var frame = Frame(canvas)
  view = camera.wide_view(F32(frame.width) / F32(frame.height))
  blur = view.size.y / F32(frame.height)
  sky = evening.sky()

  // A bird can be far smaller than a pixel, and the screen's eight bits would round its shade away.
  scene = frame.render_to_texture(frame.width, frame.height, transparent, (edit pass) => {
    pass.camera = view
    pass.fill(pixel => marsh.backdrop(sky, pixel.position_2d(), blur))
    pass.draw_quads(
      evening.stems,
      :alpha,
      reed => reed.quad(sky.time),
      (pixel, reed) => reed.color_at(pixel, sky, blur),
    )
    draw_starlings(edit pass, evening, lag, blur)
    falcon_drawing.draw(edit pass, evening.hunter, 3, sky.time - lag, lag, blur)
  })

  frame.render_to_screen(black, (edit pass) => pass.fill(pixel => develop(scene, pixel) * viewing.light.powi(2)))
}

// Darkens the corners, and adds a trace of grain so that the sky shows no bands.
fn develop(scene: Texture, pixel: Fragment) -> Rgb {
  vignette = 1 - (pixel.uv - 0.5).length_squared().powi(2) * 1.3
  grain = 0.99 + random(pixel.row() *% 16_384 +% pixel.column()) * 0.02
  pixel.sample(scene, pixel.uv).rgb() * (vignette * grain)
}

fn draw_starlings(edit pass: RenderPass, evening: World, lag: F32, blur: F32) {
  birds = evening.starlings.birds
  size = 0.24 * evening.starlings.sparseness.pow(0.85)
  shapes = gpu.Buffer.filled_by(birds.size, number => {
    one = birds.items()[number]
    bank = evening.starlings.bank_of(number, lag / step_seconds)
    Silhouette { at: one.at - one.velocity * lag, size, bank }
  })

  silhouette.draw_all(edit pass, shapes, blur)
}
