// Draws the world, from far to near.
import browser
import graphics { Fragment, Frame, RenderPass, Texture }
import shading { Rgb, black, random, transparent }
import ./binoculars
import ./camera
import ./falcon_drawing
import ./marsh
import ./silhouette
import ./sky { Sky }
import ./world { World }

pub data Viewing {
  // Frames fall between steps, so they show the world this many seconds before its latest one.
  lag: F32,
  // This goes from 1 to 0 as the picture fades out.
  light: F32,
  has_binoculars: Bool,
}

pub fn draw(canvas: HTMLCanvasElement, evening: World, viewing: Viewing) {
  var frame = Frame(canvas)
  view = camera.wide_view(F32(frame.width) / F32(frame.height))
  blur = view.size.y / F32(frame.height)
  sky = Sky(F32(evening.time) - viewing.lag, evening.dusk)
  shapes = silhouette.of_flock(evening.starlings, sky.time, viewing.lag)
  close_up = if viewing.has_binoculars {
    some(binoculars.render(edit frame, evening, shapes, sky))
  } else {
    none
  }

  // A bird can be far smaller than a pixel, and the screen's eight bits would round its shade away.
  scene = frame.render_to_texture(frame.width, frame.height, transparent, (edit pass) => {
    pass.camera = view
    pass.fill(pixel => marsh.backdrop(sky, evening.starlings.thickness, pixel.position_2d(), blur))
    pass.draw_quads(
      evening.stems,
      :alpha,
      reed => reed.quad(sky.time),
      (pixel, reed) => reed.color_at(pixel.position_2d(), sky, blur),
    )
    silhouette.draw_specks(edit pass, shapes, evening.starlings.sparseness, blur)
    pass.fill_with_alpha(:alpha, pixel => marsh.mist(sky, pixel.position_2d()))
    falcon_drawing.draw(edit pass, evening.hunter, sky.time, viewing.lag, blur)
    if close_up is some(texture) { binoculars.draw(edit pass, texture, shapes, blur) }
  })

  frame.render_to_screen(
    black,
    (edit pass) => pass.fill(pixel => develop(scene, pixel) * viewing.light.powi(2)),
  )
}

// Darkens the corners, and adds a trace of grain so that the sky shows no bands.
fn develop(scene: Texture, pixel: Fragment) -> Rgb {
  vignette = 1 - (pixel.uv - 0.5).length_squared().powi(2) * 1.3
  grain = 0.99 + random(pixel.row() *% 16_384 +% pixel.column()) * 0.02
  pixel.sample(scene, pixel.uv).rgb() * (vignette * grain)
}
