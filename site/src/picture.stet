// Draws the world, from far to near.
import browser
import graphics { Fragment, Frame, Texture }
import shading { Camera2d, Rgb, black, random, transparent }
import ./binoculars
import ./falcon_drawing
import ./marsh
import ./playback { Playback }
import ./silhouette
import ./sky { Sky }

// The captions lie over `captions_share` of the picture's height, at the top.
pub fn draw(
  canvas: HTMLCanvasElement,
  playback: Playback,
  view: Camera2d,
  has_binoculars: Bool,
  captions_share: F32,
) {
  var frame = Frame(canvas)
  evening = playback.evening
  lag = playback.lag()
  blur = view.size.y / F32(frame.height)
  sky = Sky(F32(evening.time) - lag, evening.dusk)
  shapes = silhouette.of_flock(evening.starlings, sky.time, lag)
  close_up = if has_binoculars {
    some(binoculars.render(edit frame, evening, shapes, sky))
  } else {
    none
  }

  // A bird can be far smaller than a pixel, and the screen's eight bits would round its shade away.
  scene = frame.render_to_texture(frame.width, frame.height, transparent, (edit pass) => {
    pass.camera = view
    pass.fill(pixel => marsh.backdrop(sky, evening.starlings.thickness, pixel.position_2d(), blur))
    pass.draw_quads(
      evening.stems,
      :alpha,
      reed => reed.quad(sky.time),
      (pixel, reed) => reed.color_at(pixel.position_2d(), sky, blur),
    )
    silhouette.draw_specks(edit pass, shapes, evening.starlings.sparseness, blur)
    pass.fill_with_alpha(:alpha, pixel => marsh.mist(sky, pixel.position_2d()))
    falcon_drawing.draw(edit pass, evening.hunter, sky.time, lag, blur)
    if close_up is some(texture) {
      binoculars.draw(edit pass, texture, shapes, captions_share, blur)
    }
  })

  frame.render_to_screen(
    black,
    (edit pass) => pass.fill(pixel => develop(scene, pixel) * F32(playback.light).powi(2)),
  )
}

// Darkens the corners, and adds a trace of grain so that the sky shows no bands.
fn develop(scene: Texture, pixel: Fragment) -> Rgb {
  vignette = 1 - (pixel.uv - 0.5).length_squared().powi(2) * 1.3
  grain = 0.99 + random(pixel.row() *% 16_384 +% pixel.column()) * 0.02
  pixel.sample(scene, pixel.uv).rgb() * (vignette * grain)
}
