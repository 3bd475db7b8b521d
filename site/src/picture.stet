// Draws the world, from far to near.
import browser
import gpu
import graphics { Frame, RenderPass }
import shading { black }
import ./camera
import ./falcon_drawing
import ./marsh
import ./silhouette { Silhouette }
import ./world { World }

// Frames fall between steps, so this shows the world as it was `lag` seconds before its latest one.
pub fn draw(canvas: HTMLCanvasElement, evening: World, lag: F32) {
  frame = Frame(canvas)
  view = camera.wide_view(F32(frame.width) / F32(frame.height))
  blur = view.size.y / F32(frame.height)
  sky = evening.sky()
  frame.render_to_screen(black, (edit pass) => {
    pass.camera = view
    pass.fill(pixel => marsh.backdrop(sky, pixel.position_2d(), blur))
    pass.draw_quads(
      evening.stems,
      :alpha,
      reed => reed.quad(sky.time),
      (pixel, reed) => reed.color_at(pixel, sky, blur),
    )
    draw_starlings(edit pass, evening, lag, blur)
    falcon_drawing.draw(edit pass, evening.hunter, 2.6, sky.time - lag, lag, blur)
  })
}

fn draw_starlings(edit pass: RenderPass, evening: World, lag: F32, blur: F32) {
  birds = evening.starlings.birds
  size = 0.225 * evening.starlings.sparseness().pow(0.8)
  shapes = gpu.Buffer.filled_by(birds.size, number => {
    one = birds.items()[number]
    Silhouette { at: one.at - one.velocity * lag, size }
  })

  silhouette.draw_all(edit pass, shapes, blur)
}
