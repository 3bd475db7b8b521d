// Draws the world, from far to near.
import browser
import graphics { Frame }
import shading { black }
import ./camera
import ./marsh
import ./world { World }

pub fn draw(canvas: HTMLCanvasElement, evening: World) {
  frame = Frame(canvas)
  view = camera.wide_view(F32(frame.width) / F32(frame.height))
  blur = view.size.y / F32(frame.height)
  sky = evening.sky()
  frame.render_to_screen(black, (edit pass) => {
    pass.camera = view
    pass.fill(pixel => marsh.backdrop(sky, pixel.position_2d(), blur))
    pass.draw_quads(
      evening.stems,
      :alpha,
      reed => reed.quad(sky.time),
      (pixel, reed) => reed.color_at(pixel, sky, blur),
    )
  })
}
