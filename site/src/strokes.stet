// Soft lines of light.
import gpu
import graphics { RenderPass }
import shading { Quad, Rgba, Vec2, smoothstep }
import ./outline

pub data Stroke { from: Vec2, to: Vec2, radius: F32, color: Rgba }

// `blur` is the width of a pixel.
pub fn draw(edit pass: RenderPass, strokes: gpu.Buffer<Stroke>, blur: F32) {
  pass.draw_quads(
    strokes,
    :alpha,
    line => Quad.stroke(line.from, line.to, line.radius + blur),
    (pixel, line) => {
      outside = outline.limb(pixel.position_2d(), line.from, line.to, line.radius, line.radius)
      line.color.rgb().with_alpha(line.color.a * smoothstep(blur, -blur, outside))
    },
  )
}
