// How the falcon is drawn.
import gpu
import graphics { RenderPass }
import shading { Quad, Vec2, rgb, sin, smoothstep, vec2 }
import ./falcon { Falcon }
import ./outline
import ./strokes { Stroke }

const wing_length: F32 = 3
const slate = rgb(0.012, 0.011, 0.022)
const sunlit = rgb(1, 0.82, 0.55)

data Pose { at: Vec2, heading: Vec2, tuck: F32, spread: F32 }

// A rim of light keeps the falcon in sight against the flock.
pub fn draw(edit pass: RenderPass, hunter: Falcon, time: F32, lag: F32, blur: F32) {
  strokes.draw(edit pass, gpu.Buffer.of(streak(hunter)), blur)

  // It beats its wings in bursts, and glides between them.
  beat = (1 + sin(time * 21)) * smoothstep(-0.2, 0.4, sin(time * 1.9 - 1))
  pose = Pose {
    at: hunter.at - hunter.velocity() * lag,
    heading: hunter.heading_before(lag),
    tuck: hunter.tuck,
    spread: 1 - beat * 0.2,
  }

  pass.draw_quads(
    gpu.Buffer.of([pose]),
    :alpha,
    it => Quad.square(it.at, wing_length * 1.2 + blur * 2),
    (pixel, it) => {
      offset = (pixel.position_2d() - it.at) / wing_length
      outside = outline.of_falcon(
        vec2(it.heading.dot(offset), it.heading.cross(offset)),
        it.tuck,
        it.spread,
      ) * wing_length
      slate.mix(sunlit, smoothstep(-0.3 * blur, blur, outside))
        .with_alpha(smoothstep(wing_length * 0.04 + blur, 0, outside))
    },
  )
}

// The line that a dive leaves in the air.
fn streak(hunter: Falcon) -> List<Stroke> {
  var lines = List<Stroke>()
  for k in 1..hunter.trail.size {
    ((from, _), (to, tuck)) = (hunter.trail[k - 1], hunter.trail[k])
    freshness = F32(k) / F32(hunter.trail.size)
    lines.push(Stroke {
      from,
      to,
      radius: wing_length * 0.04 * freshness,
      color: sunlit.with_alpha(freshness * tuck * 0.7),
    })
  }

  lines
}
