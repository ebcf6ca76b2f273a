// The marks that answer a touch: a ring for a tap, and an arrow for a drag.
import gpu
import graphics { RenderPass }
import shading { Quad, Vec2, smoothstep, vec2 }
import ./paper { chalk }
import ./scene { Scene }
import ./shapes { taper }

// A tap has the same `from` and `to`. `fade` runs from 0.0 to 1.0.
pub data Mark { from: Vec2, to: Vec2, fade: F32 = 0 }

pub fn Mark.step(edit self, seconds: F32) { @fade = min(@fade + seconds * 1.3, 1) }

pub fn draw(edit pass: RenderPass, mark: Mark, scene: Scene) {
  // A mark is the same size on the screen, however close the camera is.
  unit = scene.view.size.y / 32
  pass.draw_quads(
    gpu.Buffer.of([mark]),
    :alpha,
    made => Quad.square(made.from.mix(made.to, 0.5), (made.to - made.from).length() / 2 + unit * 2),
    (pixel, made) => {
      edge = made.outline((pixel.position_2d() - made.to) / unit, (made.from - made.to) / unit)
      chalk.with_alpha(scene.cover(edge * unit) * smoothstep(1, 0.3, made.fade) * 0.9)
    },
  )
}

// `at` and `tail` are measured from the mark's tip.
fn Mark.outline(self, at: Vec2, tail: Vec2) -> F32 {
  if @from == @to { return (at.length() - 0.3 - @fade.sqrt() * 1.3).abs() - 0.07 }
  (tip, back) = (Vec2.zero(), tail.normalize_or_zero())
  barbs = min(
    taper(at, tip, back.rotate(vec2(0.9, 0.6)), 0.16, 0.07),
    taper(at, tip, back.rotate(vec2(0.9, -0.6)), 0.16, 0.07),
  )
  min(taper(at, tip, tail, 0.16, 0.04), barbs)
}
