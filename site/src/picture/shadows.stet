// Shadows are drawn first, into a texture of how much light is blocked, so that where two overlap
// the ground is no darker.
import gpu
import graphics { RenderPass, Texture }
import shading { Quad, Vec2, rgb, rgba, smoothstep, vec2, white }
import ./acacia { Acacia, Sprig }
import ./foliage
import ./pose { Pose }
import ./scene { Scene }
import ./stage { Cutout }

// Where the shadow of a place on a cutout falls. The sun is behind, so that's toward the viewer.
pub fn cast(cutout: Cutout, own: Vec2, scene: Scene) -> Vec2 {
  cutout.foot
    + vec2(own.x - own.y * scene.lamp.x * 0.022, max(own.y, 0) * 0.2 * cutout.scale) * cutout.scale
}

pub fn draw_tree(edit pass: RenderPass, tree: Acacia, sprigs: gpu.Buffer<Sprig>, scene: Scene) {
  pass.draw_quads(
    sprigs,
    :max,
    sprig => {
      radius = foliage.tuft_radius(tree, sprig) * tree.cutout.scale
      Quad {
        center: cast(tree.cutout, tree.bent(sprig.tip), scene),
        across: vec2(radius * 1.2, 0),
        down: vec2(0, radius * 0.42),
      }
    },
    (pixel, _) => rgba(smoothstep(0.5, 0.35, (pixel.uv - 0.5).length()), 0, 0, 1),
  )
  pass.draw_quads(
    gpu.Buffer.of(tree.limbs()),
    :max,
    stick => Quad.stroke(
      cast(tree.cutout, tree.bent(stick.from), scene),
      cast(tree.cutout, tree.bent(stick.to), scene),
      stick.to_radius * tree.size() * tree.cutout.scale,
    ),
    (pixel, _) => rgba(smoothstep(0.5, 0.25, (pixel.uv.y - 0.5).abs()) * tree.opacity(), 0, 0, 1),
  )
  draw_pool(edit pass, tree, scene)
}

// The trunk's own shadow is too thin to see, so a pool of shade joins its foot to the crown's.
fn draw_pool(edit pass: RenderPass, tree: Acacia, scene: Scene) {
  pass.draw_quads(
    gpu.Buffer.of([tree]),
    :max,
    shape => {
      size = shape.size() * shape.cutout.scale
      middle = cast(shape.cutout, shape.bent(vec2(0, 1.1)), scene)
      Quad {
        center: middle,
        across: vec2(size * 1.3, 0),
        down: middle - shape.cutout.foot + vec2(0, size * 0.24),
      }
    },
    (pixel, shape) => rgba(
      smoothstep(0.5, 0.42, (pixel.uv - 0.5).length()) * shape.opacity(),
      0,
      0,
      1,
    ),
  )
}

pub fn draw_giraffe(edit pass: RenderPass, giraffe: Pose, scene: Scene) {
  pass.draw_quads(
    gpu.Buffer.of([giraffe]),
    :max,
    posed => posed.quad(own => cast(posed.cutout, own, scene)),
    (pixel, posed) => {
      at = pose.place_in_quad(pixel.uv)
      rgba(smoothstep(0.025, 0, min(posed.hide(at), posed.legs(at, 1))), 0, 0, 1)
    },
  )
}

// They fade as the sun or the moon nears the hills, so they don't jump when one takes over.
pub fn lay_on_ground(edit pass: RenderPass, blocked: Texture, scene: Scene) {
  strength = smoothstep(21, 19, scene.lamp.x.abs())
  pass.fill_with_alpha(:multiply, pixel => {
    white.mix(rgb(0.52, 0.64, 0.72), pixel.sample(blocked, pixel.uv).r * strength).opaque()
  })
}
