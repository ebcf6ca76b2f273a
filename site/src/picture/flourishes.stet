// The starlings that burst from a tickled tree, and the heart over a giraffe that has chosen to
// stay near its companion.
import gpu
import graphics { RenderPass }
import shading { Quad, Vec2, sin, smoothstep, srgb, vec2 }
import ./acacia { Acacia }
import ./paper { chalk }
import ./pose { Pose }
import ./scene { Scene }
import ./shapes { melt, oval, taper }
import ./stage { chance }

const birds_in_a_tree = 7
const starling_blue = srgb(0x1f5fc0)
const starling_breast = srgb(0xf08a3c)
const rose = srgb(0xe8456b)

// `size` is negative for one that's flying west.
pub data Bird { at: Vec2, size: F32, wingbeat: F32, opacity: F32 }

pub fn birds_of(tree: Acacia) -> List<Bird> {
  if tree.since_tickled >= 1 { return [] }
  List.filled_by(birds_in_a_tree, k => {
    (way, flown) = (F32(k) - 2.8, tree.since_tickled * (0.7 + chance(tree.seed, i32(k)) * 0.6))
    own = vec2(
      way * (0.6 + flown * 2.2),
      tree.height - 0.6 + flown.sqrt() * (4.5 - way.abs() * 0.7),
    )
    Bird {
      at: tree.cutout.to_picture(own * tree.size()),
      size: way.sign() * 0.5 * tree.cutout.scale,
      wingbeat: sin(tree.time * 17 + F32(k) * 2),
      opacity: smoothstep(1, 0.75, tree.since_tickled),
    }
  })
}

pub fn draw_birds(edit pass: RenderPass, tree: Acacia, scene: Scene) {
  birds = birds_of(tree)
  if birds.is_empty() { return }
  pass.draw_quads(
    gpu.Buffer.of(birds),
    :alpha,
    bird => Quad { center: bird.at, across: vec2(bird.size, 0), down: vec2(0, -bird.size.abs()) },
    (pixel, bird) => {
      at = pixel.uv * 2 - 1
      body = melt(
        taper(at, vec2(0.15, 0), vec2(-0.85, -0.12), 0.24, 0.04),
        oval(at, vec2(0.48, 0.14), vec2(0.22, 0.17)),
        0.1,
      )
      wing = taper(at, vec2(0.05, 0.05), vec2(-0.3, bird.wingbeat * 0.85), 0.22, 0.04)
      beak = taper(at, vec2(0.6, 0.14), vec2(0.9, 0.12), 0.06, 0.01)
      color = if wing > 0 and at.y < -0.04 and at.x > -0.3 {
        starling_breast
      } else {
        starling_blue
      }

      scene.lit(color, 0)
        .with_alpha(scene.cover(min(min(body, wing), beak) * bird.size.abs()) * bird.opacity)
    },
  )
}

// The heart swells, floats up from the giraffe's head, and fades.
pub fn heart_quad(giraffe: Pose) -> Quad {
  above = giraffe.to_picture(giraffe.poll + vec2(0, 0.12))
  risen = vec2(sin(giraffe.since_fond * 9) * 0.12, -0.4 - giraffe.since_fond) * giraffe.cutout.scale
  Quad.square(above + risen, smoothstep(0, 0.12, giraffe.since_fond) * 0.42 * giraffe.cutout.scale)
}

pub fn draw_heart(edit pass: RenderPass, giraffe: Pose, scene: Scene) {
  if giraffe.since_fond >= 1 { return }
  pass.draw_quads(
    gpu.Buffer.of([giraffe]),
    :alpha,
    posed => heart_quad(posed),
    (pixel, posed) => {
      at = vec2((pixel.uv.x * 2 - 1).abs(), pixel.uv.y * 2 - 1)
      edge = taper(at, vec2(0.36, -0.3), vec2(0, 0.62), 0.42, 0.05) * 0.42 * posed.cutout.scale
      color = chalk.mix(rose, scene.cover(edge))
      color.with_alpha(scene.cover(edge - 0.045) * smoothstep(1, 0.7, posed.since_fond))
    },
  )
}
