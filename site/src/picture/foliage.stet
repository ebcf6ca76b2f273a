// Paints a tree's wood and leaves. Sweet leaves are green, bitter ones are plum, and a wary tree's
// are tipped with amber.
import gpu
import graphics { Fragment, RenderPass }
import shading { Quad, Rgb, Rgba, Vec2, direction, mix, saturate, sin, smoothstep, srgb, vec2 }
import ../rules/twig { full_twig }
import ./acacia { Acacia, Sprig, Stick }
import ./scene { Scene }
import ./stage { chance }

const bark = srgb(0x6b4a3c)
const sweet_shade = srgb(0x24614f)
const sweet_light = srgb(0x9ccb55)
const bitter_shade = srgb(0x4e2450)
const bitter_light = srgb(0xc4587e)
const dead = srgb(0xb89a68)
const warning = srgb(0xffb52e)

pub fn draw(edit pass: RenderPass, tree: Acacia, sprigs: gpu.Buffer<Sprig>, scene: Scene) {
  pass.draw_quads(
    sprigs,
    :alpha,
    sprig => stick_quad(tree, tree.wood_of(sprig)),
    (pixel, sprig) => stick_color(pixel.position_2d(), tree, tree.wood_of(sprig), scene),
  )
  pass.draw_quads(
    sprigs,
    :alpha,
    sprig => Quad.rectangle(
      tree.cutout.to_picture(tree.bent(sprig.tip - vec2(0, 0.04))),
      vec2(2.2, 1.1) * (tuft_radius(tree, sprig) * tree.cutout.scale),
      0,
    ),
    (pixel, sprig) => tuft_color(pixel.uv, tree, sprig, scene),
  )
  pass.draw_quads(
    gpu.Buffer.of(tree.limbs()),
    :alpha,
    stick => stick_quad(tree, stick),
    (pixel, stick) => stick_color(pixel.position_2d(), tree, stick, scene),
  )
  for slot in 0..full_twig {
    rank = i32(slot)
    pass.draw_quads(
      sprigs,
      :alpha,
      sprig => leaf_quad(tree, sprig, rank),
      (pixel, sprig) => leaf_color(pixel, tree, sprig, rank, scene),
    )
  }
}

fn stick_quad(tree: Acacia, stick: Stick) -> Quad {
  Quad.stroke(
    tree.cutout.to_picture(tree.bent(stick.from)),
    tree.cutout.to_picture(tree.bent(stick.to)),
    (stick.from_radius + 0.08) * tree.cutout.scale,
  )
}

fn stick_color(at: Vec2, tree: Acacia, stick: Stick, scene: Scene) -> Rgba {
  own = tree.cutout.from_picture(at)
  edge = tree.distance_to(stick, own)
  color = bark * mix(1.15, 0.55, smoothstep(0, 5, own.y))
  scene.lit(color.mix(dead, tree.withering * 0.6), tree.cutout.foot.y).with_alpha(
    scene.cover(max(edge, own.x * own.x * 0.8 - 0.08 - own.y) * tree.cutout.scale) * tree.opacity()
  )
}

// The shade behind a twig's leaves, which gives a full crown its body.
pub fn tuft_radius(tree: Acacia, sprig: Sprig) -> F32 {
  smoothstep(1, 7, sprig.leaves) * 0.44 * tree.size() * smoothstep(0.3, 0, tree.withering)
}

fn tuft_color(uv: Vec2, tree: Acacia, sprig: Sprig, scene: Scene) -> Rgba {
  edge = ((uv - 0.5).length() * 2 - 0.9) * tuft_radius(tree, sprig) * tree.cutout.scale
  color = sweet_shade.mix(bitter_shade, smoothstep(0.1, 0.55, tree.bitterness)) * 0.8
  scene.lit(color, tree.cutout.foot.y).with_alpha(scene.cover(edge) * (1 - tree.veil))
}

// A leaf's place on its twig comes from its number, so the others stay put when one is eaten.
fn leaf_quad(tree: Acacia, sprig: Sprig, rank: i32) -> Quad {
  number = (sprig.first_leaf +% rank) % 60
  seed = sprig.seed +% number *% 1013
  flutter =
    sin(tree.time * (3 + chance(seed, 1) * 3) + F32(seed % 100)) * (0.1 + tree.lean.abs() * 0.5)
  shiver = sin(tree.time * 17 + F32(seed % 100)) * (tree.wariness * 0.12 + tree.giggle() * 0.3)
  outward = direction(
    F32(number % 6) * 2.1 + F32(number % 6 / 3) + chance(seed, 2) * 0.9 + flutter + shiver
  )
  length = if F32(rank) < sprig.leaves { (0.17 + chance(seed, 3) * 0.07) * tree.size() } else { 0 }

  // A dying tree lets go of its leaves one by one.
  fall = saturate(tree.withering * 3 - chance(seed, 4) * 1.4)
  stalk = sprig.tip + vec2(sin(fall * 9 + F32(seed % 7)) * fall * 0.5, -sprig.tip.y * fall)
  half = vec2(outward.x, outward.y * 0.5) * (length * tree.cutout.scale)
  Quad {
    center: tree.cutout.to_picture(tree.bent(stalk)) + half * 1.05,
    across: half,
    down: half.normalize_or_zero().perpendicular() * (length * tree.cutout.scale * 0.42),
  }
}

fn leaf_color(pixel: Fragment, tree: Acacia, sprig: Sprig, rank: i32, scene: Scene) -> Rgba? {
  (along, across) = (pixel.uv.x * 2 - 1, pixel.uv.y * 2 - 1)
  cover = scene.cover((across.abs() - 0.9 + along * along) * 0.09 * tree.cutout.scale)
  if cover == 0 { return none }

  // The light falls on the top of the crown, and the leaves turn one at a time.
  seed = sprig.seed +% ((sprig.first_leaf +% rank) % 60) *% 1013
  upturned =
    smoothstep(-0.2, 0.2, tree.cutout.from_picture(pixel.position_2d()).y - tree.bent(sprig.tip).y)
  sunlit = saturate(
    (sprig.tip.y / tree.height).powi(3) * 0.6
      + chance(seed, 5) * 0.35
      + sprig.tip.x * 0.025
      + across.sign() * 0.04
  )
  turned =
    smoothstep(0, 0.3, tree.bitterness * 1.3 - chance(sprig.seed, 6) * 0.4 - chance(seed, 6) * 0.15)
  color = sweet_shade
    .mix(sweet_light, sunlit)
    .mix(bitter_shade.mix(bitter_light, sunlit), turned)
    .mix(dead, smoothstep(0, 0.15, tree.withering))
  tipped =
    smoothstep(0, 0.1, tree.wariness * 0.9 - chance(seed, 7)) * smoothstep(0.65, 0.9, upturned)
  scene.lit(color, tree.cutout.foot.y)
    .mix(warning * (1 - scene.night * 0.3), tipped)
    .with_alpha(cover * tree.opacity())
}
