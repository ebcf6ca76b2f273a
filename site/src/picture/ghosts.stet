// The ghosts of the lengths that were nipped from a tree's twigs. Each is a bare, slender twig in
// the color of the giraffe that cut it.
import gpu
import graphics { RenderPass }
import shading { Quad, Rgb, Rgba, Vec2, mix, smoothstep, srgb, vec2 }
import ../rules/kin { Kin }
import ../rules/tree { Tree }
import ./acacia { Acacia, Stick }
import ./paper { chalk }
import ./scene { Scene }
import ./shapes { taper }
import ./stage { meters }

// In meters: the height of a ghost's box, its radius at the root and at the tip, and its outline.
const thickness: F32 = 0.18
const stoutest: F32 = 0.034
const finest: F32 = 0.006
const rim: F32 = 0.01

// Each giraffe's red, green and blue: indigo, terracotta, duck egg, charcoal, lilac and cream.
// They're far from a leaf's green, amber and plum.
pub table color_of(kin: Kin) -> (u8, u8, u8) {
  :mosi  => (0x44, 0x60, 0xb8)
  :zuri  => (0xcc, 0x52, 0x38)
  :amani => (0x84, 0xcf, 0xd4)
  :jabu  => (0x38, 0x30, 0x3c)
  :nia   => (0xc0, 0x8c, 0xcc)
  :pip   => (0xff, 0xf0, 0xb4)
}

pub fn paint_of(kin: Kin) -> Rgb {
  (red, green, blue) = color_of(kin)
  srgb((u32(red) << 16) | (u32(green) << 8) | u32(blue))
}

// The box on the tree's cutout that a ghost is cut from.
pub data Ghost { center: Vec2, size: Vec2, color: Rgb }

// Each runs from where its twig ended before the cut to where it ended after. It hangs from the
// twig's height, so that none of it is over the head of the giraffe that cut it. The short
// ones come last, so that no long one hides them.
pub fn of_tree(tree: Tree) -> List<Ghost> {
  ghosts = tree.diary.cuts.map(cut => {
    twig = tree.crown.twigs[cut.twig]
    (outer, inner) = (meters(twig.offset_after(cut.nip - 1)), meters(twig.offset_after(cut.nip)))
    Ghost {
      center: vec2((outer + inner) / 2, meters(twig.height) - thickness / 2),
      // A twig beside the trunk loses next to nothing, but its cut still shows.
      size: vec2(max((outer - inner).abs(), 0.07), thickness),
      color: paint_of(cut.kin),
    }
  })

  ghosts.sorted_by(ghost => -ghost.size.x)
}

pub fn draw(edit pass: RenderPass, tree: Acacia, ghosts: [Ghost], scene: Scene) {
  if ghosts.is_empty() { return }
  pass.draw_quads(
    gpu.Buffer.of(ghosts),
    :alpha,
    ghost => Quad.rectangle(
      tree.cutout.to_picture(tree.bent(ghost.center)),
      ghost.size * tree.cutout.scale,
      0,
    ),
    (pixel, ghost) => color_at((pixel.uv - 0.5) * vec2(1, -1) * ghost.size, ghost, tree, scene),
  )
}

// Like the wood that it was, it slopes up and away from the trunk, and thins to a point. Its places
// are measured from the ghost's center.
pub fn Ghost.stem(self) -> Stick {
  (outward, radius) = (@center.x.sign(), min(stoutest, finest + @size.x / 9))
  tip = vec2((@size.x / 2 - rim) * outward, thickness / 2 - rim - finest)
  rise = min(@size.x * 0.2, thickness - radius - 2 * rim - finest)
  Stick {
    from: vec2(radius * outward - tip.x, tip.y - max(rise, radius)),
    to: tip,
    from_radius: radius,
    to_radius: finest,
  }
}

// How far a place is from the edge of its stem, or of the shoot that forks from that.
fn Ghost.distance(self, at: Vec2) -> F32 {
  stem = @stem()
  fork = stem.from.mix(stem.to, 0.35)
  shoot = vec2(mix(stem.from.x, stem.to.x, 0.7), stem.from.y - stem.from_radius + finest)
  min(
    taper(at, stem.from, stem.to, stem.from_radius, stem.to_radius),
    taper(at, fork, shoot, stem.from_radius * 0.5, finest),
  )
}

// A pale ghost has a dark outline against the grass, and a dark one a pale outline against the
// night. The night dims them only a little, so that their colors can still be told apart.
fn color_at(at: Vec2, ghost: Ghost, tree: Acacia, scene: Scene) -> Rgba {
  // In a small picture they're a little stouter, or the outline would be all that showed.
  edge = ghost.distance(at) - max(scene.pixel / tree.cutout.scale * 0.4 - rim, 0)
  outline = if ghost.color.g > 0.2 { ghost.color * 0.2 } else { ghost.color.mix(chalk, 0.35) }
  color = outline.mix(ghost.color, scene.cover(edge * tree.cutout.scale))
  scene.lit(color, tree.cutout.foot.y)
    .mix(color, 0.75)
    .with_alpha(scene.cover((edge - rim) * tree.cutout.scale) * tree.opacity())
}
