// The ghosts of the lengths that were nipped from a tree's twigs. They're square, see-through and
// edged with chalk, and no light falls on them, so that they look nothing like leaves.
import gpu
import graphics { RenderPass }
import shading { Quad, Rgb, Vec2, smoothstep, srgb, vec2 }
import ../rules/kin { Kin }
import ../rules/tree { Tree }
import ./acacia { Acacia }
import ./stage { meters }

const chalk = srgb(0xfffdf4)
const thickness: F32 = 0.12

// Each giraffe's red, green and blue, which are far from a leaf's green, amber and plum.
pub table color_of(kin: Kin) -> (u8, u8, u8) {
  :mosi  => (0x22, 0x3c, 0xe0)
  :zuri  => (0xf2, 0x24, 0x18)
  :amani => (0x10, 0xd4, 0xf0)
  :jabu  => (0x1c, 0x1a, 0x22)
  :nia   => (0xb0, 0x70, 0xff)
  :pip   => (0xff, 0xf6, 0x3c)
}

pub fn paint_of(kin: Kin) -> Rgb {
  (red, green, blue) = color_of(kin)
  srgb((u32(red) << 16) | (u32(green) << 8) | u32(blue))
}

// A box on the tree's cutout.
pub data Ghost { center: Vec2, size: Vec2, color: Rgb }

// Each runs from where its twig ended before the cut to where it ended after. It hangs from the
// twig's height, so that none of it is over the head of the giraffe that cut it. The short
// ones come last, so that no long one hides them.
pub fn of_tree(tree: Tree) -> List<Ghost> {
  ghosts = tree.diary.cuts.map(cut => {
    twig = tree.crown.twigs[cut.twig]
    (outer, inner) = (meters(twig.offset_after(cut.nip - 1)), meters(twig.offset_after(cut.nip)))
    Ghost {
      center: vec2((outer + inner) / 2, meters(twig.height) - thickness / 2),
      // A twig beside the trunk loses next to nothing, but its cut still shows.
      size: vec2(max((outer - inner).abs(), 0.07), thickness),
      color: paint_of(cut.kin),
    }
  })

  ghosts.sorted_by(ghost => -ghost.size.x)
}

pub fn draw(edit pass: RenderPass, tree: Acacia, ghosts: [Ghost]) {
  if ghosts.is_empty() { return }
  pass.draw_quads(
    gpu.Buffer.of(ghosts),
    :alpha,
    ghost => Quad.rectangle(
      tree.cutout.to_picture(tree.bent(ghost.center)),
      ghost.size * tree.cutout.scale,
      0,
    ),
    (pixel, ghost) => {
      inset = pixel.uv.min(vec2(1, 1) - pixel.uv) * ghost.size
      rim = smoothstep(0.022, 0.012, min(inset.x, inset.y))
      ghost.color.mix(chalk, rim * 0.6).with_alpha(0.8 * tree.opacity())
    },
  )
}
