// Draws the world, from the back to the front.
import browser
import gpu
import graphics { Frame }
import shading { black, transparent }
import ./picture/acacia { Acacia }
import ./picture/foliage
import ./picture/ground { Tussock }
import ./picture/paper
import ./picture/shadows
import ./world { World }

// This holds all that's kept on the GPU, so the world goes on as it was if the GPU is lost.
pub type Painter { grass: gpu.Buffer<Tussock> }

pub fn Painter.new() -> Painter { Painter { grass: ground.tussocks() } }

pub fn Painter.draw(self, world: World, canvas: HTMLCanvasElement) {
  var frame = Frame.new(canvas)
  scene = world.scene(frame.height)
  trees = world.savanna.woodland.trees
    .map(tree => (Acacia.of(tree, scene, world.between), acacia.sprigs(tree)))
    .sorted_by(((tree, _)) => tree.cutout.foot.y)
  blocked = frame.render_to_texture(
    frame.width,
    frame.height,
    transparent,
    format: :r8,
    (edit pass) => {
      pass.camera = scene.view
      for (tree, sprigs) in trees {
        shadows.draw_tree(edit pass, tree, gpu.Buffer.of(sprigs), scene)
      }
    },
  )

  frame.render_to_screen(black, (edit pass) => {
    pass.camera = scene.view
    ground.draw_backdrop(edit pass, scene)
    ground.draw_grass(edit pass, @grass, scene)
    shadows.lay_on_ground(edit pass, blocked, scene)
    for (tree, sprigs) in trees { foliage.draw(edit pass, tree, gpu.Buffer.of(sprigs), scene) }
    paper.draw(edit pass)
  })
}
