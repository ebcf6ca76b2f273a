// Draws the world, from the back to the front.
import browser
import gpu
import graphics { Frame }
import shading { black }
import ./picture/ground { Tussock }
import ./picture/paper
import ./world { World }

// This holds all that's kept on the GPU, so the world goes on as it was if the GPU is lost.
pub type Painter { grass: gpu.Buffer<Tussock> }

pub fn Painter.new() -> Painter { Painter { grass: ground.tussocks() } }

pub fn Painter.draw(self, world: World, canvas: HTMLCanvasElement) {
  var frame = Frame.new(canvas)
  scene = world.scene(frame.height)
  frame.render_to_screen(black, (edit pass) => {
    pass.camera = scene.view
    ground.draw_backdrop(edit pass, scene)
    ground.draw_grass(edit pass, @grass, scene)
    paper.draw(edit pass)
  })
}
