// Draws the world, from the back to the front.
import browser
import gpu
import graphics { Frame, RenderPass }
import shading { black, transparent }
import ./picture/acacia { Acacia, Sprig }
import ./picture/amber { Wisp }
import ./picture/breeze
import ./picture/coat
import ./picture/flourishes
import ./picture/foliage
import ./picture/ghosts { Ghost }
import ./picture/ground { Tussock }
import ./picture/marks
import ./picture/paper
import ./picture/pose { Pose }
import ./picture/scene { Scene }
import ./picture/shadows
import ./picture/stage { Cutout }
import ./world { World }

// This holds all that's kept on the GPU, so the world goes on as it was if the GPU is lost.
pub type Painter { grass: gpu.Buffer<Tussock> }

pub fn Painter.new() -> Painter { Painter { grass: ground.tussocks() } }

// Something that stands on the plain. A tree's ghosts stand with it, so a giraffe that's there is
// in front of them.
type Actor = tree(Acacia, gpu.Buffer<Sprig>, List<Ghost>) | giraffe(Pose)

fn Actor.foot_y(self) -> F32 {
  match self {
    :tree(tree, _, _) => tree.cutout.foot.y
    :giraffe(giraffe) => giraffe.cutout.foot.y
  }
}

fn actors_from_far_to_near(world: World, scene: Scene) -> List<Actor> {
  var actors = world.figures.map(figure => Actor.giraffe(figure.pose(scene.time)))
  for tree in world.savanna.woodland.trees {
    var shape = Acacia.of(tree, scene, world.between)
    if world.followed() is some(kin) {
      shape.veil_if_hiding(Cutout.at(world.figures[Int(kin)].ground))
    }

    if world.tree_being_read() is some(open) and acacia.is_in_front(tree, open) { shape.veil = 1 }
    carving = if world.subject == :tree(tree.number) { ghosts.of_tree(tree) } else { [] }
    actors.push(:tree(shape, gpu.Buffer.of(acacia.sprigs(tree)), carving))
  }

  actors.sort_by(actor => actor.foot_y())
  actors
}

pub fn Painter.draw(self, world: World, canvas: HTMLCanvasElement) {
  var frame = Frame.new(canvas)
  scene = world.scene(frame.height)
  actors = actors_from_far_to_near(world, scene)
  wisps = amber.wisps_from_far_to_near(world.savanna.woodland.air, world.between)
  blocked = frame.render_to_texture(
    frame.width,
    frame.height,
    transparent,
    format: :r8,
    (edit pass) => draw_shadows(edit pass, actors, scene),
  )
  frame.render_to_screen(black, (edit pass) => {
    pass.camera = scene.view
    ground.draw_backdrop(edit pass, scene)
    ground.draw_grass(edit pass, @grass, scene)
    shadows.lay_on_ground(edit pass, blocked, scene)
    amber.draw_glow(edit pass, wisps, scene)
    draw_actors(edit pass, actors, wisps, scene)
    breeze.draw(edit pass, scene)
    draw_flourishes(edit pass, actors, scene)
    if world.mark is some(mark) { marks.draw(edit pass, mark, scene) }
    paper.draw(edit pass)
  })
}

fn draw_shadows(edit pass: RenderPass, actors: [Actor], scene: Scene) {
  pass.camera = scene.view
  for actor in actors {
    match actor {
      :tree(tree, sprigs, _) => shadows.draw_tree(edit pass, tree, sprigs, scene)
      :giraffe(giraffe) => shadows.draw_giraffe(edit pass, giraffe, scene)
    }
  }
}

// The scent drifts between the actors. It passes behind a tree that it's level with, so that it
// doesn't hide a giraffe that's browsing there.
fn draw_actors(edit pass: RenderPass, actors: [Actor], wisps: [Wisp], scene: Scene) {
  var drawn = 0
  for actor in actors {
    behind = wisps.partition_point(wisp => wisp.cutout.foot.y < actor.foot_y() + 0.6)
    amber.draw(edit pass, wisps[drawn..behind], scene)
    drawn = behind
    match actor {
      :tree(tree, sprigs, carving) => {
        foliage.draw(edit pass, tree, sprigs, scene)
        ghosts.draw(edit pass, tree, carving, scene)
      }
      :giraffe(giraffe) => coat.draw(edit pass, giraffe, scene)
    }
  }

  amber.draw(edit pass, wisps[drawn..], scene)
}

fn draw_flourishes(edit pass: RenderPass, actors: [Actor], scene: Scene) {
  for actor in actors {
    match actor {
      :tree(tree, _, _) => flourishes.draw_birds(edit pass, tree, scene)
      :giraffe(giraffe) => flourishes.draw_heart(edit pass, giraffe, scene)
    }
  }
}
