// A tap has to agree with the paint, so these ask the shader itself where a giraffe is.
import random { Rng }
import shading { direction }
import ../rules/kin { Kin }
import ../touch
import ../world { World }
import ./figure { Figure }

// How solidly a giraffe is painted at a place in the picture, from 0.0 to 1.0.
fn paint_at(at: Vec2, figure: Figure, scene: Scene) -> F32 {
  giraffe = figure.pose(scene.time)
  own = giraffe.cutout.from_picture(at) / vec2(giraffe.facing, 1) / giraffe.height
  color_at(own, giraffe, scene)?.a else 0
}

fn tapped_at(at: Vec2, world: World, scene: Scene) -> Kin? {
  touch.giraffe_under(at, world.figures, scene.time)
}

fn any_offset(edit rng: Rng) -> Vec2 { vec2(F32(rng.float()), F32(rng.float())) - 0.5 }

// Half of these are about its head, where the parts are small.
fn somewhere_about(giraffe: Pose, edit rng: Rng) -> Vec2 {
  offset = any_offset(edit rng)
  giraffe.to_picture(
    if rng.below(2) == 0 { pose.place_in_quad(offset + 0.5) } else { giraffe.poll + offset * 0.4 }
  )
}

// Calls `check` with places on and about each giraffe, through two minutes of the savanna.
fn try_places(places_in_a_frame: Int, check: fn(World, Vec2)) {
  var world = World.new(1), rng = random.new(1), seen = Set<Text>()
  for _ in 0..2000 {
    world.step(0.06)
    for figure in world.figures {
      giraffe = figure.pose(0)
      is_turning = giraffe.facing.abs() < 0.5
      if is_turning { seen.add("turning") }
      if giraffe.pace > 0.9 { seen.add("striding") }
      if giraffe.pace < 0.1 and giraffe.tongue > 0.9 { seen.add("stretching") }
      if giraffe.disgust > 0.9 { seen.add("shaking its head") }

      // A turn is soon over, so it gets more tries.
      for _ in 0..places_in_a_frame * (if is_turning { 30 } else { 1 }) {
        check(world, somewhere_about(giraffe, edit rng))
      }
    }
  }

  expect seen.size == 4
}

// The smallest window has the largest pixels, and the widest blur.
test "a tap anywhere in a pixel that's painted with a giraffe finds a giraffe" {
  set_time_limit(5m)
  var rng = random.new(2), taps = 0
  try_places(6, (world, at) => {
    scene = world.scene(320)
    if world.figures.all(figure => paint_at(at, figure, scene) == 0) { return }
    expect tapped_at(at + any_offset(edit rng) * scene.pixel, world, scene) is not none
    taps += 1
  })

  expect taps > 10_000
}

test "where giraffes meet, a tap finds the one that's seen there" {
  set_time_limit(5m)
  var shared = 0
  try_places(6, (world, at) => {
    scene = world.scene(2000)
    painted = world.figures.filter(figure => paint_at(at, figure, scene) > 0)
    front = painted.min_by(figure => figure.ground.y) else return
    if paint_at(at, front, scene) < 1 { return }
    expect tapped_at(at, world, scene) == front.kin
    if painted.size > 1 { shared += 1 }
  })

  expect shared > 50
}

test "a tap finds a giraffe only within half a meter of its paint" {
  set_time_limit(5m)
  var taps = 0
  try_places(1, (world, at) => {
    scene = world.scene(720)
    figure = world.figures[Int(tapped_at(at, world, scene) else return)]
    around = List.filled_by(
      600,
      k => direction(F32(k) * 2.4) * (F32(k) / 600).sqrt() * 0.5 * stage.scale_at(figure.ground),
    )
    expect around.any(offset => paint_at(at + offset, figure, scene) > 0)
    taps += 1
  })

  expect taps > 2000
}
