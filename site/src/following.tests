// What the camera does while it follows a giraffe.
import shading { Vec2, vec2 }
import ./rules/kin { Kin }
import ./world { World }

const frames_a_second = 60

fn follow(edit world: World, kin: Kin) {
  world.grant(:follow_the_next)
  while world.followed != kin { world.grant(:follow_the_next) }
}

// From its lips to its ears, and from its throat to the knobs on top.
fn shows_head(world: World, kin: Kin) -> Bool {
  pose = world.figures[Int(kin)].pose(world.scene(400).time)
  [vec2(0.105, 0), vec2(-0.07, 0.03), vec2(0, -0.035), vec2(0, 0.076)].all(
    at => world.camera.shows(pose.to_picture(pose.poll + at.rotate(pose.gaze) * pose.head_size))
  )
}

test "on an upright phone, a followed giraffe's head stays in the window while time hurries" {
  set_time_limit(120s)
  var world = World.new(1)
  kin = each(Kin.mosi, :zuri, :amani, :jabu, :nia, :pip)
  world.camera.resize(390.0 / 844.0)
  follow(edit world, kin)
  world.grant(:change_pace)
  for frame in 1..=120 * frames_a_second {
    world.step(1 / F32(frames_a_second))
    expect frame < 3 * frames_a_second or shows_head(world, kin)
  }
}
