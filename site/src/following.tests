// What the camera does while it follows a giraffe.
import shading { vec2 }
import ./helpers/playing { pass_seconds, tap_at }
import ./picture/stage { ground_of }
import ./rules/kin { Kin }
import ./rules/plain { Spot }
import ./touch { Wish }
import ./world { World }

const frames_a_second = 60

fn follow(edit world: World, kin: Kin) {
  world.grant(:follow_the_next)
  while world.followed() != kin { world.grant(:follow_the_next) }
}

// From its lips to its ears, and from its throat to the knobs on top.
fn shows_head(world: World, kin: Kin) -> Bool {
  pose = world.figures[Int(kin)].pose(world.scene(400).time)
  [vec2(0.105, 0), vec2(-0.07, 0.03), vec2(0, -0.035), vec2(0, 0.076)].all(
    at => world.camera.shows(pose.to_picture(pose.poll + at.rotate(pose.gaze) * pose.head_size))
  )
}

test "on an upright phone, a followed giraffe's head stays in the window while time hurries" {
  set_time_limit(120s)
  var world = World.new(1)
  kin = each(Kin.mosi, :zuri, :amani, :jabu, :nia, :pip)
  world.camera.resize(390.0 / 844.0)
  follow(edit world, kin)
  world.grant(:change_pace)
  for frame in 1..=120 * frames_a_second {
    world.step(1 / F32(frames_a_second))
    expect frame < 3 * frames_a_second or shows_head(world, kin)
  }
}

// The smallest, a phone, a laptop, and the narrowest and the widest that a screen could hold.
const windows: [(F32, F32); _] = [
  (320, 568), (568, 320), (390, 844), (1280, 720), (320, 1200), (320, 3840), (3840, 320),
]

type Start = whole_plain | in_a_corner(is_east: Bool, is_south: Bool) | reading(presses: u8)

fn start_from(edit world: World, start: Start) {
  match start {
    :whole_plain => {}
    :in_a_corner(is_east, is_south) => {
      away = vec2(if is_east { -99 } else { 99 }, if is_south { -99 } else { 99 })
      world.grant(:steer(vec2(0.5, 0.5), away, 5))
    }
    :reading(presses) => for _ in 0..=presses % 15 { world.grant(:read_the_next) }
  }

  pass_seconds(edit world, 3)
}

test "from any view, at any pace and frame rate, its head is in the window after three seconds" (
  kin: Kin,
  start: Start,
  window: u8,
  frame_rate: u8,
  hurries: [Bool; 6],
) {
  set_time_limit(5m)
  var world = World.new(1)
  (wide, high) = windows[Int(window) % windows.size]
  rate = [4, 10, 30, 60][Int(frame_rate) % 4]
  world.camera.resize(wide / high)
  start_from(edit world, start)
  follow(edit world, kin)
  for frame in 0..hurries.size * 4 * rate {
    if world.is_hurrying != hurries[frame / (4 * rate)] { world.grant(:change_pace) }
    world.step(1 / F32(rate))
    expect frame + 1 < 3 * rate or shows_head(world, kin)
  }
}

test "its head is in the window on the far side of a tree at the plain's very corner" {
  set_time_limit(120s)
  var world = World.new(1)
  corner = Spot { x: 2100, y: 0 }
  tap_at(edit world, stage.project(ground_of(corner)))
  tree = copy world.savanna.woodland.trees[15]
  expect tree.place == corner
  pass_seconds(edit world, 6)

  // Nia takes the near side.
  for wish in [Wish.read(tree.number), :call(:nia), :call(:mosi)] { world.grant(wish) }
  (wide, high) = windows[each(0..windows.size)]
  world.camera.resize(wide / high)
  follow(edit world, :mosi)
  var easternmost = 0
  for frame in 1..=60 * 10 {
    world.step(0.1)
    expect frame < 30 or shows_head(world, :mosi)
    easternmost = max(easternmost, world.savanna.herd[0].place.x)
  }

  expect easternmost > 2550
}

test "at either pace, the camera glides to a giraffe and after it, and never jumps" {
  set_time_limit(120s)
  var world = World.new(1)
  (wide, high) = windows[each(0..4)]
  world.camera.resize(wide / high)
  if each(false, true) { world.grant(:change_pace) }
  for kin in Kin.all {
    world.grant(:follow_the_next)
    way = (stage.project(world.figures[Int(kin)].ground) - world.camera.middle()).length()
    for frame in 0..10 * frames_a_second {
      was = world.camera.middle()
      world.step(1 / F32(frames_a_second))

      // A hurrying giraffe goes 0.2 in a frame.
      expect (world.camera.middle() - was).length() < 0.3 + way * 0.04 * F32(0.975).powi(frame)
    }
  }
}
