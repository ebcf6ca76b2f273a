// Helpers that play with a World, with no page around it.
import shading { Vec2, vec2 }
import ../camera { Clearing }
import ../keys
import ../picture/acacia { Acacia }
import ../picture/stage { Cutout, ground_of }
import ../rules/helpers { is_just_tickled, tree_at }
import ../rules/plain { Spot }
import ../rules/tree { Tree }
import ../touch { Wish }
import ../world { World }

pub const opening_line =
  "A nibbled tree warns its neighbors, so the giraffes walk into the wind, ahead of the news."

pub const left_of_a_card = Clearing { top_left: vec2(0.1, 0.15), size: vec2(0.5, 0.7) }

pub fn pass_seconds(edit world: World, seconds: Int) {
  for _ in 0..seconds * 4 { world.step(0.25) }
}

// The page's world, this many seconds after it opens.
pub fn world_at(second: Int) -> World {
  var world = World.new(1)
  pass_seconds(edit world, second)
  world
}

// The same, in a window of 1280 by 720.
pub fn laptop_world_at(second: Int) -> World {
  var world = World.new(1)
  world.camera.resize(1280.0 / 720.0)
  pass_seconds(edit world, second)
  world
}

pub fn after_wishes(world: World, wishes: [Wish]) -> World {
  var after = copy world
  for wish in wishes { after.grant(wish) }
  after
}

pub fn press_keys(edit world: World, chord: Str, times: Int = 1) {
  command =
    keys.commands.first_where(command => command.keys == chord) else panic("{chord} does nothing")
  for _ in 0..times { world.grant(command.id) }
}

// The tree that T would tickle now.
pub fn tickled_by_t(world: World) -> Tree {
  var after = copy world
  press_keys(edit after, "t")
  tickled = after.savanna.woodland.trees.filter(is_just_tickled)
  [tree] = tickled else panic("it tickled {tickled.size} trees")
  tree
}

pub fn read_at(edit world: World, place: Spot) {
  world.grant(:read(tree_at(world.savanna, place).number))
}

pub fn open_tree(world: World) -> Tree { world.tree_being_read() else panic("no diary is open") }

pub fn tap_at(edit world: World, at: Vec2) { world.grant(:tap(world.camera.to_window(at))) }

// A place in the picture, this many meters east of a tree's foot and above it.
pub fn on_tree(tree: Tree, x: F32, y: F32) -> Vec2 {
  Cutout.at(ground_of(tree.place)).to_picture(vec2(x, y))
}

pub fn shape_of(world: World, tree: Tree) -> Acacia {
  Acacia.of(tree, world.scene(400), world.between)
}

// The ends of a tree's limbs and twigs, where the picture has them now.
pub fn drawn_tips(world: World, tree: Tree) -> List<Vec2> {
  shape = shape_of(world, tree)
  tips = shape.limbs().map(stick => stick.to) + acacia.sprigs(tree).map(sprig => sprig.tip)
  tips.map(tip => shape.cutout.to_picture(shape.bent(tip)))
}

// Zooms in, and moves the view until a place is as near to its middle as it will go.
pub fn aim_at(edit world: World, place: Spot, height: F32) {
  press_keys(edit world, "plus", times: 10)
  for _ in 0..120 {
    off = stage.project(ground_of(place), height) - world.camera.to_picture(vec2(0.5, 0.5))
    step = world.camera.view().size * 0.05
    if off.x.abs() > step.x {
      press_keys(edit world, if off.x < 0 { "shift+left" } else { "shift+right" })
    }

    if off.y.abs() > step.y {
      press_keys(edit world, if off.y < 0 { "shift+up" } else { "shift+down" })
    }
  }
}
