// Keeps the world running. The page's controls leave wishes here, and read what the world reports.
import browser
import gpu
import graphics
import page
import shading { vec2 }
import ./camera { Clearing }
import ./card { Thoughts }
import ./diary_card { Pages }
import ./heights { Ruler }
import ./painter { Painter }
import ./touch { Wish }
import ./world { World }

// A hidden tab gets no frames, and the world waits for it.
const longest_frame_ms = 250.0

pub var has_gpu: Bool? = none

// The way that the wind blows, in degrees counterclockwise from the east.
pub var wind_degrees = 0
pub var thoughts: Thoughts? = none
pub var pages: Pages? = none
pub var ruler: Ruler? = none
pub var story_line = ""
pub var is_close_up = false
pub var is_hurrying = false

var screen: HTMLCanvasElement? = none
var painter: Painter? = none
var wishes: List<Wish> = []

pub fn show_on(canvas: HTMLCanvasElement) { @screen = canvas }

pub fn ask(wish: Wish) {
  if @painter is not none { @wishes.push(wish) }
}

// A browser may take its GPU away, as after a long sleep, and then have none for a while.
task find_gpu {
  loop {
    @has_gpu = await gpu.start()
    if @has_gpu == true {
      @painter = Painter()
      await gpu.lost()
      @painter = none
    }

    await sleep(2s)
  }
}

task run_world {
  run while @screen is some(canvas)

  var world = World.new(1)
  var last_frame = await Window.next_frame()
  loop {
    now = await Window.next_frame()
    seconds = F32(min(now - last_frame, longest_frame_ms) / 1000.0)
    last_frame = now
    if @painter is some(painter) {
      graphics.resize_to_display(canvas)
      world.camera.resize(F32(canvas.width) / F32(max(canvas.height, 1)))
      for wish in replace(edit @wishes, []) { world.grant(wish) }
      if world.subject is :tree(_) and clearing() is some(part) { world.clearing = part }
      world.step(seconds)
      painter.draw(world, canvas)
      report(world)
    }
  }
}

// The styles lay out the page, so it's they that say where there's room for a tree.
fn clearing() -> Clearing? {
  (window, box) = (try page.rect("canvas"), try page.rect(".clearing"))
  size = vec2(F32(window.width), F32(window.height))
  if box.width < 1.0 or box.height < 1.0 { return none }
  Clearing {
    top_left: vec2(F32(box.x), F32(box.y)) / size,
    size: vec2(F32(box.width), F32(box.height)) / size,
  }
}

fn report(world: World) {
  @wind_degrees = world.savanna.weather.angle.to_degrees().round().to_int_clamped()
  @thoughts = world.followed()
    .map(kin => Thoughts.of(world.savanna.herd[Int(kin)], world.savanna.woodland.gone))
  @pages = world.tree_being_read().map(tree => Pages.of(tree, world.savanna.herd))
  @ruler = world.tree_being_read()
    .map(tree => Ruler.beside(tree, world.camera.view(), F64(Window.size().1)))
  @story_line = world.story.line
  @is_close_up = world.has_subject() or world.camera.is_steered
  @is_hurrying = world.is_hurrying
}
