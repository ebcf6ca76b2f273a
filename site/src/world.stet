// The savanna as the viewer meets it. The rules tick ten times a second, and this moves the picture
// smoothly in between.
import shading { Vec2, vec2 }
import ./camera { Camera }
import ./picture/figure { Figure }
import ./picture/scene { Scene }
import ./picture/stage { meters }
import ./rules/plain { ticks_per_second }
import ./rules/savanna { Savanna }

// The page opens on a herd that's already at work.
const opening_ticks = 45 * ticks_per_second

// `between` is how far the picture has come from the tick before last to the last, from 0.0 to 1.0.
pub type World {
  pub readonly savanna: Savanna,
  pub readonly figures: List<Figure>,
  pub readonly between: F32 = 0,
  pub camera: Camera = Camera(),
  seconds: F64 = 0.0,
  blown: Vec2 = Vec2.zero(),
}

pub fn World.new(seed: u32) -> World {
  var savanna = Savanna.new(seed)
  for _ in 0..opening_ticks { savanna.tick() }
  figures = savanna.herd.map(giraffe => Figure.new(giraffe, savanna.woodland))
  World { savanna, figures }
}

pub fn World.step(edit self, seconds: F32) {
  @seconds += seconds
  @blown += @wind() * seconds
  @between += seconds * F32(ticks_per_second)
  while @between >= 1 {
    @between -= 1
    @savanna.tick()
  }

  for k, giraffe in @savanna.herd {
    @figures[k].follow(giraffe, @savanna.woodland, @between, seconds)
  }
}

// It's in meters a second.
fn World.wind(self) -> Vec2 {
  wind = @savanna.weather.wind()
  vec2(meters(wind.east), meters(wind.north)) * F32(ticks_per_second)
}

pub fn World.scene(self, pixels_high: Int) -> Scene {
  view = @camera.view()
  Scene.new(view, view.size.y / F32(pixels_high), @seconds, @wind(), @blown)
}
