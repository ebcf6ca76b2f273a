// The savanna as the viewer meets it. This ticks the rules ten times a second, moves the picture
// smoothly in between, and grants the viewer's wishes.
import shading { Vec2, vec2 }
import ./aim
import ./camera { Camera, Clearing, Shot }
import ./picture/figure { Figure }
import ./picture/marks { Mark }
import ./picture/scene { Scene }
import ./picture/stage { meters }
import ./planting
import ./press { Press }
import ./rules/kin { Kin }
import ./rules/plain { Spot, ticks_per_second }
import ./rules/savanna { Savanna }
import ./rules/tree { Tree }
import ./shots
import ./story { Story }
import ./touch { Sight, Wish }

// The page opens on a herd that's already at work.
const opening_ticks = 45 * ticks_per_second
const steps_in_a_hurry = 6

// What the viewer is watching. A giraffe is followed, and a tree has its diary open.
pub type Subject = whole_plain | giraffe(Kin) | tree(number: Int)

// `between` is how far the picture has come from the tick before last to the last, from 0.0 to 1.0.
// `clearing` is where the page has room for a tree that's being read.
pub type World {
  pub readonly savanna: Savanna,
  pub readonly figures: List<Figure>,
  pub readonly between: F32 = 0,
  pub readonly mark: Mark? = none,
  pub readonly subject: Subject = :whole_plain,
  pub readonly is_hurrying: Bool = false,
  pub readonly story: Story = Story(),
  pub camera: Camera = Camera(),
  pub clearing: Clearing = Clearing { top_left: Vec2.zero(), size: vec2(1, 1) },
  press: Press = :unpressed,
  seconds: F64 = 0.0,
  blown: Vec2 = Vec2.zero(),
}

pub fn World.new(seed: u32) -> World {
  var savanna = Savanna.new(seed)
  for _ in 0..opening_ticks { savanna.tick() }
  figures = savanna.herd.map(giraffe => Figure.new(giraffe, savanna.woodland))
  World { savanna, figures }
}

pub fn World.followed(self) -> Kin? {
  if @subject is :giraffe(kin) { kin } else { none }
}

pub fn World.tree_being_read(self) -> read Tree? {
  :tree(number) = @subject else return none
  @savanna.woodland.tree_numbered(number)
}

pub fn World.has_subject(self) -> Bool { @subject != :whole_plain }

// It's in meters a second.
fn World.wind(self) -> Vec2 {
  wind = @savanna.weather.wind()
  vec2(meters(wind.east), meters(wind.north)) * F32(ticks_per_second)
}

pub fn World.scene(self, pixels_high: Int) -> Scene {
  view = @camera.view()
  Scene.new(view, view.size.y / F32(pixels_high), @seconds, @wind(), @blown)
}

pub fn World.sight(self) -> Sight {
  Sight {
    camera: @camera,
    // The size of a pixel makes no difference to where things are.
    scene: @scene(1),
    between: @between,
    figures: @figures,
    woodland: @savanna.woodland,
    being_read: @tree_being_read()?.place,
  }
}

pub fn World.step(edit self, seconds: F32) {
  for _ in 0..(if @is_hurrying { steps_in_a_hurry } else { 1 }) { @step_savanna(seconds) }
  @step_view(seconds)
}

fn World.step_savanna(edit self, seconds: F32) {
  @seconds += seconds
  @blown += @wind() * seconds
  @between += seconds * F32(ticks_per_second)
  while @between >= 1 {
    @between -= 1
    @savanna.tick()
    @story.narrate(@savanna, @followed())
    for made in @savanna.choices {
      if made.is_together { @figures[Int(made.kin)].show_fondness() }
    }
  }

  if @subject is :tree(_) and @tree_being_read() is none {
    @watch(:whole_plain)
    @story.tell(story.diary_has_gone)
  }

  for k, giraffe in @savanna.herd {
    @figures[k].follow(giraffe, @savanna.woodland, @between, seconds)
  }
}

// The camera, the story and the marks keep the viewer's time, however fast the savanna is going.
fn World.step_view(edit self, seconds: F32) {
  @story.step(seconds)
  if edit @mark is some(mark) { mark.step(seconds) }
  @camera.step(@shot(), seconds)
}

fn World.shot(self) -> Shot {
  if @tree_being_read() is some(tree) { return shots.of_tree(tree, @clearing) }
  if @followed() is some(kin) {
    shots.of_giraffe(@figures[Int(kin)])
  } else {
    shots.of_herd(@figures)
  }
}

pub fn World.grant(edit self, wish: Wish) {
  match wish {
    :press(at) => @press = :on(@sight().target_at(@camera.to_picture(at)))
    :hold => @hold()
    :tap(_) | :drag(_, _) if @press == :spent => {}
    :tap(at) => @tap(@camera.to_picture(at))
    :drag(from, to) => @drag(@camera.to_picture(from), @camera.to_picture(to))
    :turn_wind(angle) => {
      weather = @savanna.weather
      @turn_wind(weather.wanted_angle + angle, weather.wanted_strength)
    }
    :blow_harder(amount) => @blow_harder(amount)
    :tickle_a_tree => @tickle_a_tree()
    :plant_a_grove => @story.tell(story.of_planting(planting.find_room(edit @savanna, @camera)))
    :steer(at, moved, scale) => @steer(at, moved, scale)
    :zoom(scale) => @steer(@camera.aim, Vec2.zero(), scale)
    :follow_the_next => @follow_the_next()
    :read_the_next => @read_the_next()
    :read(tree) => @read(tree)
    :call(kin) => @call(kin)
    :step_back => @watch(:whole_plain)
    :change_pace => @is_hurrying = not @is_hurrying
  }
}

fn World.tap(edit self, at: Vec2) {
  @mark = Mark { from: at, to: at }
  match @press.lift(@sight().target_at(at)) {
    :giraffe(kin) if @followed() == kin => @watch(:whole_plain)
    :giraffe(kin) => @follow(kin)
    :tree(place) => @tickle(place)
    :grass(place) => @story.tell(story.of_planting(planting.plant_at(edit @savanna, place)))
    :sky => {}
  }
}

fn World.hold(edit self) {
  claim identical(@savanna, old @savanna)

  place = @press.held_tree() else return
  @read(@savanna.woodland.tree_at(place)?.number else return)
  @press = :spent
}

fn World.drag(edit self, from: Vec2, to: Vec2) {
  @mark = Mark { from, to }
  (angle, strength) = touch.wind_along(to - from, @camera.view().size.y)
  @turn_wind(angle, strength)
}

fn World.turn_wind(edit self, angle: F64, strength: F64) {
  @savanna.turn_wind(angle, strength)
  @story.tell(story.wind_turned)
}

fn World.blow_harder(edit self, amount: F64) {
  was = @savanna.weather.wanted_strength
  @savanna.turn_wind(@savanna.weather.wanted_angle, was + amount)
  @story.tell(story.of_wind(was, @savanna.weather.wanted_strength))
}

fn World.tickle_a_tree(edit self) {
  if aim.tree_to_tickle(@sight(), @savanna.weather.wind()) is some(place) { @tickle(place) }
}

fn World.tickle(edit self, place: Spot) {
  is_dead = @savanna.woodland.tree_at(place) is some(tree) and tree.is_dead()
  @savanna.tickle(place)
  @story.tell(if is_dead { story.tickled_too_late } else { story.tickled })
}

// Scrolling all the way out hands the camera back, unless it would then dive at a giraffe or a
// tree.
fn World.steer(edit self, at: Vec2, moved: Vec2, scale: F32) {
  @camera.steer(at, moved, scale)
  if moved == Vec2.zero() and not @camera.is_zoomed_in() and not @has_subject() { @camera.let_go() }
}

fn World.watch(edit self, subject: Subject) {
  @subject = subject
  @camera.start_over()
}

fn World.follow_the_next(edit self) {
  @follow(Kin.all[(@followed().map(kin => Int(kin) + 1) else 0) % Kin.all.size])
}

fn World.follow(edit self, kin: Kin) {
  @watch(:giraffe(kin))
  @story.tell(story.introduction(kin))
}

fn World.read_the_next(edit self) {
  claim identical(@savanna, old @savanna)

  place = aim.tree_to_read(@sight()) else return
  @read(@savanna.woodland.tree_at(place)?.number else return)
}

fn World.read(edit self, number: Int) {
  claim identical(@savanna, old @savanna)

  if @savanna.woodland.tree_numbered(number) is none { return @story.tell(story.sender_has_gone) }
  @watch(:tree(number))
  @story.tell(story.diary_opened)
}

// The call is to the tree that's being read.
fn World.call(edit self, kin: Kin) {
  place = @tree_being_read()?.place else return
  answer = @savanna.call(kin, place)
  @story.tell(story.of_call(@savanna.herd[Int(kin)], answer))
}
