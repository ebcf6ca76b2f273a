// Which part of the picture the window shows.
import shading { Camera2d, Vec2, clamp, exp, mix, vec2 }

const plain_width: F32 = 51
const closest: F32 = 5

// A little more than a glide falls behind a giraffe that's walking at the usual pace.
const leash: F32 = 1.2

pub const window_middle = vec2(0.5, 0.5)

// `aspect` is the window's width over its height. The camera `is_steered` once the viewer has
// zoomed or panned it, and it then stays where they put it. `aim` is the place in the window that
// counts as the view's middle. `overhang` is the share of the view that may lie out of bounds.
// `way_left` is the share of its glide to a new subject that's still to come.
pub type Camera {
  aspect: F32 = 1.6,
  center: Vec2 = Vec2.zero(),
  zoom: F32 = 1,
  overhang: Vec2 = Vec2.zero(),
  way_left: F32 = 1,
  pub readonly aim: Vec2 = window_middle,
  pub readonly is_steered: Bool = false,
}

pub fn Camera.new() -> Camera { Camera {} }

pub fn Camera.resize(edit self, aspect: F32) { @aspect = max(aspect, 0.1) }

// All that may ever show. A narrow window would make it tiny, so that shows a part at a time.
fn Camera.bounds(self) -> Camera2d {
  height = clamp(plain_width / @aspect, 31.5, 42)
  size = vec2(max(height * @aspect, plain_width), height)
  Camera2d { top_left: vec2(size.x / -2, -14.1 - height * 0.45), size }
}

pub fn Camera.view(self) -> Camera2d {
  bounds = @bounds()
  size = vec2(@aspect, 1) * (bounds.size.y / @zoom)
  slack = size * @overhang
  top_left = (@center - size / 2).min(bounds.top_left + bounds.size - size + slack)
    .max(bounds.top_left - slack)
  Camera2d { top_left, size }
}

// The place in the picture for a place in the window, which runs from (0, 0) to (1, 1).
pub fn Camera.to_picture(self, at: Vec2) -> Vec2 { @view().top_left + at * @view().size }

pub fn Camera.to_window(self, at: Vec2) -> Vec2 { (at - @view().top_left) / @view().size }

pub fn Camera.middle(self) -> Vec2 { @to_picture(@aim) }

// Zooms and pans, so that what was under the fingers stays under them.
pub fn Camera.steer(edit self, at: Vec2, moved: Vec2, scale: F32) {
  held = @to_picture(at - moved)
  @zoom = clamp(@zoom * scale, 1, closest)
  @center = held + (window_middle - at) * @view().size
  @is_steered = true
}

pub fn Camera.is_zoomed_in(self) -> Bool { @zoom > 1 }

pub fn Camera.let_go(edit self) { (@is_steered, @aim, @way_left) = (false, window_middle, 1) }

// Glides toward a subject, until the view is about this tall or as tall as it can be.
pub fn Camera.glide(edit self, subject: Vec2, height: F32, seconds: F32) {
  if @is_steered { return }
  progress = 1 - exp(seconds * -2)
  @center = @middle().mix(subject, progress)
  wanted_zoom = @bounds().size.y / height * min(@aspect * 1.2, 1)
  @zoom = mix(@zoom, clamp(wanted_zoom, 1, closest), progress)
  @overhang *= 1 - progress
  @way_left *= 1 - progress
}

// After a glide, this keeps the view near a subject however fast that goes, and keeps a circle
// about its head in the window, even out of bounds. It pays out as much slack as a glide across the
// whole picture would still need, so it never cuts one short.
pub fn Camera.keep_up(edit self, subject: Vec2, head: Vec2, radius: F32) {
  if @is_steered { return }
  (bounds, size) = (@bounds(), @view().size)
  slack = bounds.size * @way_left
  @center = nearest_within(@center, slack + leash, subject)
  room = (size * 0.45 - radius).max(Vec2.zero())
  @center = nearest_within(@middle(), slack + room, head)
  beyond = (@center - bounds.top_left - bounds.size / 2).abs() - (bounds.size - size) / 2
  @overhang = @overhang.max(beyond / size)
}

fn nearest_within(from: Vec2, reach: Vec2, of: Vec2) -> Vec2 {
  from.min(of + reach).max(of - reach)
}

// Glides until a part of the picture fits in a part of the window. To get a tree at the picture's
// edge there, the view has to hang over that edge.
pub fn Camera.frame(edit self, subject: Camera2d, clearing: Camera2d, seconds: F32) {
  @aim = clearing.top_left + clearing.size / 2
  if @is_steered { return }
  needed = subject.size / clearing.size
  wanted_zoom = clamp(@bounds().size.y / max(needed.x / @aspect, needed.y), 1, closest)
  wanted_size = vec2(@aspect, 1) * (@bounds().size.y / wanted_zoom)
  wanted_center = subject.top_left + subject.size / 2 + (window_middle - @aim) * wanted_size
  progress = 1 - exp(seconds * -4)
  @center = @to_picture(window_middle).mix(wanted_center, progress)
  @zoom = mix(@zoom, wanted_zoom, progress)
  @overhang = vec2(0.6, 0.6)
}

pub fn Camera.shows(self, at: Vec2) -> Bool {
  uv = @to_window(at)
  0 < uv.x < 1 and 0 < uv.y < 1
}
