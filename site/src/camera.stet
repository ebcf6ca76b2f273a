// Which part of the picture the window shows. The viewer steers it, or else it glides into a shot.
import shading { Camera2d, Vec2, clamp, exp, mix, vec2 }
import ./picture/stage { Area }

// The plain's near edge is 42 meters wide, and the crown of a tree at each end reaches beyond that.
const plain_width: F32 = 51

// The least height runs from just above the noon sun to 3 meters below the plain's near edge. With
// more than the most, the giraffes would be tiny, so a narrow window shows a part of the plain.
const least_height: F32 = 31.5
const most_height: F32 = 42

// At any height, this line of the picture is this far down it, so the sky and the grass in front
// share the extra room.
const fixed_line: F32 = -14.1
const share_above_line: F32 = 0.45

const closest_zoom: F32 = 5

// A little more than a glide falls behind a giraffe that's walking at the usual pace.
const leash: F32 = 1.2

// To put a tree at the picture's edge in the middle of a clearing, over half of the view may have
// to lie beyond that edge.
const framing_overhang = vec2(0.6, 0.6)

// Places in the window run from (0, 0) to (1, 1).
pub const window_middle = vec2(0.5, 0.5)

// The part of the window that the page's cards and controls leave clear.
pub data Clearing { top_left: Vec2, size: Vec2 }

fn Clearing.middle(self) -> Vec2 { @top_left + @size / 2 }

// The view keeps near its shoulders, is about `view_height` tall, and holds all of its head.
pub data Walker { shoulders: Vec2, view_height: F32, head: Vec2, head_radius: F32 }

// A wide shot shows all that it can, so its middle only matters in a narrow window.
pub type Shot = wide(middle: Vec2) | tracking(Walker) | framing(Area, Clearing)

// How quickly the camera closes on it.
table briskness(shot: Shot) -> F32 {
  :wide(_) or :tracking(_) => 2
  :framing(_, _)           => 4
}

// The view is around `center`, as far as the bounds allow. `overhang` is the share of it that may
// lie beyond them.
data Position { center: Vec2 = Vec2.zero(), zoom: F32 = 1, overhang: Vec2 = Vec2.zero() }

// `aspect` is the window's width over its height. `way_left` is the share of the glide into this
// shot that's still to come. `aim` is the place in the window that the keys take for its middle.
// The camera `is_steered` once the viewer has zoomed or panned it, and then stays where it's put.
pub type Camera {
  aspect: F32 = 1.6,
  position: Position = Position {},
  way_left: F32 = 1,
  pub readonly aim: Vec2 = window_middle,
  pub readonly is_steered: Bool = false,
}

pub fn Camera.new() -> Camera { Camera {} }

pub fn Camera.resize(edit self, aspect: F32) { @aspect = max(aspect, 0.1) }

// All that shows, unless the view overhangs it.
fn Camera.bounds(self) -> Area {
  height = clamp(plain_width / @aspect, least_height, most_height)
  size = vec2(max(height * @aspect, plain_width), height)
  Area { top_left: vec2(size.x / -2, fixed_line - height * share_above_line), size }
}

fn Camera.size_at(self, zoom: F32) -> Vec2 { vec2(@aspect, 1) * (@bounds().size.y / zoom) }

fn Camera.view_from(self, position: Position) -> Camera2d {
  (bounds, size) = (@bounds(), @size_at(position.zoom))
  slack = size * position.overhang
  top_left = (position.center - size / 2).min(bounds.bottom_right() - size + slack)
    .max(bounds.top_left - slack)
  Camera2d { top_left, size }
}

fn middle_of(view: Camera2d) -> Vec2 { view.top_left + window_middle * view.size }

pub fn Camera.view(self) -> Camera2d { @view_from(@position) }

pub fn Camera.to_picture(self, at: Vec2) -> Vec2 { @view().top_left + at * @view().size }

pub fn Camera.to_window(self, at: Vec2) -> Vec2 { (at - @view().top_left) / @view().size }

// The place in the picture that the keys aim at.
pub fn Camera.middle(self) -> Vec2 { @to_picture(@aim) }

pub fn Camera.shows(self, at: Vec2) -> Bool {
  uv = @to_window(at)
  0 < uv.x < 1 and 0 < uv.y < 1
}

pub fn Camera.is_zoomed_in(self) -> Bool { @position.zoom > 1 }

// Zooms and pans, so that what was under the fingers stays under them.
pub fn Camera.steer(edit self, at: Vec2, moved: Vec2, scale: F32) {
  held = @to_picture(at - moved)
  @position.zoom = clamp(@position.zoom * scale, 1, closest_zoom)
  @position.center = held + (window_middle - at) * @view().size
  @is_steered = true
}

// It goes back to the shot that it was taking.
pub fn Camera.let_go(edit self) { @is_steered = false }

// The next shot is of something new, and the glide into it starts from where the camera is.
pub fn Camera.start_over(edit self) { self = Camera { aspect: @aspect, position: @position } }

pub fn Camera.step(edit self, shot: Shot, seconds: F32) {
  @aim = if shot is :framing(_, clearing) { clearing.middle() } else { window_middle }
  if @is_steered { return }
  progress = 1 - exp(seconds * -briskness(shot))
  @way_left *= 1 - progress
  @position = match shot {
    :wide(middle) => @glided(middle, 1, progress)
    :tracking(walker) => @tracking(walker, progress)
    :framing(area, clearing) => @framing(area, clearing, progress)
  }
}

// Some of the way from here to a center and a zoom, and back within bounds.
fn Camera.glided(self, center: Vec2, zoom: F32, progress: F32) -> Position {
  Position {
    center: middle_of(@view()).mix(center, progress),
    zoom: mix(@position.zoom, zoom, progress),
    overhang: @position.overhang * (1 - progress),
  }
}

fn Camera.tracking(self, walker: Walker, progress: F32) -> Position {
  // A narrow window stands farther back, so that the walker fits across it too.
  bounds = @bounds()
  zoom = bounds.size.y / walker.view_height * min(@aspect * 1.2, 1)
  var next = @glided(walker.shoulders, clamp(zoom, 1, closest_zoom), progress)

  // A glide would fall behind in a hurry, so a leash pulls it on. That pays out as much slack as a
  // glide across the whole picture would still need, so it never cuts one short.
  (slack, size) = (bounds.size * @way_left, @size_at(next.zoom))
  next.center = nearest_within(next.center, slack + leash, walker.shoulders)

  // The head keeps a twentieth of the window from its edges, even if that's out of bounds.
  room = (size * 0.45 - walker.head_radius).max(Vec2.zero())
  next.center = nearest_within(middle_of(@view_from(next)), slack + room, walker.head)
  beyond = (next.center - bounds.top_left - bounds.size / 2).abs() - (bounds.size - size) / 2
  next.overhang = next.overhang.max(beyond / size)
  next
}

fn nearest_within(from: Vec2, reach: Vec2, of: Vec2) -> Vec2 {
  from.min(of + reach).max(of - reach)
}

fn Camera.framing(self, area: Area, clearing: Clearing, progress: F32) -> Position {
  needed = area.size / clearing.size
  zoom = clamp(@bounds().size.y / max(needed.x / @aspect, needed.y), 1, closest_zoom)
  center = area.middle() + (window_middle - clearing.middle()) * @size_at(zoom)
  Position { ..@glided(center, zoom, progress), overhang: framing_overhang }
}
