// A giraffe's outline at one moment, as distances to the edges of its parts. Places on it are in
// units of its height, with x running the way that it faces and y running up.
import math { pi }
import shading { Quad, Vec2, cos, mix, saturate, sin, smoothstep, vec2 }
import ./shapes { melt, oval, taper }
import ./stage { Cutout }

pub const neck_root = vec2(0.065, 0.555)

// A dark line is drawn around the parts.
pub const line_width: F32 = 0.0022

// This one is in meters.
const fingertip: F32 = 0.3

// Everything that it can do fits between these corners.
const low_corner = vec2(-0.36, -0.02)
const high_corner = vec2(0.7, 1.14)

// `poll` is the top of the neck, and `gaze` is the way that the head points from there.
// `since_fond` runs from 0.0 to 1.0 after it has chosen to stay near its companion.
pub data Pose {
  cutout: Cutout,
  height: F32,
  facing: F32,
  seed: i32,
  youth: F32,
  poll: Vec2,
  gaze: Vec2,
  head_size: F32,
  stride: F32,
  pace: F32,
  tongue: F32,
  disgust: F32,
  since_fond: F32,
  time: F32,
}

// `show` takes a place on the cutout to the picture, upright or laid down as a shadow.
pub fn Pose.quad(self, show: fn(Vec2) -> Vec2) -> Quad {
  size = vec2(@height * @facing, @height)
  middle = low_corner.mix(high_corner, 0.5)
  center = show(middle * size)
  Quad {
    center,
    across: show(vec2(high_corner.x, middle.y) * size) - center,
    down: show(vec2(middle.x, high_corner.y) * size) - center,
  }
}

pub fn place_in_quad(uv: Vec2) -> Vec2 { low_corner + (high_corner - low_corner) * uv }

type Leg { top: Vec2, knee: Vec2, hoof: Vec2, girth: F32 }

// A giraffe paces, so both legs on one side swing together. `side` is 0.0 for the near ones, and
// 1.0 for the far ones.
fn Pose.pair(self, side: F32) -> (Leg, Leg) {
  phase = @stride + side * F32(pi)
  fore = @leg(vec2(0.055, 0.48), side * 0.04 - 0.005, phase, 0.006, 0.04)
  (fore, @leg(vec2(-0.165, 0.465), side * 0.05 - 0.035, phase + 0.5, -0.03, 0.048))
}

fn Pose.leg(self, top: Vec2, stance: F32, phase: F32, crook: F32, girth: F32) -> Leg {
  lift = max(cos(phase), 0) * @pace
  hoof = vec2(top.x + stance * (1 - @pace) + sin(phase) * 0.11 * @pace, 0.012 + lift * 0.04)
  Leg { top, knee: top.mix(hoof, 0.5) + vec2(crook + lift * 0.04, 0), hoof, girth }
}

fn Leg.distance(self, at: Vec2) -> F32 {
  thigh = taper(at, @top, @top.mix(@knee, 0.5), @girth, 0.02)
  bones = min(taper(at, @top, @knee, 0.022, 0.013), taper(at, @knee, @hoof, 0.011, 0.01))
  melt(melt(thigh, bones, 0.01), (at - @knee).length() - 0.015, 0.008)
}

fn Leg.hoof_distance(self, at: Vec2) -> F32 {
  max((at - @hoof + vec2(-0.002, 0.006)).length() - 0.02, @hoof.y - 0.014 - at.y)
}

pub fn Pose.legs(self, at: Vec2, side: F32) -> F32 {
  (fore, hind) = @pair(side)
  min(fore.distance(at), hind.distance(at))
}

pub fn Pose.hooves(self, at: Vec2, side: F32) -> F32 {
  (fore, hind) = @pair(side)
  min(fore.hoof_distance(at), hind.hoof_distance(at))
}

// The back slopes down from the shoulders.
pub fn Pose.body(self, at: Vec2) -> F32 {
  bob = vec2(0, sin(@stride * 2) * 0.004 * @pace)
  barrel = taper(at - bob, vec2(0.035, 0.53), vec2(-0.155, 0.485), 0.083, 0.066)
  melt(barrel, oval(at - bob, vec2(-0.05, 0.48), vec2(0.11, 0.066)), 0.02)
}

// How far up the neck a place is, from 0.0 to 1.0.
pub fn Pose.along_neck(self, at: Vec2) -> F32 {
  saturate((at - neck_root).dot(@poll - neck_root) / (@poll - neck_root).length_squared())
}

// The neck dips a little between the shoulders and the head. `raised` moves it toward the mane.
pub fn Pose.neck(self, at: Vec2, raised: F32 = 0) -> F32 {
  along = @along_neck(at)
  line = (@poll - neck_root).normalize_or_zero()
  middle =
    neck_root.mix(@poll, along) + vec2(-line.y, line.x) * (raised - along * (1 - along) * 0.07)
  (at - middle).length() - mix(0.056, 0.026 + @youth * 0.004, along * (2 - along))
}

pub fn Pose.mane(self, at: Vec2) -> F32 {
  along = @along_neck(at)
  bristles = sin(along * 110) * 0.002
  @neck(at, raised: (0.016 + bristles) * smoothstep(1, 0.9, along))
}

// A place as it is on the head, with x running from the poll to the lips at 0.1.
pub fn Pose.on_head(self, at: Vec2) -> Vec2 {
  (at - @poll).rotate(vec2(@gaze.x, -@gaze.y)) / @head_size
}

pub fn Pose.head(self, at: Vec2) -> F32 {
  face = @on_head(at)
  skull = taper(face, vec2(0.006, 0.002), vec2(0.07, -0.003), 0.033, 0.018)
  muzzle = oval(face, vec2(0.08, -0.004), vec2(0.025, 0.021))
  melt(skull, muzzle, 0.008) * @head_size
}

// The two knobs on top of the head.
pub fn Pose.ossicones(self, at: Vec2) -> F32 {
  face = @on_head(at)
  length = 0.066 - @youth * 0.01
  near = knob(face, vec2(-0.002, 0.02), vec2(-0.017, length))
  min(near, knob(face, vec2(0.012, 0.02), vec2(0.006, length + 0.002))) * @head_size
}

fn knob(at: Vec2, root: Vec2, tip: Vec2) -> F32 {
  min(taper(at, root, tip, 0.007, 0.004), (at - tip).length() - 0.008)
}

// It flicks now and then, and droops at a bitter taste.
pub fn Pose.ear(self, at: Vec2) -> F32 {
  flick = sin(@time * 0.9).powi(40) * sin(@time * 25) * 0.4
  angle = 0.5 + flick - @disgust * 0.8
  own = (@on_head(at) - vec2(-0.016, 0.015)).rotate(vec2(cos(angle), sin(angle)))
  (center, radii) = (vec2(-0.025, 0), vec2(0.028, 0.011))

  // Beyond its tip, so long an oval would seem much nearer than it is.
  max(oval(own, center, radii), (own - center).length() - radii.x) * @head_size
}

// It curls up around a twig, or hangs out after a bitter mouthful.
pub fn Pose.tongue_at(self, at: Vec2) -> F32 {
  (face, lips) = (@on_head(at), vec2(0.085, -0.013))
  middle = lips + vec2(0.032, -0.002 - @disgust * 0.006) * @tongue
  tip = middle + vec2(0.016, 0.014).mix(vec2(0.006, -0.026), @disgust) * @tongue
  min(taper(face, lips, middle, 0.006, 0.006), taper(face, middle, tip, 0.006, 0.0035)) * @head_size
}

pub fn Pose.tail(self, at: Vec2) -> F32 {
  swish = sin(@time * 2.1) * 0.02 + sin(@time * 0.7).powi(3) * 0.02
  (bend, tuft) = (vec2(-0.248 + swish * 0.3, 0.44), vec2(-0.265 + swish, 0.34))
  cord = min(taper(at, vec2(-0.208, 0.51), bend, 0.009, 0.005), taper(at, bend, tuft, 0.005, 0.004))
  min(cord, taper(at, tuft + vec2(0, -0.008), tuft + vec2(swish * 0.9, -0.07), 0.013, 0.002))
}

// The parts that are joined smoothly under one coat.
pub fn Pose.hide(self, at: Vec2) -> F32 {
  trunk = melt(melt(@body(at), @neck(at), 0.04), @head(at), 0.012)
  melt(trunk, @legs(at, 0), 0.012)
}

// Where a place on the giraffe is in the picture.
pub fn Pose.to_picture(self, at: Vec2) -> Vec2 {
  @cutout.to_picture(vec2(at.x * @facing, at.y) * @height)
}

pub fn Pose.lips(self) -> Vec2 { @to_picture(@poll + @gaze * (0.1 * @head_size)) }

// How far any part of its head can be from its poll, in the picture.
pub fn Pose.head_reach(self) -> F32 { 0.14 * @head_size * @height * @cutout.scale }

// How many meters a place in the picture is from all that's drawn of the giraffe.
fn Pose.gap_to(self, place: Vec2) -> F32 {
  at = @cutout.from_picture(place) / vec2(@facing * @height, @height)
  below = min(min(@legs(at, 1), @tail(at)), min(@hooves(at, 0), @hooves(at, 1)))
  above = min(min(@mane(at), @ossicones(at)), min(@ear(at), @tongue_at(at)))
  (min(@hide(at), min(below, above)) - line_width) * @height
}

pub fn Pose.covers(self, at: Vec2) -> Bool { @gap_to(at) <= 0 }

// Whether a place in the picture is on the giraffe, or within a fingertip of it. A turning giraffe
// is drawn narrow and a fingertip isn't, so this feels to either side for the rest of that width.
pub fn Pose.is_at(self, at: Vec2) -> Bool {
  rest = vec2(fingertip * (1 - @facing.abs()) * @cutout.scale, 0)
  [-4, -3, -2, -1, 0, 1, 2, 3, 4].any(step => @gap_to(at + rest * (F32(step) / 4)) < fingertip)
}
