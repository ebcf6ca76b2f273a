// Where things go in the picture. A place on the ground is a Vec2 in meters, east and north. A
// place in the picture is in meters as they look at the plain's near edge, with y running down
// from there.
import shading { Vec2, random, vec2 }
import ../rules/plain { Spot }

// Things are half size this far north, and that's also where the hills begin.
const halving_distance: F32 = 52.5
const eye_height: F32 = 40
pub const horizon: F32 = -20

pub fn meters(centimeters: Int) -> F32 { F32(centimeters) / 100 }

pub fn ground_of(spot: Spot) -> Vec2 { vec2(meters(spot.x), meters(spot.y)) }

pub fn spot_of(ground: Vec2) -> Spot {
  Spot {
    x: (ground.x * 100).round().to_int_clamped(-100_000, 100_000),
    y: (ground.y * 100).round().to_int_clamped(-100_000, 100_000),
  }
}

pub fn scale_at(ground: Vec2) -> F32 { halving_distance / (halving_distance + ground.y) }

pub fn project(ground: Vec2, height: F32 = 0) -> Vec2 {
  scale = scale_at(ground)
  vec2(ground.x * scale, (scale - 1) * eye_height - height * scale)
}

// The ground that shows at a place in the picture. For the sky, it's the ground at the horizon.
pub fn ground_under(at: Vec2) -> Vec2 {
  scale = 1 + max(at.y, horizon) / eye_height
  vec2(at.x, halving_distance * (1 - scale)) / scale
}

// A part of the picture.
pub data Area { top_left: Vec2, size: Vec2 }

pub fn Area.middle(self) -> Vec2 { @top_left + @size / 2 }

pub fn Area.bottom_right(self) -> Vec2 { @top_left + @size }

// Trees and giraffes are flat, like paper cutouts that are stood up on the ground. A place on one
// is in its own meters, with y running up from its foot.
pub data Cutout { foot: Vec2, scale: F32 }

pub fn Cutout.at(ground: Vec2) -> Cutout {
  Cutout { foot: project(ground), scale: scale_at(ground) }
}

pub fn Cutout.to_picture(self, own: Vec2) -> Vec2 { @foot + vec2(own.x, -own.y) * @scale }

pub fn Cutout.from_picture(self, at: Vec2) -> Vec2 { vec2(at.x - @foot.x, @foot.y - at.y) / @scale }

// One of many random numbers from 0.0 to 1.0 that belong to a seed.
pub fn chance(seed: i32, which: i32) -> F32 { random(Int(seed *% 64 +% which)) }
