// What every shader needs to know about this moment: the light, the wind and the view.
import math { pi }
import shading { Camera2d, Rgb, Vec2, cos, noise, rgb, sin, smoothstep, srgb, vec2 }
import ./stage { horizon }

pub const day_seconds = 240.0

// The sun is up for this share of the day.
const daytime: F32 = 0.76

// `tint` is the light that falls on the plain.
pub data Light { zenith: Rgb, haze: Rgb, tint: Rgb, cloud: Rgb }
pub Light is vector

const noon = Light {
  zenith: srgb(0x6db8cf),
  haze: srgb(0xf6efd2),
  tint: rgb(1, 1, 1),
  cloud: srgb(0xfffaf0),
}

const dusk = Light {
  zenith: srgb(0x7a76b0),
  haze: srgb(0xffbf8a),
  tint: rgb(1.02, 0.68, 0.62),
  cloud: srgb(0xffc4b4),
}

const midnight = Light {
  zenith: srgb(0x151c48),
  haze: srgb(0x4a5c96),
  tint: rgb(0.11, 0.19, 0.5),
  cloud: srgb(0x5a68a0),
}

// `wind` is in meters a second, and `blown` is how far the air has moved in all. `pixel` is the
// size of one in the picture. `lamp` is where the sun is, or the moon while `is_moon` is 1.0.
pub data Scene {
  view: Camera2d,
  pixel: F32,
  time: F32,
  wind: Vec2,
  blown: Vec2,
  light: Light,
  night: F32,
  lamp: Vec2,
  is_moon: F32,
}

pub fn Scene.new(view: Camera2d, pixel: F32, seconds: F64, wind: Vec2, blown: Vec2) -> Scene {
  // The story opens in the morning.
  hour = F32((seconds / day_seconds + 0.14).floor_mod(1.0))
  is_moon = hour > daytime
  arc = (if is_moon { (hour - daytime) / (1 - daytime) } else { hour / daytime }) * pi
  elevation = if is_moon { -sin(arc) } else { sin(arc) }
  (day, night) = (smoothstep(0.08, 0.5, elevation), smoothstep(0.1, -0.55, elevation))
  Scene {
    view,
    pixel,
    // An F32 would be too coarse after some hours.
    time: F32(seconds.floor_mod(day_seconds * 30.0)),
    wind,
    blown,
    light: light_between(day, night),
    night,
    lamp: vec2(cos(arc) * 21, horizon + 1.2 - sin(arc).abs().sqrt() * 7.4),
    is_moon: if is_moon { 1 } else { 0 },
  }
}

// Orange and blue would mix to gray, so the way from dusk to night goes through violet.
fn light_between(day: F32, night: F32) -> Light {
  var light = dusk + (noon - dusk) * day + (midnight - dusk) * night
  light.tint += rgb(-0.3, -0.45, 0.3) * (night * (1 - night))
  light
}

// How a color looks in this light, on something whose foot is this far down the picture.
pub fn Scene.lit(self, color: Rgb, foot_y: F32) -> Rgb {
  (color * @light.tint).mix(@light.haze, smoothstep(-7, horizon - 3, foot_y) * 0.17)
}

// How much of a pixel a shape covers, given the distance in the picture to its edge.
pub fn Scene.cover(self, distance: F32) -> F32 { smoothstep(@pixel * 0.7, @pixel * -0.7, distance) }

// Gusts travel across the plain with the wind. This runs from 0.0 to 1.0.
pub fn Scene.gust(self, ground: Vec2) -> F32 { noise((ground - @blown * 1.5) * 0.13) }
