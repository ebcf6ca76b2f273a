// The wind, which is the same all over the plain, apart from small eddies.
import math { pi, tau }
import shading { noise, vec2 }
import ./plain { Spot }

pub const fastest = 45
pub const strongest_eddy = 6

pub type Speed = Int where -fastest <= it <= fastest
pub type Eddy = Int where -strongest_eddy <= it <= strongest_eddy

// How far the air moves in a tick. It's never so calm that an eddy could carry a scent upwind.
pub data Wind { east: Speed, north: Speed } where east.abs() >= 9 or north.abs() >= 9

// `angle` is the way that it blows, counterclockwise from the east, and `strength` runs from 0.0
// for a breath to 1.0 for a stiff breeze.
pub fn Wind.new(angle: F64, strength: F64) -> Wind {
  speed = 15.0 + 30.0 * strength.clamp(0.0, 1.0)
  Wind {
    east: (angle.cos() * speed).round().to_int_clamped(-fastest, fastest),
    north: (angle.sin() * speed).round().to_int_clamped(-fastest, fastest),
  }
}

// It's positive if `to` is downwind of `from`, and negative if it's upwind.
pub fn Wind.along(self, from: Spot, to: Spot) -> Int {
  (to.x - from.x) * @east + (to.y - from.y) * @north
}

// Neighboring places have similar eddies, so a trail of scent meanders and doesn't scatter.
pub fn eddy_at(place: Spot, tick: Int) -> (Eddy, Eddy) {
  at = vec2(F32(place.x), F32(place.y)) / 900 + F32(tick % 100_000) / 70
  (eddy_from(noise(at)), eddy_from(noise(at + 31.5)))
}

fn eddy_from(chance: F32) -> Eddy {
  ((chance - 0.5) * 20).round().to_int_clamped(-strongest_eddy, strongest_eddy)
}

// How long the wind holds to a way that the viewer chose, before it begins to wander again.
const steady_ticks = 90 * plain.ticks_per_second

// The weather turns the wind slowly, or quickly toward the way that the viewer asked for.
pub type Weather {
  pub readonly angle: F64,
  pub readonly strength: F64 = 0.4,
  pub readonly wanted_angle: F64,
  pub readonly wanted_strength: F64 = 0.4,
  ticks_since_turned: Int = 0,
}

pub fn Weather.new(angle: F64) -> Weather { Weather { angle, wanted_angle: angle } }

pub fn Weather.wind(self) -> Wind { Wind.new(@angle, @strength) }

pub fn Weather.turn(edit self, angle: F64, strength: F64) {
  (@wanted_angle, @wanted_strength) = (angle, strength.clamp(0.0, 1.0))
  @ticks_since_turned = 0
}

pub fn Weather.tick(edit self) {
  @ticks_since_turned += 1
  if @ticks_since_turned > steady_ticks {
    // It swings round, rests, and swings on.
    @wanted_angle += max((F64(@ticks_since_turned - steady_ticks) / 300.0).sin(), 0.0) * 0.003
    @wanted_strength += (0.4 - @wanted_strength) * 0.005
  }

  shortest_turn = (@wanted_angle - @angle + pi).floor_mod(tau) - pi
  @angle += shortest_turn * 0.25
  @strength += (@wanted_strength - @strength) * 0.25
}
