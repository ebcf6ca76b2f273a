// The warnings. Each of the rules' puffs is an amber haze of its own width, with curls and sparks
// in it, and a faint glow on the ground shows where on the plain it is.
import gpu
import graphics { RenderPass }
import math { tau }
import shading { Quad, Rgba, Vec2, direction, noise, sin, smoothstep, srgb, vec2 }
import ../rules/air { Air, Puff, lifetime }
import ./scene { Scene }
import ./stage { Cutout, chance, ground_of, horizon, meters }

const honey = srgb(0xffac14)
const ember = srgb(0xe8780a)
const spark = srgb(0xfff0b0)
const drifting_height: F32 = 4.3

// A puff that has blown farther south than this is out of sight, and perspective would make it
// vast.
const behind_the_viewer = -2000
const sparks_in_a_wisp = 4

// `age` runs from 0.0 to 1.0 over its life.
pub data Wisp { cutout: Cutout, radius: F32, age: F32, seed: i32 }

// `between` is how far the picture has come through the last tick.
pub fn wisps_from_far_to_near(air: Air, between: F32) -> List<Wisp> {
  air.puffs
    .filter(puff => puff.place.y > behind_the_viewer)
    .map(puff => Wisp.of(puff, between))
    .sorted_by(wisp => wisp.cutout.foot.y)
}

fn Wisp.of(puff: Puff, between: F32) -> Wisp {
  Wisp {
    cutout: Cutout.at(ground_of(puff.was).mix(ground_of(puff.place), between)),
    radius: meters(puff.radius()),
    age: max(F32(puff.age) + between - 1, 0) / F32(lifetime),
    seed: i32.wrap(puff.number),
  }
}

// It also fades as it blows over the hills.
fn Wisp.strength(self) -> F32 {
  smoothstep(0, 0.06, @age) * smoothstep(1, 0.45, @age)
    * smoothstep(horizon, horizon + 2, @cutout.foot.y)
}

fn Wisp.center(self) -> Vec2 { @cutout.to_picture(vec2(0, drifting_height)) }

pub fn draw_glow(edit pass: RenderPass, wisps: [Wisp], scene: Scene) {
  pass.draw_quads(
    gpu.Buffer.of(wisps),
    :alpha,
    wisp => Quad.rectangle(
      wisp.cutout.foot,
      vec2(2, wisp.cutout.scale * 1.5) * (wisp.radius * wisp.cutout.scale),
      0,
    ),
    (pixel, wisp) => honey.with_alpha(
      smoothstep(0.5, 0.1, (pixel.uv - 0.5).length()) * wisp.strength()
        * (0.045 - scene.night * 0.03)
    ),
  )
}

pub fn draw(edit pass: RenderPass, wisps: [Wisp], scene: Scene) {
  if wisps.is_empty() { return }
  items = gpu.Buffer.of(wisps)
  pass.draw_quads(
    items,
    :alpha,
    wisp => Quad.rectangle(wisp.center(), vec2(2.3, 1.6) * (wisp.radius * wisp.cutout.scale), 0),
    (pixel, wisp) => haze(pixel.uv, pixel.position_2d(), wisp, scene),
  )
  pass.draw_quads(
    items,
    :alpha,
    wisp => curl_quad(wisp),
    (pixel, wisp) => curl(pixel.uv, wisp, scene),
  )
  for number in 0..sparks_in_a_wisp {
    which = i32(number)
    pass.draw_quads(
      items,
      :alpha,
      wisp => spark_quad(wisp, which, scene),
      (pixel, wisp) => spark.mix(honey, (pixel.uv - 0.5).length() * 2.4)
        .with_alpha(smoothstep(0.5, 0.25, (pixel.uv - 0.5).length()) * wisp.strength()),
    )
  }
}

// All the wisps share one pattern of ripples, so together they look like a single ribbon.
fn haze(uv: Vec2, at: Vec2, wisp: Wisp, scene: Scene) -> Rgba {
  flow = at - vec2(scene.blown.x, scene.blown.y * -0.5) * 0.8
  ripples = noise(vec2(flow.x * 0.22, flow.y * 1.9 + sin(flow.x * 0.8 + scene.time * 0.6) * 0.6))
  body = smoothstep(0.5, 0.12, (uv - 0.5).length()) * (0.45 + smoothstep(0.42, 0.58, ripples) * 0.7)

  // A trail that's seen end on has many more wisps in line, and would hide the giraffes.
  thinning = 1 - scene.wind.normalize_or_zero().y.powi(2) * 0.55
  honey.with_alpha(body * thinning * wisp.strength() * (0.22 - scene.night * 0.08))
}

// One wisp in three has a curl, which tumbles slowly.
fn curl_quad(wisp: Wisp) -> Quad {
  size = if chance(wisp.seed, 0) < 0.33 { (0.6 + wisp.age * 1.5) * wisp.cutout.scale } else { 0 }
  lift = (chance(wisp.seed, 1) - 0.5) * wisp.radius * wisp.cutout.scale
  Quad.rectangle(
    wisp.center() + vec2(0, lift),
    vec2(size, size),
    chance(wisp.seed, 2) * 6 + wisp.age * 7,
  )
}

fn curl(uv: Vec2, wisp: Wisp, scene: Scene) -> Rgba {
  at = (uv - 0.5) * 2
  turn = at.y.atan2(at.x) / F32(tau) + 0.5

  // `unwound` is how many turns out from the middle the nearest part of the spiral is.
  unwound = (at.length() / 0.42 - turn).round() + turn
  thickness = 0.075 * smoothstep(-0.2, 0.7, unwound) * smoothstep(2.1, 1.2, unwound)
  edge = ((at.length() - unwound * 0.42).abs() - thickness) * (0.3 + wisp.age * 0.75)
  ember.mix(spark, scene.night * 0.7).with_alpha(
    scene.cover(edge * wisp.cutout.scale) * smoothstep(0, 0.03, thickness) * wisp.strength() * 0.85
  )
}

fn spark_quad(wisp: Wisp, which: i32, scene: Scene) -> Quad {
  (angle, distance) = (chance(wisp.seed, 10 +% which), chance(wisp.seed, 20 +% which))
  orbit = direction(angle * 6.3 + wisp.age * 9) * vec2(1, 0.55) * (distance.sqrt() * wisp.radius)
  twinkle = 0.075 + 0.035 * sin(scene.time * 5 + angle * 90)
  Quad.square(wisp.center() + orbit * wisp.cutout.scale, twinkle * wisp.cutout.scale)
}
