// The plain, and the grass that shows which way the wind blows over it.
import gpu
import graphics { RenderPass }
import shading { Quad, Rgb, Rgba, Vec2, mix, sin, smoothstep, srgb, vec2 }
import ./scene { Scene }
import ./shapes { blotch }
import ./sky
import ./stage { Cutout, chance, horizon }

// The plain is kept pale and cool, so that the giraffes and the amber stand out from it.
const sage = srgb(0xc3cc9a)
const straw = srgb(0xe6dcaa)
const clover = srgb(0x9dbd94)
const dust = srgb(0xead3b0)
const pollen = srgb(0xf4d35e)
const petals: [Rgb; 3] = [srgb(0xfffaf0), srgb(0xe8809a), srgb(0x8f8fe0)]

fn turf(ground: Vec2) -> Rgb {
  dryness = blotch(ground * vec2(0.07, 0.15) + 4)
  sage
    .mix(clover, smoothstep(0.4, 0.37, dryness) * 0.6)
    .mix(straw, smoothstep(0.5, 0.53, dryness) * 0.55 + smoothstep(0.3, 0.8, dryness) * 0.4)
    .mix(dust, smoothstep(0.68, 0.7, dryness) * 0.8)
}

pub fn draw_backdrop(edit pass: RenderPass, scene: Scene) {
  pass.fill(pixel => {
    at = pixel.position_2d()
    if at.y < horizon { return sky.color_at(at, scene) }
    ground = stage.ground_under(at)
    color = scene.lit(turf(ground) * (0.95 + scene.gust(ground) * 0.12), at.y)
    color.mix(sky.foothills(scene), smoothstep(horizon + 1.6, horizon, at.y))
  })
}

// A clump of grass. One in a while has a flower.
pub data Tussock { ground: Vec2, height: F32, color: Rgb, petal: Rgba }

// They're spread evenly over the picture, from the horizon to well below the plain's near edge.
// Those after the first `count` are nearer still, for a view that hangs over the picture's foot.
pub fn tussocks() -> gpu.Buffer<Tussock> {
  count = 6000
  gpu.Buffer.of(List.filled_by(count + 2000, k => {
    seed = i32(k)
    at = vec2(chance(seed, 0) * 96 - 48, mix(horizon + 0.2, 10, (F32(k) / F32(count)).pow(1.25)))
    ground = stage.ground_under(at)
    lushness = smoothstep(0.3, 0.7, blotch(ground * 0.2))
    has_flower = chance(seed, 3) < 0.13 * lushness
    Tussock {
      ground,
      height: (0.3 + chance(seed, 1) * 0.35) * (0.7 + lushness + smoothstep(0, 5, at.y) * 1.3),
      color: turf(ground) * mix(0.5, 1.25, chance(seed, 2).powi(2)) * Rgb { r: 0.9, g: 1, b: 0.9 },
      petal: petals[k % 3].with_alpha(if has_flower { 1 } else { 0 }),
    }
  }))
}

pub fn draw_grass(edit pass: RenderPass, grass: gpu.Buffer<Tussock>, scene: Scene) {
  pass.draw_quads(
    grass,
    :alpha,
    tussock => {
      cutout = Cutout.at(tussock.ground)
      size = tussock.height * cutout.scale
      Quad {
        center: cutout.foot - vec2(0, size * 0.55),
        across: vec2(size * 1.3, 0),
        down: vec2(0, size * 0.6),
      }
    },
    (pixel, tussock) => tussock.color_at(pixel.position_2d(), scene),
  )
}

fn Tussock.color_at(self, at: Vec2, scene: Scene) -> Rgba? {
  cutout = Cutout.at(@ground)
  own = cutout.from_picture(at) / @height
  size = @height * cutout.scale
  flutter = sin(scene.time * 3 + @ground.x * 5) * 0.06
  lean = scene.wind.x * (0.03 + scene.gust(@ground) * 0.13) + flutter

  // The blades fan out from the root, and the middle one is the tallest.
  var nearest: F32 = 1
  for blade in 0..5 {
    fan = F32(blade) - 2
    tip = 1 - fan.abs() * 0.2
    middle = fan * (0.07 + own.y * own.y * 0.3) + lean * own.y * own.y
    nearest = min(nearest, (own.x - middle).abs() - 0.05 * (1 - own.y / tip) + max(own.y - tip, 0))
  }

  bloom = own - vec2(lean * 0.7, 0.85)
  petal_edge = 0.12 + sin(bloom.y.atan2(bloom.x) * 5) * 0.035
  flower = scene.cover((bloom.length() - petal_edge) * size) * @petal.a
  cover = max(scene.cover(nearest * size) * smoothstep(-0.05, 0.25, own.y), flower)
  if cover == 0 { return none }
  scene.lit(
    @color.mix(pollen.mix(@petal.rgb(), smoothstep(0.035, 0.05, bloom.length())), flower),
    cutout.foot.y,
  ).with_alpha(cover)
}
