// The sky, the mountain and the hills.
import shading { Rgb, Vec2, exp, floor, modulo, noise, sin, smoothstep, srgb, vec2 }
import ./scene { Scene }
import ./shapes { blotch, melt, oval, taper }
import ./stage { chance, horizon }

const sun = srgb(0xfff3c4)
const moon = srgb(0xf4f1e0)
const rock = srgb(0x8593b8)
const snow = srgb(0xfffaf2)
const far_hill = srgb(0x86aeb0)
const near_hill = srgb(0x9bb995)
const far_tree = srgb(0x5d8f86)

pub fn color_at(at: Vec2, scene: Scene) -> Rgb {
  altitude = horizon - at.y
  wash = altitude + (blotch(at * vec2(0.08, 0.4)) - 0.5) * 2.5
  var color = scene.light.haze.mix(scene.light.zenith, smoothstep(0.5, 9, wash))
  color += moon * (stars(at, scene) * scene.night * smoothstep(2, 7, altitude))
  color = with_lamp(color, at, scene)
  color = with_clouds(color, at, scene)
  color = with_mountain(color, vec2(at.x - 4, altitude) / 0.8, scene)
  with_hills(color, vec2(at.x, altitude), scene)
}

fn stars(at: Vec2, scene: Scene) -> F32 {
  cell = at.map(floor)
  seed = i32((cell.x + cell.y * 173).to_int_clamped(-100_000, 100_000))
  star = cell + vec2(chance(seed, 0), chance(seed, 1)) * 0.7 + 0.15
  radius = chance(seed, 2).powi(5) * 0.07 + 0.01
  scene.cover((at - star).length() - radius) * (0.6 + 0.4 * sin(scene.time * 2 + star.x * 40))
    * chance(seed, 3)
}

fn with_lamp(behind: Rgb, at: Vec2, scene: Scene) -> Rgb {
  distance = (at - scene.lamp).length()
  color = sun.mix(moon, scene.is_moon)

  // The halo is painted in rings.
  rings = scene.cover(distance - 2.1) + scene.cover(distance - 2.9) + exp(distance * -0.25) * 2
  bite = scene.cover((at - scene.lamp - vec2(0.65, -0.35)).length() - 1.2) * scene.is_moon
  behind
    .mix(color, rings * (0.16 - scene.is_moon * 0.145))
    .mix(color * 1.1, scene.cover(distance - 1.45) * (1 - bite * 0.96))
}

// Clouds go the way that the wind does, and come round again when they're out of sight.
fn with_clouds(behind: Rgb, at: Vec2, scene: Scene) -> Rgb {
  var color = behind
  for row in 0..4 {
    size = 0.55 + F32(row) * 0.27
    along = (at.x - scene.blown.x * size * 0.13) / size + F32(row) * 17.3
    seed = i32((floor(along / 34) + F32(row) * 1000).to_int_clamped(-100_000, 100_000))
    base = horizon - 3.2 - F32(row).powi(2) * 1.3 - F32(row) * 1.1 - chance(seed, 0) * 1.2
    own = vec2(modulo(along, 34) - 7 - chance(seed, 1) * 20, (base - at.y) / size)
    if own.x.abs() > 6.5 or (own.y - 1.2).abs() > 1.8 { continue }

    underside = scene.light.cloud.mix(scene.light.zenith, 0.25)
    paint = underside.mix(scene.light.cloud, smoothstep(0.35, 0.5, own.y + noise(own) * 0.5 - 0.3))
    color = color.mix(paint, scene.cover(cloud(own, seed) * size) * 0.9)
  }

  color
}

// A row of round billows, with a flat bottom.
fn cloud(own: Vec2, seed: i32) -> F32 {
  var distance = oval(own, vec2(0, 0.2), vec2(5.5, 0.45))
  for k in 0..5 {
    x = F32(k) * 1.45 - 2.9
    radius = (1.5 - x.abs() * 0.24) * (0.65 + chance(seed, i32(k) + 2) * 0.5)
    distance = melt(distance, (own - vec2(x, radius * 0.45)).length() - radius, 0.15)
  }

  -melt(-distance, own.y, 0.3)
}

// `own` is measured from the middle of its foot, with y running up.
fn with_mountain(behind: Rgb, own: Vec2, scene: Scene) -> Rgb {
  cone = 8.4 * exp(own.x.abs() * -0.115) + 1.6 * exp((own.x - 9).abs() * -0.6)
  ridge = melt(cone, 6.3, 0.6) + noise(vec2(own.x * 0.9, 0)) * 0.25
  gullies = blotch(vec2(own.x / max(9.5 - own.y, 1) * 6, own.y * 0.3))
  paint = rock.mix(snow, scene.cover(6.1 - own.y - gullies * 2.3))
    * (1 - scene.cover(own.x - 0.6 + (gullies - 0.5) * 7) * 0.16)
  lit = (paint * scene.light.tint).mix(scene.light.haze, 0.12 + smoothstep(5, 0, own.y) * 0.5)
  behind.mix(lit, scene.cover(own.y - ridge))
}

fn with_hills(behind: Rgb, own: Vec2, scene: Scene) -> Rgb {
  far_ridge = 0.7 + noise(vec2(own.x * 0.11, 3)) * 2.1
  far = (far_hill * scene.light.tint).mix(scene.light.haze, 0.38)
  trees = (far_tree * scene.light.tint).mix(scene.light.haze, 0.2)
  behind
    .mix(far, scene.cover(own.y - far_ridge))
    .mix(trees, scene.cover(distant_acacia(own)))
    .mix(foothills(scene), scene.cover(own.y - near_ridge(own.x)))
}

pub fn foothills(scene: Scene) -> Rgb { (near_hill * scene.light.tint).mix(scene.light.haze, 0.24) }

fn near_ridge(x: F32) -> F32 { 0.15 + noise(vec2(x * 0.16, 8)) * 1.1 }

fn distant_acacia(own: Vec2) -> F32 {
  cell = floor(own.x / 2.6)
  seed = i32(cell.to_int_clamped(-1000, 1000))
  if chance(seed, 0) < 0.45 { return 1 }
  (x, size) = ((cell + 0.3 + chance(seed, 1) * 0.4) * 2.6, 0.4 + chance(seed, 2) * 0.35)
  tree = vec2((own.x - x).abs(), own.y - near_ridge(x)) / size
  trunk = taper(tree, vec2(-0.1, -0.3), vec2(0.3, 0.9), 0.1, 0.03)
  min(trunk, max(oval(tree, vec2(0, 0.9), vec2(1, 0.36)), 0.84 - tree.y)) * size
}
