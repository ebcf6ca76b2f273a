// White streaks that show the wind where there's no scent on it.
import gpu
import graphics { RenderPass }
import shading { Quad, Rgba, Vec2, floor, fract, sin, smoothstep, vec2 }
import ./paper { chalk }
import ./scene { Scene }
import ./stage { chance }

const streak_count = 12
const seconds_in_sight: F32 = 4
const half_width: F32 = 0.5

// `age` runs from 0.0 to 1.0.
pub data Streak { from: Vec2, to: Vec2, age: F32 }

// They have no state. Each one starts again somewhere new as soon as it has faded.
pub fn streaks(scene: Scene) -> List<Streak> {
  List.filled_by(streak_count, k => {
    life = scene.time / seconds_in_sight + F32(k) / F32(streak_count)
    seed = i32.wrap(floor(life).to_int_clamped(0, 100_000) * streak_count + k)
    middle = stage.ground_under(vec2(chance(seed, 0) * 52 - 26, chance(seed, 1) * -19 + 2))
    (from, to) = (middle - scene.wind * 2, middle + scene.wind * 2)
    Streak { from: stage.project(from, 2), to: stage.project(to, 2), age: fract(life) }
  })
}

pub fn draw(edit pass: RenderPass, scene: Scene) {
  pass.draw_quads(
    gpu.Buffer.of(streaks(scene)),
    :alpha,
    streak => Quad.stroke(streak.from, streak.to, half_width),
    (pixel, streak) => streak.color_at(pixel.uv, scene),
  )
}

// A short stretch of the wavy line shows at a time, and slides from one end to the other.
fn Streak.color_at(self, uv: Vec2, scene: Scene) -> Rgba {
  shown =
    smoothstep(0.3, 0, (uv.x - @age * 0.6 - 0.2).abs()) * smoothstep(0.5, 0.2, (@age - 0.5).abs())
  wave = sin(uv.x * 11) * 0.22
  edge = ((uv.y * 2 - 1) * half_width - wave).abs() - 0.045 * shown
  chalk.with_alpha(scene.cover(edge) * shown * (0.85 - scene.night * 0.7))
}
