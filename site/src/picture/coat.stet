// Paints a giraffe, one layer over another.
import gpu
import graphics { RenderPass }
import shading { Rgb, Rgba, Vec2, floor, mix, sin, smoothstep, srgb, transparent, vec2 }
import ./pose { Pose, line_width, neck_root }
import ./scene { Scene }
import ./shapes { oval, taper }
import ./stage { chance }

const cream = srgb(0xfff0cc)
const gold = srgb(0xf6cf82)
const old_patch = srgb(0x8a3f1f)
const young_patch = srgb(0xd97f30)
const ink = srgb(0x3d2620)
const blush = srgb(0xf09a80)
const tongue = srgb(0x62589c)

pub fn draw(edit pass: RenderPass, giraffe: Pose, scene: Scene) {
  pass.draw_quads(
    gpu.Buffer.of([giraffe]),
    :premultiplied,
    posed => posed.quad(own => posed.cutout.to_picture(own)),
    (pixel, posed) => color_at(pose.place_in_quad(pixel.uv), posed, scene),
  )
}

// `paint` is what has been put down so far, scaled by its alpha. `blur` is half a pixel.
type Brush { paint: Rgba = transparent, blur: F32 }

fn Brush.cover(self, distance: F32) -> F32 { smoothstep(@blur, -@blur, distance) }

fn Brush.fill(edit self, distance: F32, color: Rgb) {
  @paint = @paint.mix(color.opaque(), @cover(distance))
}

// The same, inside a thin dark line.
fn Brush.outline(edit self, distance: F32, color: Rgb) {
  @fill(distance - line_width - @blur * 0.5, old_patch.mix(ink, 0.6))
  @fill(distance, color)
}

fn color_at(at: Vec2, giraffe: Pose, scene: Scene) -> Rgba? {
  (hide, far_legs, tail) = (giraffe.hide(at), giraffe.legs(at, 1), giraffe.tail(at))
  if min(hide, min(far_legs, tail)) > 0.09 { return none }

  var brush = Brush { blur: scene.pixel * 0.6 / (giraffe.height * giraffe.cutout.scale) }
  fur = fur_at(at, giraffe, brush)
  brush.outline(far_legs, fur * 0.62)
  brush.fill(giraffe.hooves(at, 1), ink)
  brush.outline(tail, gold.mix(ink, smoothstep(0.37, 0.34, at.y)))
  brush.fill(giraffe.mane(at), old_patch)
  brush.outline(
    giraffe.ossicones(at),
    gold.mix(ink, smoothstep(0.044, 0.054, giraffe.on_head(at).y)),
  )
  brush.fill(giraffe.tongue_at(at), tongue)

  // The edge that faces down and back is in shade.
  shade = smoothstep(-0.012, 0.004, giraffe.hide(at + vec2(-0.006, -0.022)))
  brush.outline(hide, fur.mix(fur * Rgb { r: 0.8, g: 0.68, b: 0.66 }, shade))
  brush.fill(giraffe.hooves(at, 0), ink)
  brush.outline(giraffe.ear(at), gold.mix(blush, brush.cover(giraffe.ear(at) + 0.006)))
  paint_face(edit brush, giraffe.on_head(at), giraffe)

  alpha = brush.paint.a
  if alpha < 0.004 { return none }

  // The giraffes are kept a little brighter than the night around them.
  color = brush.paint.rgb() / alpha
  scene.lit(color, giraffe.cutout.foot.y).mix(color, 0.24).opaque() * alpha
}

fn fur_at(at: Vec2, giraffe: Pose, brush: Brush) -> Rgb {
  // The patches are laid out on a neck at rest, so they move with it when it leans.
  lean = (giraffe.poll - neck_root - vec2(0.17, 0.37)) * giraffe.along_neck(at)
  (gap, shade) = patches((at - lean) * 21, giraffe.seed)
  bare = max(smoothstep(0.42, 0.2, at.y), smoothstep(0.025, -0.01, giraffe.head(at)))
  patch = old_patch.mix(young_patch, giraffe.youth * 0.7 + shade * 0.3)
  ground = gold.mix(cream, smoothstep(0.5, 0.25, at.y) * 0.8 + 0.15)
  ground.mix(patch, brush.cover((mix(0.17, 0.9, bare) - gap) / 42) * smoothstep(1, 0.8, bare))
}

// Each patch is the part of the coat that's nearest to one of some scattered points. This gives how
// far a place is from a border between two, and a random shade for its patch.
fn patches(at: Vec2, coat: i32) -> (F32, F32) {
  var nearest: F32 = 9, second: F32 = 9, shade: F32 = 0
  for k in 0..9 {
    cell = at.map(floor) + vec2(F32(k % 3) - 1, F32(k / 3) - 1)
    seed = i32((cell.x + cell.y * 50).to_int_clamped(-9000, 9000)) +% coat *% 3001
    (x, y) = (chance(seed, 0), chance(seed, 1))
    distance = (cell + vec2(x, y) * 0.76 + 0.12 - at).length()
    second = min(second, max(distance, nearest))
    if distance < nearest { (nearest, shade) = (distance, x) }
  }

  (second - nearest, shade)
}

fn paint_face(edit brush: Brush, face: Vec2, giraffe: Pose) {
  brush.fill(oval(face, vec2(0.082, -0.004), vec2(0.022, 0.019)), cream.mix(young_patch, 0.45))
  brush.fill(oval(face, vec2(0.026, -0.013), vec2(0.011, 0.008)), gold.mix(blush, 0.7))
  brush.fill(oval(face, vec2(0.088, 0.006), vec2(0.005, 0.0028)), ink)

  // The corner of the mouth turns down at a bitter taste, and works up and down as it chews.
  chewing = sin(giraffe.time * 11) * 0.002 * (1 - giraffe.tongue)
  corner = vec2(0.066, -0.008 + chewing - giraffe.disgust * 0.009)
  brush.fill(taper(face, vec2(0.097, -0.013), corner, 0.0013, 0.0013), ink)

  shut = max(giraffe.disgust, sin(giraffe.time * 0.8).powi(300))
  eye = vec2(0.022, 0.01)
  brush.fill(oval(face, eye, vec2(0.0085, mix(0.009, 0.002, shut))), ink)
  brush.fill(taper(face, eye, eye + vec2(-0.013, 0.008), 0.002, 0.0008), ink)
  brush.fill((face - eye - vec2(0.003, 0.003)).length() - 0.0028 + shut * 0.01, cream)
}
