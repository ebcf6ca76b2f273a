// The grain of the page that the picture is painted on.
import graphics { RenderPass }
import shading { gray, noise, rgb, smoothstep, srgb, vec2 }

// The white of whatever is drawn over the paint.
pub const chalk = srgb(0xfffdf4)

pub fn draw(edit pass: RenderPass) {
  pass.fill_with_alpha(:multiply, pixel => {
    at = vec2(pixel.x, pixel.y)
    grain = noise(at * 0.55) * 0.6 + noise(at.rotate(vec2(0.16, 0.11))) * 0.4
    corner = smoothstep(0.42, 0.8, (pixel.uv - 0.5).length())
    (gray(0.93 + grain * 0.09) * rgb(1, 1, 1).mix(rgb(0.86, 0.8, 0.76), corner)).opaque()
  })
}
