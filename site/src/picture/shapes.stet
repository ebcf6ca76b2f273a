// Distances to the edges of simple shapes, which are negative inside them.
import shading { Vec2, mix, noise, saturate, vec2 }

// A line with round ends, whose radius changes evenly along it.
pub fn taper(at: Vec2, from: Vec2, to: Vec2, from_radius: F32, to_radius: F32) -> F32 {
  along = saturate((at - from).dot(to - from) / max((to - from).length_squared(), 1e-8))
  (at - from.mix(to, along)).length() - mix(from_radius, to_radius, along)
}

// It's only exact near the ends of the shorter axis, which is enough to smooth an edge.
pub fn oval(at: Vec2, center: Vec2, radii: Vec2) -> F32 {
  (((at - center) / radii).length() - 1) * min(radii.x, radii.y)
}

// Joins two shapes, and fills in the crease between them.
pub fn melt(first: F32, second: F32, softness: F32) -> F32 {
  overlap = max(softness - (first - second).abs(), 0) / softness
  min(first, second) - overlap * overlap * softness / 4
}

// Noise with a rough edge, like that of a brush stroke. It runs from 0.0 to 1.0.
pub fn blotch(at: Vec2) -> F32 {
  noise(at) * 0.62
    + noise(at.rotate(vec2(1.9, 1.3))) * 0.26
    + noise(at.rotate(vec2(3.1, 5.2))) * 0.12
}
