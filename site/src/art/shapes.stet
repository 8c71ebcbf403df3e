// Distances to simple outlines, which are negative inside them. Shaders build figures from these.
import shading { Vec2, mix, saturate, smoothstep }

pub fn oval(point: Vec2, center: Vec2, radii: Vec2) -> F32 {
  (((point - center) / radii).length() - 1) * min(radii.x, radii.y)
}

// A line with round ends, whose radius changes evenly along it.
pub fn limb(point: Vec2, from: Vec2, to: Vec2, from_radius: F32, to_radius: F32) -> F32 {
  along = saturate((point - from).dot(to - from) / max((to - from).length_squared(), 1e-6))
  (point - from.mix(to, along)).length() - mix(from_radius, to_radius, along)
}

// Two shapes as one, with the crease between them filled in.
pub fn blend(a: F32, b: F32, width: F32) -> F32 {
  min(a, b) - saturate(1 - (a - b).abs() / width).powi(2) * width / 4
}

// How much of a pixel, or of a blur of that size, a shape covers.
pub fn cover(distance: F32, blur: F32) -> F32 { smoothstep(blur * 0.7, -blur * 0.7, distance) }
