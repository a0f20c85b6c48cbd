// What the shaders cut their pictures from. A distance to a shape is negative inside it.
import shading { Rgb, Rgba, Vec2, Vec3, saturate, smoothstep, sqrt, white }

pub fn to_ellipse(at: Vec2, radii: Vec2) -> F32 {
  ((at / radii).length() - 1) * min(radii.x, radii.y)
}

pub fn to_line(at: Vec2, from: Vec2, to: Vec2) -> F32 {
  along = saturate((at - from).dot(to - from) / (to - from).length_squared())
  (at - from.mix(to, along)).length()
}

// How much of a pixel a shape covers, where `blur` is the pixel's width.
pub fn coverage(distance: F32, blur: F32) -> F32 { smoothstep(blur * 0.7, blur * -0.7, distance) }

// The color of a rounded thing. `at` runs from its middle to 1.0 at its edge, and `light` is the
// direction that the light comes from.
pub fn dome(color: Rgb, at: Vec2, light: Vec2, gloss: F32) -> Rgb {
  normal = Vec3.of(at, sqrt(max(1 - at.length_squared(), 0)))
  facing = saturate(normal.dot(Vec3.of(light * 0.55, 0.835)))
  color * (0.42 + facing * facing * 0.72) + white * (facing.powi(40) * gloss)
}

// Paints over a premultiplied color.
pub fn paint(under: Rgba, color: Rgb, amount: F32) -> Rgba { under.mix(color.opaque(), amount) }
