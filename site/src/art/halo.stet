// Rings and soft discs.
import shading { Quad, Rgba, Vec2, smoothstep }

// It's solid between the radii `inner` and `outer`, and fades over `softness` on each side. The
// color is premultiplied, so one with no alpha only adds light.
pub data Halo { at: Vec2, inner: F32, outer: F32, softness: F32, color: Rgba }

pub fn Halo.disc(at: Vec2, radius: F32, softness: F32, color: Rgba) -> Halo {
  Halo { at, inner: -1, outer: radius, softness, color }
}

pub fn Halo.ring(at: Vec2, radius: F32, softness: F32, color: Rgba) -> Halo {
  Halo { at, inner: radius, outer: radius, softness, color }
}

pub fn Halo.quad(self) -> Quad { Quad.square(@at, @outer + @softness) }

pub fn Halo.color_at(self, at: Vec2) -> Rgba {
  distance = (at - @at).length()
  @color * smoothstep(@softness, 0, max(distance - @outer, @inner - distance))
}
