// The ground: walls of packed sand, the dark floors between them, and the moss outside.
import shading { Rgb, Rgba, Vec2, floor, fract, mix, noise, rgb, saturate, sin, smoothstep, vec2 }
import ../life/nest { polar }

// The direction that the light comes from.
pub const sunward: Vec2 = vec2(-0.6, -0.8)

// The alpha is how much of the workers' stain shows here. `pixel` is the width of one of the
// screen's pixels, which edges are smoothed over.
pub fn color_at(at: Vec2, pixel: F32) -> Rgba {
  grain = grain_at(at.rotate(vec2(1.25, 0.7)))
  ragged = (noise(at * 0.8) - 0.5) * 0.55 + (grain.gap - 0.4) * 0.22
  clearance = polar(at).clearance() + ragged
  toward_sun = polar(at + sunward * 0.9).clearance() + ragged

  // The walls shut out light from all sides, and cast a shadow on one.
  light =
    mix(0.4, 1, smoothstep(0, 2.4, clearance)) * mix(0.4, 1, smoothstep(-0.5, 0.7, toward_sun))
  ground = if at.length() < nest.rim - 1.5 {
    earth(at, grain).with_alpha(1)
  } else {
    meadow(at, grain)
  }

  lit = ground * (light * (0.95 + grain.shade * 0.1 + grain.lit * 0.1))
  wall(at, grain, clearance, toward_sun)
    .with_alpha(0.07)
    .mix(lit, smoothstep(-pixel, pixel, clearance))
}

fn wall(at: Vec2, grain: Grain, clearance: F32, toward_sun: F32) -> Rgb {
  sand = rgb(0.07, 0.046, 0.034).mix(rgb(0.125, 0.085, 0.058), noise(at * 0.17))
  bevel = smoothstep(-1.1, 0, clearance) * (toward_sun - clearance)
  sand * ((0.7 + grain.shade * 0.55) * (1 + grain.lit * 0.6) * max(1 + bevel * 1.1, 0.3))
}

fn earth(at: Vec2, grain: Grain) -> Rgb {
  rgb(0.011, 0.008, 0.008) * (0.75 + noise(at * 0.4) * 0.4 + grain.shade * 0.3)
}

// The ants have trodden the ground bare around the nest, and moss takes over farther out.
fn meadow(at: Vec2, grain: Grain) -> Rgba {
  patches = noise(at * 0.09) * 0.6 + noise(at * 0.33) * 0.28 + noise(at * 1.4) * 0.12
  tufts = noise(at.rotate(vec2(1.7, 1.2))) * noise(at.rotate(vec2(2.1, -3.3)))
  moss = rgb(0.004, 0.016, 0.011).mix(rgb(0.018, 0.038, 0.011), smoothstep(0.3, 0.8, patches))
  cover = smoothstep(-3, 5, at.length() - 74 + patches * 26 + tufts * 5)
  earth(at, grain).mix(moss * (0.5 + tufts * 1.7), cover).with_alpha(1 - cover * 0.35)
}

// Sunlight that has come through leaves, far overhead. It doesn't reach into the nest.
pub fn dapple(at: Vec2, time: F32) -> F32 {
  breeze = vec2(sin(time * 0.31), sin(time * 0.23)) * 0.22
  leaves = noise(at * 0.06 + breeze) * 0.65 + noise(at * 0.15 - breeze) * 0.35
  mix(1, 0.7 + smoothstep(0.42, 0.8, leaves) * 1.3, smoothstep(44, 62, at.length()))
}

// The grain of sand at a place: its own `shade`, how much this side of it faces the light, and the
// `gap` from its middle.
data Grain { shade: F32, lit: F32, gap: F32 }

fn grain_at(at: Vec2) -> Grain {
  var nearest = Grain { shade: 0, lit: 0, gap: 9 }
  for k in 0..4 {
    cell = (at - 0.5).map(floor) + vec2(F32(k % 2), F32(k / 2))
    jitter = hash(cell)
    offset = at - cell - 0.2 - jitter * 0.6
    if offset.length() < nearest.gap {
      nearest = Grain {
        shade: fract(jitter.x * 17),
        lit: offset.dot(sunward),
        gap: offset.length(),
      }
    }
  }

  Grain { ..nearest, shade: nearest.shade - saturate(nearest.gap * 2 - 0.9) }
}

// Two numbers from 0.0 to 1.0 that look random, for a cell whose corner is at whole numbers.
fn hash(cell: Vec2) -> Vec2 { vec2(noise(cell), noise(cell + vec2(317, 141))) }
