// The ground: walls of packed sand, the dark floors between them, and the moss outside.
import shading { Rgb, Vec2, floor, fract, mix, noise, rgb, saturate, sin, smoothstep, vec2 }
import ../life/nest { polar }

// The direction that the light comes from.
pub const sunward: Vec2 = vec2(-0.6, -0.8)

// `glow` lights the floor. `pixel` is the width of one of the screen's pixels, which edges are
// smoothed over.
pub fn color_at(at: Vec2, glow: Rgb, pixel: F32, time: F32) -> Rgb {
  grain = grain_at(at.rotate(vec2(1.25, 0.7)))
  ragged = (noise(at * 0.8) - 0.5) * 0.55 + (grain.gap - 0.4) * 0.22
  clearance = polar(at).clearance() + ragged
  toward_sun = polar(at + sunward * 0.9).clearance() + ragged

  // The walls shut out light from all sides, and cast a shadow on one.
  light =
    mix(0.45, 1, smoothstep(0, 2.6, clearance)) * mix(0.4, 1, smoothstep(-0.5, 0.7, toward_sun))
  floor = if at.length() < nest.rim - 1.5 {
    chamber_floor(at, grain)
  } else {
    meadow(at, grain, time)
  }

  lit_wall = wall(at, grain, clearance, toward_sun) * (glow * 5 + 1)
  lit_floor = (floor + glow * (0.9 + grain.shade * 0.15)) * light
  lit_wall.mix(lit_floor, smoothstep(-pixel, pixel, clearance))
}

fn wall(at: Vec2, grain: Grain, clearance: F32, toward_sun: F32) -> Rgb {
  sand = rgb(0.085, 0.045, 0.026).mix(rgb(0.15, 0.088, 0.046), noise(at * 0.17))
  bevel = smoothstep(-1.1, 0, clearance) * (toward_sun - clearance)
  sand * ((0.7 + grain.shade * 0.45) * (1 + grain.lit * 0.4) * max(1 + bevel * 0.85, 0.3))
}

fn chamber_floor(at: Vec2, grain: Grain) -> Rgb {
  rgb(0.014, 0.009, 0.009) * (0.75 + noise(at * 0.4) * 0.4 + grain.shade * 0.16 + grain.lit * 0.12)
}

// The ants have trodden the ground bare around the nest, and moss takes over farther out.
fn meadow(at: Vec2, grain: Grain, time: F32) -> Rgb {
  patches = noise(at * 0.09) * 0.6 + noise(at * 0.33) * 0.28 + noise(at * 1.4) * 0.12
  tufts = noise(at.rotate(vec2(1.7, 1.2))) * noise(at.rotate(vec2(2.1, -3.3)))
  moss = rgb(0.008, 0.026, 0.017).mix(rgb(0.034, 0.062, 0.016), smoothstep(0.3, 0.8, patches))
  dirt = chamber_floor(at, grain) * 1.25 + rgb(0.006, 0.007, 0.004) * (1 + grain.lit)
  cover = smoothstep(-3, 5, at.length() - 72 + patches * 26 + tufts * 5)
  dirt.mix(moss * (0.55 + tufts * 1.5), cover) * dapple(at, time)
}

// Sunlight that has come through leaves, far overhead.
pub fn dapple(at: Vec2, time: F32) -> F32 {
  breeze = vec2(sin(time * 0.31), sin(time * 0.23)) * 0.22
  0.7
    + smoothstep(0.42, 0.8, noise(at * 0.06 + breeze) * 0.65 + noise(at * 0.15 - breeze) * 0.35)
      * 1.1
}

// The grain of sand at a place: its own `shade`, how much this side of it faces the light, and the
// `gap` from its middle.
data Grain { shade: F32, lit: F32, gap: F32 }

fn grain_at(at: Vec2) -> Grain {
  var nearest = Grain { shade: 0, lit: 0, gap: 9 }
  for k in 0..4 {
    cell = (at - 0.5).map(floor) + vec2(F32(k % 2), F32(k / 2))
    jitter = hash(cell)
    offset = at - cell - 0.2 - jitter * 0.6
    if offset.length() < nearest.gap {
      nearest = Grain {
        shade: fract(jitter.x * 17),
        lit: offset.dot(sunward),
        gap: offset.length(),
      }
    }
  }

  Grain { ..nearest, shade: nearest.shade - saturate(nearest.gap * 2 - 0.9) }
}

// Two numbers from 0.0 to 1.0 that look random, for a cell whose corner is at whole numbers.
fn hash(cell: Vec2) -> Vec2 { vec2(noise(cell), noise(cell + vec2(317, 141))) }
