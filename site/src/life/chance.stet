// Random amounts and places.
import math { tau }
import random { Rng }
import shading { Vec2, direction }

// A number from `low` to `high`.
pub fn between(edit rng: Rng, low: F32, high: F32) -> F32 {
  low + rng.float32_pair().0 * (high - low)
}

// A place that's anywhere in a circle.
pub fn scatter(edit rng: Rng, center: Vec2, radius: F32) -> Vec2 {
  center + direction(between(edit rng, 0, tau)) * (between(edit rng, 0, 1).sqrt() * radius)
}

// A whole number whose average is `expected`.
pub fn times(edit rng: Rng, expected: F64) -> Int {
  (expected + rng.float()).floor().to_int_clamped()
}
