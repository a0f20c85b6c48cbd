// The plants around the clearing. They're only scenery, and the ants walk over them.
import math { pi, tau }
import random { Rng }
import shading {
  Quad, Rgb, Rgba, Vec2, black, direction, mix, rgb, saturate, sin, smoothstep, vec2,
}
import ../life/brood { golden_angle }
import ../life/chance { between, scatter }
import ./ground { sunward }
import ./shapes { coverage, paint }

// `span` goes from the root to the tip. The leaf is widest near its tip if `bluntness` is over 1.0.
// Its `base` has a color of its own, which makes the heart of a flower.
pub data Leaf {
  root: Vec2,
  span: Vec2,
  width: F32,
  bluntness: F32,
  curve: F32,
  color: Rgb,
  base: Rgb,
}

// Every plant is a whorl of leaves.
table Species | leaves: Int | length: F32 | width: F32 | bluntness: F32 | color: Rgb {
  plantain    | 9           | 13          | 0.2        | 1.15           | rgb(0.022, 0.07, 0.026)
  grass       | 16          | 15          | 0.035      | 0.6            | rgb(0.05, 0.09, 0.022)
  clover      | 3           | 3.4         | 0.42       | 1.9            | rgb(0.02, 0.085, 0.045)
  violet      | 5           | 2           | 0.36       | 1.7            | rgb(0.11, 0.075, 0.22)
  daisy       | 14          | 3.2         | 0.13       | 1.5            | rgb(0.22, 0.215, 0.19)
}

const pollen: Rgb = rgb(0.32, 0.2, 0.02)

fn Species.is_large(self) -> Bool { @length > 10 }

const mixture: [Species; _] = [
  :grass, :clover, :plantain, :violet, :grass, :plantain, :clover, :plantain, :grass, :clover,
  :daisy,
]

// The clumps lie on a sunflower's spiral, so they're spread evenly with no pattern to be seen.
pub fn all() -> List<Leaf> {
  var rng = random.new(7), leaves = List<Leaf>()
  for species in Species.all {
    for k in 0..520 {
      at = direction(F32(k) * golden_angle) * (F32(k) * 62 + 4500).sqrt()
      if mixture[k % mixture.size] == species { add_clump(edit leaves, edit rng, species, at) }
    }
  }

  leaves
}

fn add_clump(edit leaves: List<Leaf>, edit rng: Rng, species: Species, center: Vec2) {
  for _ in 0..(if species.is_large() { 1 } else { 2 + rng.below(4) }) {
    at = scatter(edit rng, center + center.normalize_or_zero() * (species.length * 0.5), 6)
    add_whorl(edit leaves, edit rng, species, at)
  }
}

fn add_whorl(edit leaves: List<Leaf>, edit rng: Rng, species: Species, root: Vec2) {
  (turn, size) = (between(edit rng, 0, tau), between(edit rng, 0.7, 1.15))
  for k in 0..species.leaves {
    // A large plant's leaves spiral inward, and the newest are smallest.
    share = F32(k) / F32(species.leaves)
    (angle, length) = if species.is_large() {
      (F32(k) * golden_angle, 1 - share * 0.55)
    } else {
      (share * tau, F32(1))
    }

    leaves.push(Leaf {
      root,
      span: direction(turn + angle) * (species.length * size * length),
      width: species.width,
      bluntness: species.bluntness,
      curve: if species.is_large() { between(edit rng, -0.22, 0.22) } else { 0 },
      color: species.color * between(edit rng, 0.75, 1.25),
      base: if species is :violet | :daisy { pollen } else { species.color * 0.5 },
    })
  }
}

// The quad leaves room for the curve and the shadow. Both of these are in lengths of the leaf.
fn Leaf.half_size(self) -> Vec2 { vec2(0.68, @width + @curve.abs() + 0.16) }

pub fn Leaf.quad(self) -> Quad {
  half = @half_size()
  Quad { center: @root + @span / 2, across: @span * half.x, down: @span.perpendicular() * half.y }
}

// `pixel` is the width of one of the screen's pixels. The result is premultiplied.
pub fn Leaf.color_at(self, uv: Vec2, pixel: F32) -> Rgba {
  at = (uv * 2 - 1) * @half_size() + vec2(0.5, 0)
  along = @span.normalize_or_zero()
  light = sunward.rotate(vec2(along.x, -along.y))
  shadow = black.with_alpha(smoothstep(0.06, -0.05, @distance_to(at + light * 0.07)) * 0.55)

  // The leaf is folded along its midrib, so one half faces the light.
  across = (at.y - @curve * at.x * at.x) / @width
  fold = smoothstep(-0.08, 0.08, across) * 2 - 1
  veins = smoothstep(0.7, 1, sin((at.x - across.abs() * 0.22) * 38)) * 0.14
    + smoothstep(0.1, 0, across.abs()) * 0.4
  color = @color * (mix(0.45, 1.15, saturate(at.x * 1.4)) * (1 - fold * light.y * 0.3 + veins))
  heart = color.mix(@base, smoothstep(0.27, 0.2, at.x))
  paint(shadow, heart, coverage(@distance_to(at) * @span.length(), pixel))
}

fn Leaf.distance_to(self, at: Vec2) -> F32 {
  outline = max(sin(saturate(at.x).pow(@bluntness) * pi), 0).pow(1.1 / @bluntness) * @width
  max((at.y - @curve * at.x * at.x).abs() - outline + 0.004, (at.x - 0.5).abs() - 0.5)
}
