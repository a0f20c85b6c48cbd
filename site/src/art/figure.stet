// How an ant is drawn. In her own frame, x runs toward her head and she's about two units long.
import math { pi }
import shading {
  Quad, Rgb, Rgba, Vec2, black, direction, mix, rgb, saturate, sign, sin, smoothstep, vec2,
}
import ../life/ant { Ant }
import ./colors
import ./ground { sunward }
import ./lens { bend }
import ./shapes { coverage, dome, paint, to_ellipse, to_line }

const silver: Rgb = rgb(0.8, 0.84, 0.95)
const callow: Rgb = rgb(1, 0.85, 0.72)

// `coat` is the color of her abdomen, and `hood` that of her head. `fidget` is an angle that moves
// her antennae. A `girth` above 1.0 swells her abdomen.
pub data Figure {
  at: Vec2,
  facing: Vec2,
  size: F32,
  girth: F32 = 1,
  gait: F32,
  fidget: F32,
  coat: Rgb,
  hood: Rgb,
}

// The newly hatched are small and pale, and veterans have gone gray.
pub fn of(ant: Ant) -> Figure {
  youth = smoothstep(2.5, 0, ant.age)
  coat = coat_of(ant).mix(callow, youth * 0.5)
  fidget = ant.age * 40 + F32(ant.serial % 50)
  nod: F32 = if ant.doing == :handling { sin(fidget * 1.5) * 0.13 } else { 0 }
  Figure {
    at: bend(ant.body.at),
    facing: direction(ant.body.heading + nod),
    size: mix(0.82, 0.62, youth) + F32(ant.serial % 5) * 0.02,
    gait: ant.body.gait,
    fidget,
    coat,
    hood: if ant.is_veteran() { coat.mix(silver, 0.6) } else { coat * 0.72 },
  }
}

// Her color takes a second or two to change, unless she has been put back to her chore.
fn coat_of(ant: Ant) -> Rgb {
  latest = ant.career.last() else return colors.idle
  if latest.is_sudden { return colors.of(latest.job) }
  before = ant.career.get(ant.career.size - 2)?.job
  colors.of(before).mix(colors.of(latest.job), saturate((ant.age - latest.day) * 4))
}

const reach = vec2(1.7, 1.25)

pub fn Figure.quad(self) -> Quad {
  across = @facing * @size
  Quad { center: @at, across: across * reach.x * @girth, down: across.perpendicular() * reach.y }
}

// `pixel` is the width of one of the screen's pixels. The result is premultiplied.
pub fn Figure.color_at(self, uv: Vec2, pixel: F32) -> Rgba {
  at = (uv * 2 - 1) * reach * vec2(@girth, 1)
  blur = pixel / @size
  light = sunward.rotate(vec2(@facing.x, -@facing.y))
  shadow = smoothstep(0.3, -0.15, to_ellipse(at + light * 0.25 + vec2(0.15, 0), vec2(1.05, 0.42)))
  var color = black.with_alpha(shadow * 0.5)

  // A leg may be thinner than a pixel, and is then drawn fainter.
  legs = coverage(@to_limbs(at) - max(0.04, blur * 0.4), blur) * saturate(0.2 + 0.05 / blur)
  color = paint(color, @coat * 0.5, legs)

  belly = vec2(0.52 * @girth, 0.29 + 0.13 * @girth)
  bands = 1 - smoothstep(0.6, 1, sin(at.x * 24 - at.y * at.y * 30)) * saturate(0.4 - blur * 4)
  color = segment(color, at - vec2(0.1, 0), vec2(0.36, 0.19), @coat * 0.75, light, blur)
  color = segment(color, at + vec2(0.14 + belly.x, 0), belly, @coat * bands, light, blur)
  color = segment(color, at - vec2(0.65, 0), vec2(0.29, 0.27), @hood, light, blur)
  eye = (vec2(at.x, at.y.abs()) - vec2(0.74, 0.18)).length() - 0.06
  paint(color, black, coverage(eye, blur) * saturate(1 - blur * 6))
}

fn segment(under: Rgba, at: Vec2, radii: Vec2, color: Rgb, light: Vec2, blur: F32) -> Rgba {
  paint(under, dome(color, at / radii, light, 0.35), coverage(to_ellipse(at, radii), blur))
}

// The distance to her nearest leg or antenna. She steps with three legs at a time.
fn Figure.to_limbs(self, at: Vec2) -> F32 {
  side = sign(at.y)
  mirrored = vec2(at.x, at.y.abs())
  wave = sin(@fidget + side) * 0.13
  var nearest = to_limb(mirrored, vec2(0.8, 0.1), vec2(1.05, 0.42), vec2(1.45, 0.34 + wave))
  for leg in 0..3 {
    lean = 1 - F32(leg)
    swing = sin(@gait + F32(leg) * pi) * side * 0.26
    knee = vec2(0.1 + lean * 0.36 + swing * 0.5, 0.52)
    foot = vec2(lean * 0.85 + swing - 0.05, 1 - lean.abs() * 0.15)
    nearest = min(nearest, to_limb(mirrored, vec2(0.1 + lean * 0.12, 0), knee, foot))
  }

  nearest
}

fn to_limb(at: Vec2, root: Vec2, joint: Vec2, tip: Vec2) -> F32 {
  min(to_line(at, root, joint), to_line(at, joint, tip))
}

// The queen turns slowly in the middle of the nest.
pub fn queen(time: F32) -> Figure {
  heading = sin(time * 0.07) * 2.5 + sin(time * 0.19) * 0.5
  Figure {
    at: bend(direction(heading) * 1.1),
    facing: direction(heading),
    size: 2.3,
    girth: 1.55,
    gait: heading * 9,
    fidget: time * 2,
    coat: rgb(0.62, 0.3, 0.75),
    hood: rgb(0.5, 0.22, 0.6),
  }
}
