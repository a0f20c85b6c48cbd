// The stain that workers leave on the ground, in the color of their job. It fades in a few seconds,
// so it shows the rings, the roads between them, and where one has bled into another.
import gpu
import graphics { Frame, Texture }
import shading { Camera2d, Quad, Rgb, Vec2, exp, smoothstep, vec2 }
import ../life/ant { Ant }
import ../rules/jobs { Job }
import ./colors
import ./lens { bend }

const half_span: F32 = 110
const texels = 640
const fading_seconds: F32 = 5

// The stain is a deeper shade than the ants, so that they stand out on it.
const inks: List<Rgb> = Job.all.map(job => colors.of(job).map(channel => channel.pow(1.5)))

data Blot { at: Vec2, color: Rgb }

// `seconds` have passed in the world since the last frame.
pub fn update(edit frame: Frame, ants: [Ant], seconds: F32) -> Texture {
  kept = exp(-seconds / fading_seconds)
  var blots = List<Blot>()
  for ant in ants {
    job = ant.occupation else continue
    blots.push(Blot { at: bend(ant.body.at), color: inks[Int(job)] * (1 - kept) })
  }

  frame.render_to_persistent_texture(0, texels, texels, (edit pass, before) => {
    pass.camera = Camera2d { top_left: vec2(-1, -1) * half_span, size: vec2(2, 2) * half_span }
    pass.fill(pixel => pixel.sample(before, pixel.uv).rgb() * kept)
    pass.draw_quads(
      gpu.Buffer.of(blots),
      :add,
      blot => Quad.square(blot.at, 3.8),
      (pixel, blot) => blot.color.with_alpha(smoothstep(0.5, 0, (pixel.uv - 0.5).length()).powi(2)),
    )
  })
}

// The light that the stain adds at a place in the picture. It levels off where ants crowd.
pub fn light_at(stain: Texture, at: Vec2) -> Rgb {
  ink = stain.sample(at / (half_span * 2) + 0.5).rgb()
  ink * (0.46 / (1 + max(max(ink.r, ink.g), ink.b) * 2.9))
}
