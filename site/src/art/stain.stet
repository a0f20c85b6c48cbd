// The stain that workers leave on the ground, in the color of their job. It fades in a few seconds,
// so it shows the rings, the roads between them, and where one has bled into another.
import gpu
import graphics { Sampler, Texture }
import shading { Camera2d, Quad, Rgb, Vec2, exp, smoothstep, transparent, vec2 }
import ../life/world { World }
import ../rules/jobs { Job }
import ../trial/lab { Lab }
import ./colors
import ./lens { bend }

const half_span: F32 = 110
const texels = 640
const fading_seconds: F32 = 5

// The stain is a deeper shade than the ants, so that they stand out on it.
const inks: List<Rgb> = Job.all.map(job => colors.of(job).map(channel => channel.pow(1.5)))

data Blot { at: Vec2, color: Rgb }

// One nest's stain, as it was at the world's `time`. Each frame is drawn on the `spare` texture.
type Stain { texture: Texture, spare: Texture, time: F64? = none }

fn blank() -> Texture {
  sampler = Sampler { repeats: false, mipmaps: false }
  graphics.create_texture_by_drawing(texels, texels, transparent, (edit _) => {}, sampler: sampler)
}

fn Stain.new() -> Stain { Stain { texture: blank(), spare: blank() } }

// A plain copy would share its textures.
fn Stain.duplicate(self) -> Stain {
  var other = Stain { ..Stain(), time: @time }
  other.paint(@texture, 1, [])
  other
}

fn Stain.update(edit self, world: World) {
  // The first frame has no earlier one to build on, and is drawn as if a few seconds after one.
  seconds = F32(world.time - (@time else world.time - 4))
  kept = exp(-seconds / fading_seconds)
  var blots = List<Blot>()
  for ant in world.ants {
    job = ant.occupation else continue
    blots.push(Blot { at: bend(ant.body.at), color: inks[Int(job)] * (1 - kept) })
  }

  @paint(copy @texture, kept, blots)
  @time = world.time
}

fn Stain.paint(edit self, before: Texture, kept: F32, blots: [Blot]) {
  @spare.redraw(transparent, (edit pass) => {
    pass.camera = Camera2d { top_left: vec2(-1, -1) * half_span, size: vec2(2, 2) * half_span }
    pass.fill(pixel => pixel.sample(before, pixel.uv).rgb() * kept)
    pass.draw_quads(
      gpu.Buffer.of(blots),
      :add,
      blot => Quad.square(blot.at, 3.8),
      (pixel, blot) => blot.color.with_alpha(smoothstep(0.5, 0, (pixel.uv - 0.5).length()).powi(2)),
    )
  })

  (@texture, @spare) = (@spare, @texture)
}

// In a trial the twin has its own stain, and the start's is kept to go back to. `tries` is the
// lab's, at the last frame.
pub type Stains { nest: Stain, twin: Stain? = none, start: Stain? = none, tries: Int = 0 }

pub fn Stains.new() -> Stains { Stains { nest: Stain() } }

// Returns the stain of the nest that's shown.
pub fn Stains.update(edit self, lab: Lab) -> Texture {
  if lab.tries != @tries { @begin_try(lab) }
  if lab.trial is none { (@twin, @start) = (none, none) }

  @nest.update(lab.nest.world)
  if lab.trial is some(trial) and edit @twin is some(twin) {
    twin.update(trial.twin.world)
    if trial.shows_twin { return twin.texture }
  }

  @nest.texture
}

// If a try has come and gone between two frames, the start's stain isn't known, and begins afresh.
fn Stains.begin_try(edit self, lab: Lab) {
  known = if lab.tries == @tries + 1 and lab.trial is some(trial) {
    if trial.previous is none { some(@nest) } else { @start }
  } else {
    none
  }

  start = known else Stain()
  self = Stains { nest: start.duplicate(), twin: start.duplicate(), start, tries: lab.tries }
}

// The light that the stain adds at a place in the picture. It levels off where ants crowd.
pub fn light_at(stain: Texture, at: Vec2) -> Rgb {
  ink = stain.sample(at / (half_span * 2) + 0.5).rgb()
  ink * (0.46 / (1 + max(max(ink.r, ink.g), ink.b) * 2.9))
}
