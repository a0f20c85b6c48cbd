// The small things on the floor: brood, seeds, clods and bread. Every unit of a backlog that isn't
// a feed is one of these, so the viewer can see the work pile up.
import math { tau }
import shading {
  Quad, Rgb, Rgba, Vec2, black, direction, fract, mix, rgb, saturate, sin, smoothstep, vec2,
}
import ../life/ant { Ant }
import ../life/brood { Cradle, most_hunger }
import ../life/traces { Trace }
import ../life/world { World }
import ../rules/colony { Chore, Site, Task }
import ../rules/jobs { Job }
import ./ground { sunward }
import ./lens { bend }
import ./shapes { coverage, dome, paint }

// An oval, which may be curled, ribbed or lumpy.
pub data Prop {
  at: Vec2,
  angle: F32,
  radii: Vec2,
  color: Rgb,
  gloss: F32 = 0,
  curl: F32 = 0,
  ribs: F32 = 0,
  lumps: F32 = 0,
}

pub fn all(world: World) -> List<Prop> {
  var props = world.cradles.filter_map(cradle => of_cradle(cradle, F32(world.time)))
  props.append(waiting(world, :milling) + waiting(world, :foraging))
  props.append(world.traces.filter_map(of_trace))
  props.append(waiting(world, :building))

  for id, worker in world.colony.workers {
    task = worker.task else continue
    if of_task(task, world.ants[id], world.time) is some(prop) { props.push(prop) }
  }

  props
}

fn waiting(world: World, job: Job) -> List<Prop> {
  var props = List<Prop>()
  for room in 0..colony.room_count {
    chores = world.colony.backlog(Site { room, job }).waiting
    props.append(chores.filter_map(chore => of_chore(job, chore, world.time)))
  }

  props
}

// A number from 0.0 to 1.0 that gives the thing at a spot its own look.
fn quirk(spot: Vec2) -> F32 { fract(spot.x * 7.31 + spot.y * 13.7) }

// An egg swells into a larva, which squirms and flushes when it's hungry, and then spins a cocoon.
fn of_cradle(cradle: Cradle, time: F32) -> Prop? {
  growth = try cradle.growth
  hunger = F32(cradle.hunger) / most_hunger
  larva = smoothstep(0.15, 0.25, growth) * smoothstep(0.78, 0.7, growth)
  skin = rgb(0.9, 0.86, 0.8).mix(rgb(0.78, 0.6, 0.38), smoothstep(0.7, 0.78, growth))
  Prop {
    at: bend(cradle.at),
    angle: quirk(cradle.at) * tau,
    radii: vec2(0.36, 0.24).mix(vec2(0.82, 0.43), saturate(growth * 1.4)),
    color: skin.mix(rgb(1, 0.3, 0.42), hunger * hunger * 0.8),
    gloss: 0.4,
    curl: larva * (0.45 + sin(time * 5 + quirk(cradle.at) * 40) * hunger * 0.6),
    ribs: larva,
  }
}

fn of_chore(job: Job, chore: Chore, time: F64) -> Prop? {
  var prop = match job {
    :nursing => return none
    :building => clod(chore.spot)
    :milling | :foraging => seed(chore.spot)
  }

  if chore.kind == :rubble { prop.radii *= 1.6 }

  // What has just fallen is still in the air, and looks larger.
  if job != :milling {
    prop.radii *= 1 + saturate(1 - F32(time - chore.since) * 3).powi(2)
  }

  prop
}

// What she has taken on lies where it is until she picks it up.
fn of_task(task: Task, ant: Ant, time: F64) -> Prop? {
  var prop = try of_chore(task.site.job, task.chore, time)
  if ant.doing != :carrying { return prop }
  if task.site.job == :milling { prop = loaf(task.chore.spot) }
  if task.site.job == :building { prop = clod(task.chore.spot) }
  Prop {
    ..prop,
    at: bend(ant.body.at) + direction(ant.body.heading) * 1.1,
    angle: ant.body.heading + 1.2,
  }
}

fn of_trace(trace: Trace) -> Prop? {
  whole = match trace.kind {
    :loaf => loaf(trace.at)
    :patch => clod(trace.at)
    :remains => remains(trace.at)
    :dust | :hatching => return none
  }

  Prop { ..whole, radii: whole.radii * mix(0.1, 1, saturate(trace.left * 2)) }
}

fn seed(spot: Vec2) -> Prop {
  color = rgb(0.68, 0.52, 0.2).mix(rgb(0.55, 0.58, 0.18), fract(quirk(spot) * 9))
  Prop { at: bend(spot), angle: quirk(spot) * tau, radii: vec2(0.56, 0.27), color, gloss: 0.5 }
}

fn clod(spot: Vec2) -> Prop {
  radius = 0.45 + fract(quirk(spot) * 9) * 0.25
  color = rgb(0.26, 0.14, 0.075) * (0.75 + fract(quirk(spot) * 31) * 0.6)
  Prop { at: bend(spot), angle: quirk(spot) * tau, radii: vec2(1.15, 1) * radius, color, lumps: 1 }
}

fn loaf(spot: Vec2) -> Prop {
  Prop { at: bend(spot), angle: 0, radii: vec2(0.4, 0.4), color: rgb(0.95, 0.66, 0.3), lumps: 0.4 }
}

// An ant who has died of old age lies curled up.
fn remains(spot: Vec2) -> Prop {
  Prop {
    at: bend(spot),
    angle: quirk(spot) * tau,
    radii: vec2(0.7, 0.28),
    color: rgb(0.12, 0.13, 0.16),
    curl: 0.9,
    ribs: 1,
  }
}

// The quad leaves room for a curl and a shadow.
const margin: F32 = 1.7

pub fn Prop.quad(self) -> Quad { Quad.rectangle(@at, @radii * (margin * 2), @angle) }

// `pixel` is the width of one of the screen's pixels. The result is premultiplied.
pub fn Prop.color_at(self, uv: Vec2, pixel: F32) -> Rgba {
  flat = (uv * 2 - 1) * margin
  bump = sin(flat.x * 3.1 + @angle * 9) * sin(flat.y * 3.7 + @angle * 5) * @lumps * 0.2
  at = vec2(flat.x, flat.y + (flat.x * flat.x - 0.4) * @curl) * (1 + bump)
  light = sunward.rotate(direction(-@angle))
  shadow = black.with_alpha(smoothstep(1.35, 0.7, (at + light * 0.3).length()) * 0.6)
  creases = 1 - smoothstep(0.3, 1, sin(at.x * 13)) * @ribs * saturate(0.35 - pixel * 2)
  cover = coverage((at.length() - 1) * @radii.y, pixel)
  paint(shadow, dome(@color * creases, at, light, @gloss), cover)
}
