// Signs of what can't be seen directly: how far a need carries, and who has grown young again.
import shading { Rgb, Rgba, fract, rgb, smoothstep, sqrt, white }
import ../life/traces { Trace }
import ../life/world { World }
import ../rules/colony { Site }
import ../rules/jobs { Job }
import ./colors
import ./halo { Halo }
import ./lens { bend }

fn light(color: Rgb, amount: F32) -> Rgba { (color * amount).with_alpha(0) }

// What's drawn under the ants. `pixel` is the width of one of the window's pixels.
pub fn on_ground(world: World, pixel: F32) -> List<Halo> {
  var halos = world.calls().flat_map(site => ripples(world, site))
  for ant in world.ants {
    if not ant.is_young_again() { continue }
    halos.push(
      Halo.ring(
        bend(ant.body.at),
        1.35,
        max(pixel * 1.4, 0.1),
        colors.of(:foraging).mix(white, 0.15).opaque(),
      )
    )
  }

  halos
}

// What's drawn over them.
pub fn in_air(world: World) -> List<Halo> { world.traces.filter_map(of_trace) }

// A large backlog sends out ripples, as far as it would move a typical ant who isn't used to it.
fn ripples(world: World, site: Site) -> List<Halo> {
  (job, source) = (site.job, world.colony.backlog(site).source)
  range = carries(job, world.colony.need(site, 0))
  if range < 12 { return [] }
  List.filled_by(2, k => {
    spread = fract(F32(world.time % 1000) * 0.3 + F32(k) / 2 + F32(site.room) * 0.04)
    strength = smoothstep(12, 24, range) * smoothstep(0, 0.15, spread) * (1 - spread)
    Halo.ring(bend(source), range * spread, 0.5 + spread, light(colors.of(job), strength * 0.2))
  })
}

// The distance at which a need has fallen to a typical threshold.
fn carries(job: Job, need: Int) -> F32 {
  typical: F32 = if job == :nursing { 170 } else { 75 }
  F32(job.reach) * sqrt(max(F32(need) / typical - 1, 0))
}

fn of_trace(trace: Trace) -> Halo? {
  (at, gone) = (bend(trace.at), 1 - trace.left)
  match trace.kind {
    :dust => Halo.disc(
      at,
      0,
      3 + sqrt(gone) * 6,
      rgb(0.3, 0.21, 0.14).opaque() * (trace.left * trace.left * 0.6),
    )
    :hatching => Halo.ring(at, 0.6 + gone * 1.4, 0.3, light(rgb(1, 0.85, 0.7), trace.left * 0.5))
    :loaf | :patch | :remains => none
  }
}
