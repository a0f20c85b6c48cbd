// Looks in the picture for each thing that should be there.
import shading { Vec2, direction, vec2 }
import test_tabs
import ../driving { open_paused }
import ../life/nest { Ring }
import ../life/world { World }
import ../looking { abdomen, color_at, job_of, loner, uncovered }
import ../rules/jobs { Job }
import ./lens { bend, unbend }
import ./plants

with test_tabs

test "the walls are sand, the floors are dark, and there's moss outside" {
  set_time_limit(8m)
  tab = open_paused()
  wall = color_at(tab, direction(0.5) * Ring.meadow.start)
  floor = color_at(tab, vec2(0, -4))
  moss = color_at(tab, vec2(52, 45))
  expect wall.r > wall.g > wall.b and wall.r > floor.r + 30
  expect moss.g > moss.r and moss.g > moss.b
}

test "each ant is drawn where she is, in the color of her job, and the queen is in the middle" {
  set_time_limit(8m)
  (tab, world) = (open_paused(), World.new(1))
  for job in Job.all {
    expect job_of(color_at(tab, abdomen(loner(world, job)))) == job
  }

  idle = color_at(tab, abdomen(loner(world, none)))
  expect idle.r > 100 and (idle.r - idle.b).abs() < 30

  queen = color_at(tab, Vec2.zero())
  expect queen.b > queen.r > queen.g + 20
}

// Where a job's chores lie, apart from any that are still falling.
fn waiting_spots(world: World, job: Job) -> List<Vec2> {
  calls = world.calls().filter(site => site.job == job)
  chores = calls.flat_map(site => world.colony.backlog(site).waiting)
  chores.filter(chore => chore.since < world.time - 0.5).map(chore => chore.spot)
}

test "larvae, seeds, clods and bread are drawn where they lie" {
  set_time_limit(8m)
  (tab, world) = (open_paused(), World.new(1))
  larvae = world.cradles.filter(cradle => 0.3 < (cradle.growth else 0) < 0.7 and cradle.hunger < 3)
  larva = color_at(tab, uncovered(world, larvae.map(cradle => cradle.at)))
  expect larva.r > 180 and larva.g > 170 and larva.b > 160

  for job in [Job.foraging, :milling] {
    seed = color_at(tab, uncovered(world, waiting_spots(world, job)))
    expect seed.g > 160 and seed.g > seed.b + 40
  }

  clod = color_at(tab, uncovered(world, waiting_spots(world, :building)))
  expect clod.r > 90 and clod.r > clod.g > clod.b

  loaves = world.traces.filter(trace => trace.kind == :loaf and trace.left > 0.5)
  loaf = color_at(tab, uncovered(world, loaves.map(trace => trace.at)))
  expect loaf.r > 170 and loaf.r > loaf.g > loaf.b + 30
}

test "a forager on her way home holds a seed in her jaws" {
  set_time_limit(8m)
  world = World.new(1)
  carrier = world.ants.first_where(ant => {
    ant.occupation == :foraging
      and ant.doing == :carrying
      and world.ants.count(other => (other.body.at - ant.body.at).length() < 3) == 1
  }) else panic("every carrier is in a crowd")

  seed = color_at(open_paused(), carrier.body.at + direction(carrier.body.heading) * 1.1)
  expect seed.g > 130 and seed.g > seed.b + 30
}

// A patch of floor beside a worker, with nothing standing or lying on it.
fn bare_floor(world: World, job: Job) -> Vec2 {
  things = props.all(world)
  workers = world.ants.filter(ant => ant.occupation == job)
  beside = workers.flat_map(ant => List.filled_by(6, k => ant.body.at + direction(F32(k)) * 1.6))
  bare = beside.first_where(at => {
    nearby = world.ants.filter(ant => (ant.body.at - at).length() < 4)
    nest.polar(at).clearance() > 1.5
      and nearby.count(ant => (ant.body.at - at).length() < 2.3) >= 2
      and nearby.all(ant => ant.occupation == job and (ant.body.at - at).length() > 1.3)
      and things.all(thing => (thing.at - bend(at)).length() > 1)
  })

  bare else panic("the floor is covered")
}

test "workers stain the floor around them with their color" {
  set_time_limit(8m)
  (tab, world) = (open_paused(), World.new(1))
  green = color_at(tab, bare_floor(world, :building))
  blue = color_at(tab, bare_floor(world, :foraging))
  expect green.g > green.r + 25 and green.g > green.b
  expect blue.b > blue.r + 25 and blue.b > blue.g
}

test "flowers are drawn where they grow" {
  set_time_limit(8m)
  petals = plants.all().filter(leaf => leaf.color.b > 0.15 and leaf.color.b > leaf.color.r * 1.5)
  petal = petals.min_by(leaf => leaf.root.x.abs() + leaf.root.y.abs() * 1.5)
    else panic("there are no violets")
  color = color_at(open_paused(), unbend(petal.root + petal.span * 0.6))
  expect color.b > color.r > color.g
}
