// These look at the picture. A viewer who prefers reduced motion gets a page that starts paused, so
// a test can build the same world and knows where everything in it should be drawn.
import shading { Vec2, direction, vec2 }
import test_tabs { BrowserTab, TestColor, css, open_blank_tab, open_tab, wait }
import ./art/lens { Lens, bend }
import ./art/props
import ./life/ant { Ant }
import ./life/nest { Ring }
import ./life/world { World }
import ./rules/jobs { Job }

with test_tabs

const window = Lens { window: vec2(1000, 700) }

fn open_paused() -> BrowserTab {
  tab = open_blank_tab()
  tab.add_gpu()
  tab.resize(1000, 700)
  tab.set_reduced_motion(true)
  tab.set_frame_rate(4)
  tab.visit("/")
  wait(600ms)
  tab
}

fn color_at(tab: BrowserTab, place: Vec2) -> TestColor {
  point = window.point_of(place)
  tab.color_at(css("canvas"), F64(point.x), F64(point.y))
}

// The job whose color this is, judged by which channels lead.
fn job_of(color: TestColor) -> Job? {
  (r, g, b) = (color.r, color.g, color.b)
  if max(max(r, g), b) < 130 { return none }
  if r > b + 30 and b > g + 10 { return :nursing }
  if g > b + 10 and b > r + 40 { return :building }
  if r > g + 20 and g > b + 40 { return :milling }
  if b > g + 30 and g > r + 10 { :foraging } else { none }
}

// An ant who has had this occupation for a while, and has nobody on top of her.
fn loner(world: World, job: Job?) -> Ant {
  world.ants.first_where(ant => {
    ant.occupation == job
      and ant.age > 3
      and ant.career.all(stint => stint.day < ant.age - 0.5)
      and world.ants.count(other => (other.body.at - ant.body.at).length() < 1.9) == 1
  }) else panic("every such ant is in a crowd")
}

fn abdomen(ant: Ant) -> Vec2 { ant.body.at - direction(ant.body.heading) * 0.5 }

test "the walls are sand, the floors are dark, and there's moss outside" {
  set_time_limit(2m)
  tab = open_paused()
  wall = color_at(tab, direction(0.5) * Ring.meadow.start)
  floor = color_at(tab, vec2(0, -4))
  moss = color_at(tab, vec2(80, 0))
  expect wall.r > wall.g > wall.b and wall.r > floor.r + 30
  expect moss.g > moss.r and moss.g > moss.b
}

test "each ant is drawn where she is, in the color of her job, and the queen is in the middle" {
  set_time_limit(2m)
  (tab, world) = (open_paused(), World.new(1))
  for job in Job.all {
    expect job_of(color_at(tab, abdomen(loner(world, job)))) == job
  }

  idle = color_at(tab, abdomen(loner(world, none)))
  expect idle.r > 100 and (idle.r - idle.b).abs() < 30

  queen = color_at(tab, Vec2.zero())
  expect queen.b > queen.r > queen.g + 20
}

// The first of these places that no ant is standing on, and no second thing lies across.
fn uncovered(world: World, places: [Vec2]) -> Vec2 {
  things = props.all(world)
  clear = places.first_where(at => {
    world.ants.all(ant => (ant.body.at - at).length() > 1.4)
      and things.count(thing => (thing.at - bend(at)).length() < 0.9) <= 1
  })

  clear else panic("ants cover them all")
}

// Where a job's chores lie, apart from any that are still falling.
fn waiting_spots(world: World, job: Job) -> List<Vec2> {
  calls = world.calls().filter(call => call.site.job == job)
  chores = calls.flat_map(call => world.colony.backlog(call.site).waiting)
  chores.filter(chore => chore.since < world.time - 0.5).map(chore => chore.spot)
}

test "larvae, seeds, clods and bread are drawn where they lie" {
  set_time_limit(2m)
  (tab, world) = (open_paused(), World.new(1))
  larvae = world.cradles.filter(cradle => 0.3 < (cradle.growth else 0) < 0.7 and cradle.hunger < 3)
  larva = color_at(tab, uncovered(world, larvae.map(cradle => cradle.at)))
  expect larva.r > 180 and larva.g > 170 and larva.b > 160

  for job in [Job.foraging, :milling] {
    seed = color_at(tab, uncovered(world, waiting_spots(world, job)))
    expect seed.g > 160 and seed.g > seed.b + 40
  }

  clod = color_at(tab, uncovered(world, waiting_spots(world, :building)))
  expect clod.r > 90 and clod.r > clod.g > clod.b

  loaves = world.traces.filter(trace => trace.kind == :loaf and trace.left > 0.5)
  loaf = color_at(tab, uncovered(world, loaves.map(trace => trace.at)))
  expect loaf.r > 170 and loaf.r > loaf.g > loaf.b + 30
}

test "a browser without WebGPU is told so" {
  tab = open_tab("/")
  expect tab.is_visible("This page needs WebGPU.")
}
