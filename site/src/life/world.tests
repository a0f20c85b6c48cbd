// The world as a whole. Each part's own tests are beside it, in world/.
import shading { direction }
import ../rules/habits { Habit }
import ./counting { backlog_of, feeds_wanted, working_at }
import ./portrait

// ## Helpers, which the parts' tests share

// Ant for ant and unit for unit, and with the same luck ahead of them. Other modules' tests use
// this too, but it has to be here to read the private fields.
pub fn are_same(one: World, other: World) -> Bool {
  var luck = copy one.rng, other_luck = copy other.rng
  one.colony == other.colony
    and one.ants == other.ants
    and one.cradles == other.cradles
    and one.traces == other.traces
    and one.captives == other.captives
    and one.rubble == other.rubble
    and (one.time, one.next_serial, luck.next())
      == (other.time, other.next_serial, other_luck.next())
}

// A world with no brood and no work, and one ant who's about to look for some.
fn lone_ant(at: Vec2, threshold: Int) -> World {
  var world = World { cradles: [], rng: random.new(1) }
  world.ants.push(Ant.new(edit world.rng, 1, at, 20))
  world.colony.add_worker(Habits.new(_ => Habit(threshold, 300)))
  world
}

fn heap_up(edit world: World, site: Site, spot: Vec2, count: Int) {
  for _ in 0..count { world.colony.add_chore(site, Chore { spot }) }
}

// What her card would show, if she stood here with no task.
fn need_at(world: World, at: Vec2, job: Job) -> Int {
  var probed = copy world
  probed.add_ant(at, 20, job)
  seen = portrait.of(probed, world.next_serial) else panic("she's missing")
  seen.readings[Int(job)].need
}

// ## A nest left alone

fn share_in(world: World, job: Job, ring: Ring) -> F64 {
  workers = world.ants.filter(ant => ant.occupation == job)
  F64(workers.count(ant => nest.ring_at(ant.body.at.length()) == ring)) / F64(workers.size)
}

test "each job is mostly done in its own ring" {
  var world = World.new(1)
  world.run(30)
  expect share_in(world, :building, :galleries) > 0.8
  expect share_in(world, :milling, :granary) > 0.8
  expect share_in(world, :foraging, :meadow) > 0.5
}

fn average_age(world: World, job: Job) -> F32 {
  workers = world.ants.filter(ant => ant.occupation == job)
  workers.sum(ant => ant.age) / F32(workers.size)
}

test "generations later, the young still nurse and the old still forage, and some are idle" {
  set_time_limit(2m)
  var world = World.new(each(1, 2))
  world.run(800)
  expect world.ants.all(ant => ant.serial > founders)
  expect 600 < world.ants.size < 850
  expect 80 < working_at(world, none) < 290
  for k in 1..Job.all.size {
    expect average_age(world, Job.all[k]) > average_age(world, Job.all[k - 1]) + 6
  }
}

// ## Staying sound

// No ant is in a wall, and the ants and the brood agree with the ledger.
fn expect_sound(world: World) {
  expect world.ants.size == world.colony.workers.size
  for id, ant in world.ants {
    task = world.colony.workers[id].task
    expect nest.polar(ant.body.at).clearance() > 0
    expect (ant.doing == :idling) == (task is none)
    expect task is none or ant.occupation == task?.site.job
  }

  expect backlog_of(world, :nursing) == feeds_wanted(world)
}

test "no ant is ever inside a wall, and an ant is busy just when the ledger says so" {
  var world = World.new(2)
  for _ in 0..200 {
    world.run(longest_step)
    expect_sound(world)
  }
}

test "at a screen's frame rate, no ant is stuck with one chore, even in a crush" {
  set_time_limit(4m)
  var world = World.new(5), began = Map<(Int, u64, u32), F64>()
  world.collapse(2)
  world.spill(direction(2) * 80, 300)
  for _ in 0..90 {
    for _ in 0..60 { world.run(1.0 / 60.0) }
    for id, ant in world.ants {
      task = world.colony.workers[id].task else continue
      key = (ant.serial, task.chore.since.bits(), task.chore.spot.x.bits())
      expect world.time - began.get_or_insert(key, world.time) < 55
    }
  }
}

type Step = scoop(i8, i8) | pour(i8, i8) | put_back | spill(i8, i8) | collapse(RoomId) | wait
type Steps = List<Step> where it.size <= 12

fn place(x: i8, y: i8) -> Vec2 { Vec2 { x: F32(x), y: F32(y) } * 0.6 }

test "the nest stays sound whatever the viewer does" (steps: Steps) {
  set_time_limit(2m)
  var world = World.new(4)
  for step in steps {
    population = world.ants.size + world.captives.size
    match step {
      :scoop(x, y) => world.scoop(ant => (ant.body.at - place(x, y)).length() < 15)
      :pour(x, y) => world.pour(place(x, y), 50)
      :put_back => world.put_back()
      :spill(x, y) => world.spill(place(x, y), 200)
      :collapse(room) => world.collapse(room)
      :wait => {}
    }

    expect world.ants.size + world.captives.size == population
    world.run(1)
    expect_sound(world)
  }
}
