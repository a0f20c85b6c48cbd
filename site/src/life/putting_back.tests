// Putting the dish's ants back, seen from outside the world.
import shading { Vec2, vec2 }
import ../rules/colony { Chore, RoomId, Site, Task }
import ../rules/jobs { Job }
import ./ant { Ant }
import ./counting { ant_of, task_of, worker_of }
import ./nest
import ./world { World, are_same, longest_step }

fn idler_near(world: World, place: Vec2) -> Ant {
  idle = world.ants.filter(ant => ant.occupation is none)
  idle.min_by(ant => (ant.body.at - place).length()) else panic("nobody is idle")
}

// Scoops just the first ant whose task is suitable, and returns her as she was, with that task.
fn lift_worker(edit world: World, is_suitable: fn(Ant, Task) -> Bool) -> (Ant, Task) {
  ants = copy world.ants
  for id, ant in ants {
    task = copy world.colony.workers[id].task else continue
    if not is_suitable(ant, task) { continue }
    world.scoop(other => other.serial == ant.serial)
    return (ant, task)
  }

  panic("nobody has such a task")
}

test "idle ants from three places land idle on their own spots, and a second time does nothing" {
  var world = World.new(1)
  before = copy world
  idlers = [vec2(0, 55), vec2(-37, 0), vec2(27, 0)].map(place => idler_near(world, place))
  for idler in idlers { world.scoop(ant => ant.serial == idler.serial) }
  expect world.captives.size == 3 and world.put_back()
  expect world.captives.is_empty() and world.ants.size == before.ants.size
  for was in idlers {
    now = ant_of(world, was.serial)
    expect (now.body.at, now.age, now.doing, now.occupation)
      == (was.body.at, was.age, :idling, none)
    expect worker_of(world, was.serial) == worker_of(before, was.serial)
  }

  emptied = copy world
  expect not world.put_back() and are_same(world, emptied)
}

test "a forager goes back to her own seed in a heap, and brings it home" {
  var world = World.new(1)
  (site, spilled) = (Site { room: nest.room_at(vec2(55, 0)), job: :foraging }, world.time)
  world.spill(vec2(55, 0), 120)
  world.run(3)
  expect world.colony.backlog(site).waiting.count(chore => chore.since == spilled) > 30
  (was, task) = lift_worker(
    edit world,
    (ant, held) => ant.doing == :handling and held.site == site and held.chore.since == spilled,
  )

  world.put_back()
  now = ant_of(world, was.serial)
  expect (now.body.at, now.occupation, now.doing) == (was.body.at, :foraging, :approaching)
  expect task_of(world, was.serial)?.chore == task.chore
  expect not world.colony.backlog(site).waiting.has(task.chore)

  while task_of(world, was.serial) is not none {
    expect task_of(world, was.serial)?.chore == task.chore and world.time < spilled + 30
    world.run(longest_step)
  }

  expect nest.ring_at(ant_of(world, was.serial).body.at.length()) == :granary
  expect not world.colony.backlog(site).waiting.has(task.chore)
}

test "a builder who was carrying a clod goes back for it, with empty jaws, in the buried room" {
  var world = World.new(1)
  site = Site { room: nest.room_at(vec2(-14.2, 0)), job: :building }
  world.collapse(site.room)
  world.run(5)
  expect world.colony.backlog(site).waiting.size > 60
  (was, task) = lift_worker(edit world, (ant, held) => {
    ant.doing == :carrying and held.site == site and nest.room_at(ant.body.at) == site.room
  })

  world.put_back()
  now = ant_of(world, was.serial)
  expect (now.body.at, now.doing, now.goal) == (was.body.at, :approaching, task.chore.spot)
  expect task_of(world, was.serial)?.chore == task.chore
}

test "an ant lands where the last scoop found her, with the age and habits that she has now" {
  var world = World.new(1)
  serial = idler_near(world, vec2(0, 55)).serial
  world.scoop(ant => ant.serial == serial)
  world.pour(vec2(0, -55), 40)
  world.run(1)
  was = ant_of(world, serial)
  expect was.doing == :idling and was.body.at.y < -50
  world.scoop(ant => ant.serial == serial)
  world.run(12)
  habits = copy world.captives[0].habits

  world.put_back()
  now = ant_of(world, serial)
  expect now.body.at == was.body.at and (now.age - was.age - 2).abs() < 0.01
  expect worker_of(world, serial).habits == habits
}

test "an idle ant lands among the rubble of a gallery that has fallen since" {
  var world = World.new(1)
  was = world.ants.first_where(ant => {
    ant.doing == :idling and nest.ring_at(ant.body.at.length()) == :galleries
  }) else panic("nobody is idle in the galleries")

  room = nest.room_at(was.body.at)
  world.scoop(ant => ant.serial == was.serial)
  world.collapse(room)
  world.put_back()
  expect world.is_buried(room)
  expect ant_of(world, was.serial).body.at == was.body.at and task_of(world, was.serial) is none
}

// ## When she can't go back to her chore

test "a poured ant has forgotten her chore" {
  var world = World.new(1)
  world.spill(vec2(55, 0), 120)
  world.run(3)
  (was, _) = lift_worker(edit world, (ant, _) => ant.doing == :handling and ant.body.at.x > 52)
  world.pour(was.body.at, 1)
  world.scoop(ant => ant.serial == was.serial)
  world.put_back()
  expect task_of(world, was.serial) is none
}

test "a nurse lands idle if her room has been buried, however hungry its brood are" {
  var world = World.new(1)
  world.scoop(ant => ant.occupation == :nursing)
  (site, is_buried) = (Site { room: 1, job: :nursing }, each(false, true))
  if is_buried { world.collapse(site.room) }
  world.put_back()
  expect world.colony.workers.any(worker => worker.task?.site == site) == not is_buried
}

test "an ant whose chore someone else has taken lands idle and dazed, and takes no other" {
  var world = World.new(1)
  world.spill(vec2(55, 0), 120)
  world.run(3)
  (was, task) = lift_worker(edit world, (ant, _) => ant.doing == :handling and ant.body.at.x > 52)
  world.spill(vec2(55, 0), 300)
  while world.colony.backlog(task.site).waiting.has(task.chore) { world.run(longest_step) }
  expect world.colony.backlog(task.site).waiting.size > 100

  world.put_back()
  now = ant_of(world, was.serial)
  expect task_of(world, was.serial) is none and (now.doing, now.next_sniff) == (:idling, 1.5)
}

test "a forager who was nearly home lands idle, since her seed's need is too faint there" {
  var world = World.new(1)
  (was, task) = lift_worker(edit world, (ant, held) => {
    held.site.job == :foraging and (held.chore.spot - ant.body.at).length() > 22
  })

  world.put_back()
  expect ant_of(world, was.serial).body.at == was.body.at and task_of(world, was.serial) is none
  expect world.colony.backlog(task.site).waiting.has(task.chore)
}

// ## Against a plain model

// Where an ant stood when she was last lifted, and the task that she had.
data Lifted { at: Vec2, task: Task? }

// Whether this line of chores makes a need over her threshold, worked out from the line alone.
fn is_enough(line: [Chore], job: Job, at: Vec2, threshold: Int) -> Bool {
  from = vec2(line.sum(chore => chore.spot.x), line.sum(chore => chore.spot.y)) / F32(line.size)
  paces = (at - from).length().floor().to_int_clamped()
  line.size * 10 * job.reach.pow(2) / (job.reach.pow(2) + paces.pow(2)) > threshold
}

fn expect_put_back(edit world: World, lifted: Map<Int, Lifted>) {
  before = copy world
  expect world.put_back() == not before.captives.is_empty()
  expect world.captives.is_empty() and world.ants.size == before.ants.size + before.captives.size
  expect world.ants[..before.ants.size] == before.ants
  expect world.colony.workers[..before.ants.size] == before.colony.workers

  var lines = Map<Site, List<Chore>>()
  for captive in before.captives.reversed() {
    (now, worker) = (ant_of(world, captive.ant.serial), worker_of(world, captive.ant.serial))
    was = lifted.get(now.serial) else panic("she was never lifted")
    expect (now.body.at, now.age, worker.habits) == (was.at, captive.ant.age, captive.habits)

    var resumed: Task? = none
    if was.task is some(task) {
      (site, job) = (task.site, task.site.job)
      edit line = lines.get_or_insert(site, before.colony.backlog(site).waiting)
      if line.find(task.chore) is some(place)
          and (job == :building or not world.is_buried(site.room))
          and is_enough(line, job, was.at, captive.habits.threshold(job)) {
        _ = line.remove(place)
        resumed = task
      }
    }

    expect (worker.task?.site, worker.task?.chore) == (resumed?.site, resumed?.chore)
    expect now.doing == if resumed is none { :idling } else { :approaching }
    expect now.occupation
      == if resumed is none { captive.ant.occupation } else { resumed?.site.job }
  }

  for site, line in lines { expect world.colony.backlog(site).waiting == line }
}

type Step = scoop(i8, i8) | pour(i8, i8) | spill(i8, i8) | collapse(RoomId) | wait(u8) | put_back
type Steps = List<Step> where it.size <= 10

fn place_at(x: i8, y: i8) -> Vec2 { vec2(F32(x), F32(y)) * 0.4 }

fn lift_near(edit world: World, edit lifted: Map<Int, Lifted>, place: Vec2) {
  for id, ant in world.ants {
    lifted[ant.serial] = Lifted { at: ant.body.at, task: world.colony.workers[id].task }
  }

  world.scoop(ant => (ant.body.at - place).length() < 20)
}

test "whatever the viewer has done, each ant is put back as the model says, and no other moves" (
  steps: Steps,
) {
  set_time_limit(4m)
  var world = World.new(4), lifted = Map<Int, Lifted>()
  lift_near(edit world, edit lifted, vec2(28, 0))
  for step in steps {
    match step {
      :scoop(x, y) => lift_near(edit world, edit lifted, place_at(x, y))
      :pour(x, y) => world.pour(place_at(x, y), 50)
      :spill(x, y) => world.spill(place_at(x, y), 120)
      :collapse(room) => world.collapse(room)
      :wait(length) => world.run(F32(length) / 32)
      :put_back => expect_put_back(edit world, lifted)
    }
  }

  expect_put_back(edit world, lifted)
}

test "with every ant in the dish, each is put back as the model says" {
  var world = World.new(1), lifted = Map<Int, Lifted>()
  for room in 0..colony.room_count { lift_near(edit world, edit lifted, nest.room_center(room)) }
  expect world.ants.is_empty()
  world.run(F32(each(0, 8, 60)))
  expect_put_back(edit world, lifted)
  expect world.colony.workers.count(worker => worker.task is not none) > 150
}
