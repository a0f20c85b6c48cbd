// Putting the dish's ants back, seen from outside the world.
import shading { Vec2, vec2 }
import ../rules/colony { Site, Task }
import ./ant { Ant }
import ./nest
import ./world { World, are_same, longest_step }

fn id_of(world: World, serial: Int) -> Size {
  world.ants.find_where(ant => ant.serial == serial) else panic("she isn't in the nest")
}

fn ant_of(world: World, serial: Int) -> Ant { world.ants[id_of(world, serial)] }

fn task_of(world: World, serial: Int) -> Task? { world.colony.workers[id_of(world, serial)].task }

fn idler_near(world: World, place: Vec2) -> Ant {
  idle = world.ants.filter(ant => ant.occupation is none)
  idle.min_by(ant => (ant.body.at - place).length()) else panic("nobody is idle")
}

// Scoops just the first ant whose task is suitable, and returns her as she was, with that task.
fn lift_worker(edit world: World, is_suitable: fn(Ant, Task) -> Bool) -> (Ant, Task) {
  ants = copy world.ants
  for id, ant in ants {
    task = copy world.colony.workers[id].task else continue
    if not is_suitable(ant, task) { continue }
    world.scoop(other => other.serial == ant.serial)
    return (ant, task)
  }

  panic("nobody has such a task")
}

test "idle ants from three places land idle on their own spots, and a second time does nothing" {
  var world = World.new(1)
  before = copy world
  idlers = [vec2(0, 55), vec2(-37, 0), vec2(27, 0)].map(place => idler_near(world, place))
  for idler in idlers { world.scoop(ant => ant.serial == idler.serial) }
  expect world.captives.size == 3 and world.put_back()
  expect world.captives.is_empty() and world.ants.size == before.ants.size
  for was in idlers {
    now = ant_of(world, was.serial)
    expect (now.body.at, now.age, now.doing, now.occupation)
      == (was.body.at, was.age, :idling, none)
    expect world.colony.workers[id_of(world, was.serial)]
      == before.colony.workers[id_of(before, was.serial)]
  }

  emptied = copy world
  expect not world.put_back() and are_same(world, emptied)
}

test "a forager goes back to her own seed in a heap, and brings it home" {
  var world = World.new(1)
  (site, spilled) = (Site { room: nest.room_at(vec2(55, 0)), job: :foraging }, world.time)
  world.spill(vec2(55, 0), 120)
  world.run(3)
  expect world.colony.backlog(site).waiting.count(chore => chore.since == spilled) > 30
  (was, task) = lift_worker(
    edit world,
    (ant, held) => ant.doing == :handling and held.site == site and held.chore.since == spilled,
  )

  world.put_back()
  now = ant_of(world, was.serial)
  expect (now.body.at, now.occupation, now.doing) == (was.body.at, :foraging, :approaching)
  expect task_of(world, was.serial)?.chore == task.chore
  expect not world.colony.backlog(site).waiting.has(task.chore)

  while task_of(world, was.serial) is not none {
    expect task_of(world, was.serial)?.chore == task.chore and world.time < spilled + 30
    world.run(longest_step)
  }

  expect nest.ring_at(ant_of(world, was.serial).body.at.length()) == :granary
  expect not world.colony.backlog(site).waiting.has(task.chore)
}

test "a builder who was carrying a clod goes back for it, with empty jaws, in the buried room" {
  var world = World.new(1)
  site = Site { room: nest.room_at(vec2(-14.2, 0)), job: :building }
  world.collapse(site.room)
  world.run(5)
  expect world.colony.backlog(site).waiting.size > 60
  (was, task) = lift_worker(edit world, (ant, held) => {
    ant.doing == :carrying and held.site == site and nest.room_at(ant.body.at) == site.room
  })

  world.put_back()
  now = ant_of(world, was.serial)
  expect (now.body.at, now.doing, now.goal) == (was.body.at, :approaching, task.chore.spot)
  expect task_of(world, was.serial)?.chore == task.chore
}

test "an ant lands where the last scoop found her, with the age and habits that she has now" {
  var world = World.new(1)
  serial = idler_near(world, vec2(0, 55)).serial
  world.scoop(ant => ant.serial == serial)
  world.pour(vec2(0, -55), 40)
  world.run(1)
  was = ant_of(world, serial)
  expect was.doing == :idling and was.body.at.y < -50
  world.scoop(ant => ant.serial == serial)
  world.run(12)
  habits = copy world.captives[0].habits

  world.put_back()
  now = ant_of(world, serial)
  expect now.body.at == was.body.at and (now.age - was.age - 2).abs() < 0.01
  expect world.colony.workers[id_of(world, serial)].habits == habits
}

test "an idle ant lands among the rubble of a gallery that has fallen since" {
  var world = World.new(1)
  was = world.ants.first_where(ant => {
    ant.doing == :idling and nest.ring_at(ant.body.at.length()) == :galleries
  }) else panic("nobody is idle in the galleries")

  room = nest.room_at(was.body.at)
  world.scoop(ant => ant.serial == was.serial)
  world.collapse(room)
  world.put_back()
  expect world.is_buried(room)
  expect ant_of(world, was.serial).body.at == was.body.at and task_of(world, was.serial) is none
}

// ## When she can't go back to her chore

test "a poured ant has forgotten her chore" {
  var world = World.new(1)
  world.spill(vec2(55, 0), 120)
  world.run(3)
  (was, _) = lift_worker(edit world, (ant, _) => ant.doing == :handling and ant.body.at.x > 52)
  world.pour(was.body.at, 1)
  world.scoop(ant => ant.serial == was.serial)
  world.put_back()
  expect task_of(world, was.serial) is none
}

test "a nurse lands idle if her room has been buried, however hungry its brood are" {
  var world = World.new(1)
  world.scoop(ant => ant.occupation == :nursing)
  (site, is_buried) = (Site { room: 1, job: :nursing }, each(false, true))
  if is_buried { world.collapse(site.room) }
  world.put_back()
  expect world.colony.workers.any(worker => worker.task?.site == site) == not is_buried
}

test "an ant whose chore someone else has taken lands idle and dazed, and takes no other" {
  var world = World.new(1)
  world.spill(vec2(55, 0), 120)
  world.run(3)
  (was, task) = lift_worker(edit world, (ant, _) => ant.doing == :handling and ant.body.at.x > 52)
  world.spill(vec2(55, 0), 300)
  while world.colony.backlog(task.site).waiting.has(task.chore) { world.run(longest_step) }
  expect world.colony.backlog(task.site).waiting.size > 100

  world.put_back()
  now = ant_of(world, was.serial)
  expect task_of(world, was.serial) is none and (now.doing, now.next_sniff) == (:idling, 1.5)
}

test "a forager who was nearly home lands idle, since her seed's need is too faint there" {
  var world = World.new(1)
  (was, task) = lift_worker(edit world, (ant, held) => {
    held.site.job == :foraging and (held.chore.spot - ant.body.at).length() > 22
  })

  world.put_back()
  expect ant_of(world, was.serial).body.at == was.body.at and task_of(world, was.serial) is none
  expect world.colony.backlog(task.site).waiting.has(task.chore)
}
