import shading { direction, vec2 }
import ../counting { backlog_of, stored_in, working_at }

test "each job in each room calls an ant, except that only digging does from under rubble" {
  for room in 0..colony.room_count {
    for job in Job.all {
      for has_fallen in [false, true] {
        (site, middle) = (Site { room, job }, nest.room_center(room))
        var world = lone_ant(middle, 40)
        heap_up(edit world, site, middle, 400)
        if has_fallen { world.collapse(room) }
        world.run(longest_step)
        expect world.colony.workers[0].task?.site
          == if world.is_buried(room) { Site { room, job: :building } } else { site }
      }
    }
  }
}

test "a room calls an ant from the moment that it's dug out" {
  (site, spot) = (Site { room: 19, job: :milling }, nest.room_center(19))
  var world = lone_ant(spot, 40)
  heap_up(edit world, site, spot, 400)
  for _ in 0..61 {
    world.colony.add_chore(Site { room: 19, job: :building }, Chore { spot, kind: :rubble })
  }

  world.rubble[19] = 61
  world.run(4)
  expect world.is_buried(19) and world.ants[0].doing == :carrying

  // She puts down the clod that opens the room just before a miller's turn.
  world.ants[0].goal = world.ants[0].body.at
  world.add_ant(spot, 20, :milling)
  world.run(longest_step)
  expect not world.is_buried(19)
  expect world.colony.workers[1].task?.site == site
}

test "a collapsed chamber is out of use until builders have dug it out" {
  var world = World.new(1)
  (room, builders) = (each(0, 2, 10, 25), working_at(world, :building))
  world.collapse(room)
  world.run(8)
  expect world.is_buried(room) and working_at(world, :building) > builders + 60
  for worker in world.colony.workers {
    if worker.task is some(task) and task.site.room == room { expect task.site.job == :building }
  }

  world.run(60)
  expect not world.is_buried(room)
}

test "the meadow has no roof to collapse" {
  var world = World.new(1)
  clods = backlog_of(world, :building)
  world.collapse(Ring.meadow.first_room)
  expect backlog_of(world, :building) == clods
}

// ## Keeping seeds out

// Its one ant has just picked up a seed from this spot, and picked a granary for it.
fn lone_forager(spot: Vec2) -> World {
  var world = lone_ant(spot, 27)
  for _ in 0..3 { world.add_chore(:foraging, spot) }
  while world.ants[0].doing != :carrying { world.move_ants(longest_step, Switches {}) }
  world
}

// Returns the room where she stores her seed. Until then, she has to keep it and her task.
fn bring_home(edit world: World) -> RoomId {
  (task, seeds) = (copy world.colony.workers[0].task, backlog_of(world, :foraging))
  for _ in 0..900 {
    world.move_ants(longest_step, Switches {})
    if world.colony.workers[0].task is none {
      expect backlog_of(world, :foraging) == seeds - 1 and backlog_of(world, :milling) == 1
      room = Ring.granary.room_ids().first_where(room => stored_in(world, room) == 1)
      return room else panic("it isn't in a granary")
    }

    expect world.colony.workers[0].task == task and world.ants[0].doing == :carrying
  }

  panic("she hasn't come home")
}

type Granary = Int where 19 <= it <= 36

test "a forager whose granary falls at any point on her way goes to the nearest that stands" (
  angle: u8,
  steps: u8,
  spared: List<Granary>,
) {
  var world = lone_forager(direction(F32(angle)) * 60)
  for _ in 0..steps {
    if (world.ants[0].goal - world.ants[0].body.at).length() >= 1.1 {
      world.move_ants(longest_step, Switches {})
    }
  }

  (at, picked) = (world.ants[0].body.at, nest.room_at(world.ants[0].goal))
  for room in Ring.granary.room_ids() {
    if not spared.has(room) { world.collapse(room) }
  }

  store = bring_home(edit world)
  if spared.is_empty() or spared.has(picked) {
    expect store == picked
  } else {
    expect spared.has(store)
    for room in spared {
      expect (nest.room_center(store) - at).length() <= (nest.room_center(room) - at).length()
    }
  }
}

test "a forager stores her seed under rubble if every granary is buried, unless one opens in time" {
  var world = lone_ant(vec2(60, 0), 27)
  for room in Ring.granary.room_ids() { world.collapse(room) }
  for _ in 0..100 { world.add_chore(:foraging, vec2(60, 0)) }
  while world.ants[0].doing != :carrying { world.move_ants(longest_step, Switches {}) }
  world.move_ants(longest_step, Switches {})

  if each(false, true) {
    world.rubble[28] = passable_rubble
    expect bring_home(edit world) == 28
  } else {
    store = bring_home(edit world)
    expect world.is_buried(store)
  }
}

test "a seed that was found in a granary goes back to its spot if that granary falls" {
  spot = nest.room_center(19)
  var world = lone_forager(spot)
  world.collapse(19)
  expect world.colony.workers[0].task is none and backlog_of(world, :milling) == 0
  expect world.colony.backlog(Site { room: 19, job: :foraging }).waiting.size == 3
}

test "no seed is stored in a granary while it's buried, even by those who were on their way" {
  var world = World.new(1)
  room = nest.room_at(vec2(36.7, 6.5))
  world.spill(vec2(49.3, 8.5), 360)
  world.run(F32(each(0, 7)))
  world.collapse(room)
  stored = stored_in(world, room)
  while world.is_buried(room) {
    expect stored_in(world, room) == stored and world.time < 120
    world.run(longest_step)
  }

  // Once it's dug out, it's used again.
  (site, opened) = (Site { room, job: :milling }, world.time)
  world.run(30)
  expect world.colony.backlog(site).waiting.any(chore => chore.since > opened)
}
