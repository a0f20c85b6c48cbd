import shading { vec2 }
import ../../rules/habits { Habit }
import ../counting { backlog_of }
import ../portrait

test "two heaps in a room make one need, which spreads from halfway between them" {
  (x, need, is_taken) = each((65, 60, true), (53, 32, true), (52, 30, false))
  var world = lone_ant(vec2(F32(x), 0), 30)
  for _ in 0..3 {
    world.add_chore(:foraging, vec2(60, 0))
    world.add_chore(:foraging, vec2(70, 0))
  }

  expect need_at(world, vec2(F32(x), 0), :foraging) == need
  world.move_ants(longest_step, Switches {})
  expect world.colony.workers[0].task?.chore.spot == if is_taken { vec2(60, 0) } else { none }
}

fn meters(world: World) -> List<(Int, Int)> {
  seen = portrait.of(world, 1) else panic("she's missing")
  seen.readings.map(reading => (reading.need, reading.threshold))
}

test "her job's meter shows what moved her until her task ends, and the others show the present" {
  (site, heap) = (Site { room: 7, job: :building }, vec2(27, -4))
  var world = lone_ant(heap + vec2(0, 8.5), 40)
  heap_up(edit world, site, heap, 11)
  expect meters(world) == [(0, 40), (55, 40), (0, 40), (0, 40)]
  while world.ants[0].doing != :carrying { world.move_ants(longest_step, Switches {}) }

  // At 24 paces, the ten clods that are left make a need of 10.
  world.ants[0].body.at = heap + vec2(24.5, 0)
  world.colony.fade_habits(0)
  heap_up(edit world, Site { room: 37, job: :foraging }, world.ants[0].body.at, 2)
  expect meters(world) == [(0, 53), (55, 40), (0, 53), (20, 53)]

  match each("finishes", "drops it", "is scooped") {
    "finishes" => {
      world.ants[0].goal = world.ants[0].body.at
      world.move_ants(longest_step, Switches {})
      expect meters(world)[1] == (10, 27)
    }
    "drops it" => {
      world.evacuate(site.room)
      expect meters(world)[1] == (11, 53)
    }
    else => {
      world.scoop(_ => true)
      expect meters(world)[1] == (0, 53)
    }
  }
}

// ## The switches

// The lone ant finishes the task that she has, or else the next one, without growing any older.
fn finish_a_clod(edit world: World, switches: Switches) {
  (age, clods) = (world.ants[0].age, backlog_of(world, :building))
  for _ in 0..900 {
    world.move_ants(longest_step, switches)
    world.ants[0].age = age
    if backlog_of(world, :building) < clods { break }
  }

  expect backlog_of(world, :building) == clods - 1
}

test "with Practice off a clod lowers no threshold, though habits still fade" {
  (site, unpracticed) = (Site { room: 7, job: :building }, Switches { practice: false })
  var world = World { cradles: [], rng: random.new(1) }
  world.ants.push(Ant.new(edit world.rng, 1, nest.room_center(site.room), 16.5))
  world.colony.add_worker(Habits.new(_ => habits.Habit(54, 80)))
  heap_up(edit world, site, nest.room_center(site.room), 40)
  var twin = copy world
  finish_a_clod(edit twin, Switches {})
  expect twin.colony.workers[0].habits.threshold(:building) == 27

  finish_a_clod(edit world, unpracticed)
  for threshold in [54, 72, 80] {
    expect world.colony.workers[0].habits.threshold(:building) == threshold
    for _ in 0..60 { world.move_ants(longest_step, unpracticed) }
  }

  finish_a_clod(edit world, Switches {})
  expect world.colony.workers[0].habits.threshold(:building) == 40
}

test "with Drift off, an ant ages and dies where she waited, in the nest or the dish" {
  (drift, is_scooped) = (each(false, true), each(false, true))
  var world = lone_ant(vec2(31, 0), 300)
  if is_scooped { world.scoop(_ => true) }
  haunt = ant.haunt_at(20)
  world.run(30, switches: Switches { drift })
  older = portrait.of(world, 1)?.ant else panic("she's missing")
  expect (older.age - 25).abs() < 0.01
  expect if drift { older.haunt > haunt + 2 } else { older.haunt == haunt }

  world.run(260, switches: Switches { drift })
  expect portrait.of(world, 1) is none
}

test "with Drift off, work still moves where an ant waits" {
  var world = lone_ant(nest.room_center(7), 40)
  heap_up(edit world, Site { room: 7, job: :building }, nest.room_center(7), 40)
  finish_a_clod(edit world, Switches { drift: false })
  expect Ring.galleries.middle < world.ants[0].haunt < ant.haunt_at(20) - 2
}
