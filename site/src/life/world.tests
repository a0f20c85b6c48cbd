import shading { direction, vec2 }
import ../rules/habits { Habit }
import ./counting {
  ant_of, backlog_of, feeds_wanted, stored_in, worker_of, working_at, young_again,
}
import ./portrait

// Ant for ant and unit for unit, and with the same luck ahead of them. Other modules' tests use
// this too, but it has to be here to read the private fields.
pub fn are_same(one: World, other: World) -> Bool {
  var luck = copy one.rng, other_luck = copy other.rng
  one.colony == other.colony
    and one.ants == other.ants
    and one.cradles == other.cradles
    and one.traces == other.traces
    and one.captives == other.captives
    and one.rubble == other.rubble
    and (one.time, one.next_serial, luck.next())
      == (other.time, other.next_serial, other_luck.next())
}

fn share_in(world: World, job: Job, ring: Ring) -> F64 {
  workers = world.ants.filter(ant => ant.occupation == job)
  F64(workers.count(ant => nest.ring_at(ant.body.at.length()) == ring)) / F64(workers.size)
}

test "each job is mostly done in its own ring" {
  var world = World.new(1)
  world.run(30)
  expect share_in(world, :building, :galleries) > 0.8
  expect share_in(world, :milling, :granary) > 0.8
  expect share_in(world, :foraging, :meadow) > 0.5
}

fn expect_in_order(world: World) {
  expect world.ants.size == world.colony.workers.size
  for id, ant in world.ants {
    task = world.colony.workers[id].task
    expect nest.polar(ant.body.at).clearance() > 0
    expect (ant.doing == :idling) == (task is none)
    expect task is none or ant.occupation == task?.site.job
  }

  expect backlog_of(world, :nursing) == feeds_wanted(world)
}

test "no ant is ever inside a wall, and an ant is busy just when the ledger says so" {
  var world = World.new(2)
  for _ in 0..200 {
    world.run(longest_step)
    expect_in_order(world)
  }
}

fn average_age(world: World, job: Job) -> F32 {
  workers = world.ants.filter(ant => ant.occupation == job)
  workers.sum(ant => ant.age) / F32(workers.size)
}

test "generations later, the young still nurse and the old still forage, and some are idle" {
  set_time_limit(2m)
  var world = World.new(each(1, 2))
  world.run(800)
  expect world.ants.all(ant => ant.serial > founders)
  expect 600 < world.ants.size < 850
  expect 80 < working_at(world, none) < 290
  for k in 1..Job.all.size {
    expect average_age(world, Job.all[k]) > average_age(world, Job.all[k - 1]) + 6
  }
}

test "the nursing backlog is exactly the feeds that the brood are waiting for" {
  var world = World.new(3)
  for _ in 0..30 {
    world.run(1)
    expect backlog_of(world, :nursing) == feeds_wanted(world)
  }
}

test "at a screen's frame rate, no ant is stuck with one chore, even in a crush" {
  set_time_limit(4m)
  var world = World.new(5), began = Map<(Int, u64, u32), F64>()
  world.collapse(2)
  world.spill(direction(2) * 80, 300)
  for _ in 0..90 {
    for _ in 0..60 { world.run(1.0 / 60.0) }
    for id, ant in world.ants {
      task = world.colony.workers[id].task else continue
      key = (ant.serial, task.chore.since.bits(), task.chore.spot.x.bits())
      expect world.time - began.get_or_insert(key, world.time) < 55
    }
  }
}

test "the first ants are keen on the job of their ring, and on no other" {
  var world = World.new(1)
  for (age, keen_on) in [(5, Job.nursing), (16, :building), (26, :milling), (50, :foraging)] {
    world.add_founder(F32(age))
    habits = world.colony.workers[world.ants.size - 1].habits
    expect Job.all.filter(job => habits.threshold(job) == 27) == [keen_on]
  }
}

// The eggs that the queen lays in two seconds, if all of the cradles are empty.
fn eggs_laid(loaves: Int, is_buried: Bool) -> Int {
  var world = World.new(1)
  for edit cradle in world.cradles { cradle.growth = none }
  if is_buried { world.collapse(Ring.royal.first_room) }
  world.traces = List.filled(loaves, Trace { kind: :loaf, at: Vec2.zero() })
  for _ in 0..20 { world.raise_brood(longest_step) }
  world.cradles.count(cradle => cradle.growth is not none)
}

test "bread makes the queen lay faster, unless she's buried" {
  expect 0 < eggs_laid(0, false) < 20
  expect eggs_laid(500, false) > 70
  expect 0 < eggs_laid(500, true) < 20
}

test "an ant lives for about six minutes" {
  expect World.new(1).ants.all(one => 5 * 60 < one.lifespan * ant.day_seconds < 7 * 60)
}

// ## One ant

// A world with no brood and no work, and one ant who's about to look for some.
fn lone_ant(at: Vec2, threshold: Int) -> World {
  var world = World { cradles: [], rng: random.new(1) }
  world.ants.push(Ant.new(edit world.rng, 1, at, 20))
  world.colony.add_worker(Habits.new(_ => Habit(threshold, 300)))
  world
}

fn heap_up(edit world: World, site: Site, spot: Vec2, count: Int) {
  for _ in 0..count { world.colony.add_chore(site, Chore { spot }) }
}

test "each job in each room calls an ant, except that only digging does from under rubble" {
  for room in 0..colony.room_count {
    for job in Job.all {
      for has_fallen in [false, true] {
        (site, middle) = (Site { room, job }, nest.room_center(room))
        var world = lone_ant(middle, 40)
        heap_up(edit world, site, middle, 400)
        if has_fallen { world.collapse(room) }
        world.run(longest_step)
        expect world.colony.workers[0].task?.site
          == if world.is_buried(room) { Site { room, job: :building } } else { site }
      }
    }
  }
}

test "a room calls an ant from the moment that it's dug out" {
  (site, spot) = (Site { room: 19, job: :milling }, nest.room_center(19))
  var world = lone_ant(spot, 40)
  heap_up(edit world, site, spot, 400)
  for _ in 0..61 {
    world.colony.add_chore(Site { room: 19, job: :building }, Chore { spot, kind: :rubble })
  }

  world.rubble[19] = 61
  world.run(4)
  expect world.is_buried(19) and world.ants[0].doing == :carrying

  // She puts down the clod that opens the room just before a miller's turn.
  world.ants[0].goal = world.ants[0].body.at
  world.add_ant(spot, 20, :milling)
  world.run(longest_step)
  expect not world.is_buried(19)
  expect world.colony.workers[1].task?.site == site
}

// Its one ant has just picked up a seed from this spot, and picked a granary for it.
fn lone_forager(spot: Vec2) -> World {
  var world = lone_ant(spot, 27)
  for _ in 0..3 { world.add_chore(:foraging, spot) }
  while world.ants[0].doing != :carrying { world.move_ants(longest_step, Switches {}) }
  world
}

// Returns the room where she stores her seed. Until then, she has to keep it and her task.
fn bring_home(edit world: World) -> RoomId {
  (task, seeds) = (copy world.colony.workers[0].task, backlog_of(world, :foraging))
  for _ in 0..900 {
    world.move_ants(longest_step, Switches {})
    if world.colony.workers[0].task is none {
      expect backlog_of(world, :foraging) == seeds - 1 and backlog_of(world, :milling) == 1
      room = Ring.granary.room_ids().first_where(room => stored_in(world, room) == 1)
      return room else panic("it isn't in a granary")
    }

    expect world.colony.workers[0].task == task and world.ants[0].doing == :carrying
  }

  panic("she hasn't come home")
}

type Granary = Int where 19 <= it <= 36

test "a forager whose granary falls at any point on her way goes to the nearest that stands" (
  angle: u8,
  steps: u8,
  spared: List<Granary>,
) {
  var world = lone_forager(direction(F32(angle)) * 60)
  for _ in 0..steps {
    if (world.ants[0].goal - world.ants[0].body.at).length() >= 1.1 {
      world.move_ants(longest_step, Switches {})
    }
  }

  (at, picked) = (world.ants[0].body.at, nest.room_at(world.ants[0].goal))
  for room in Ring.granary.room_ids() {
    if not spared.has(room) { world.collapse(room) }
  }

  store = bring_home(edit world)
  if spared.is_empty() or spared.has(picked) {
    expect store == picked
  } else {
    expect spared.has(store)
    for room in spared {
      expect (nest.room_center(store) - at).length() <= (nest.room_center(room) - at).length()
    }
  }
}

test "a forager stores her seed under rubble if every granary is buried, unless one opens in time" {
  var world = lone_ant(vec2(60, 0), 27)
  for room in Ring.granary.room_ids() { world.collapse(room) }
  for _ in 0..100 { world.add_chore(:foraging, vec2(60, 0)) }
  while world.ants[0].doing != :carrying { world.move_ants(longest_step, Switches {}) }
  world.move_ants(longest_step, Switches {})

  if each(false, true) {
    world.rubble[28] = passable_rubble
    expect bring_home(edit world) == 28
  } else {
    store = bring_home(edit world)
    expect world.is_buried(store)
  }
}

test "a seed that was found in a granary goes back to its spot if that granary falls" {
  spot = nest.room_center(19)
  var world = lone_forager(spot)
  world.collapse(19)
  expect world.colony.workers[0].task is none and backlog_of(world, :milling) == 0
  expect world.colony.backlog(Site { room: 19, job: :foraging }).waiting.size == 3
}

// What her card would show, if she stood here with no task.
fn need_at(world: World, at: Vec2, job: Job) -> Int {
  var probed = copy world
  probed.add_ant(at, 20, job)
  seen = portrait.of(probed, world.next_serial) else panic("she's missing")
  seen.readings[Int(job)].need
}

test "two heaps in a room make one need, which spreads from halfway between them" {
  (x, need, is_taken) = each((65, 60, true), (53, 32, true), (52, 30, false))
  var world = lone_ant(vec2(F32(x), 0), 30)
  for _ in 0..3 {
    world.add_chore(:foraging, vec2(60, 0))
    world.add_chore(:foraging, vec2(70, 0))
  }

  expect need_at(world, vec2(F32(x), 0), :foraging) == need
  world.move_ants(longest_step, Switches {})
  expect world.colony.workers[0].task?.chore.spot == if is_taken { vec2(60, 0) } else { none }
}

fn meters(world: World) -> List<(Int, Int)> {
  seen = portrait.of(world, 1) else panic("she's missing")
  seen.readings.map(reading => (reading.need, reading.threshold))
}

test "her job's meter shows what moved her until her task ends, and the others show the present" {
  (site, heap) = (Site { room: 7, job: :building }, vec2(27, -4))
  var world = lone_ant(heap + vec2(0, 8.5), 40)
  heap_up(edit world, site, heap, 11)
  expect meters(world) == [(0, 40), (55, 40), (0, 40), (0, 40)]
  while world.ants[0].doing != :carrying { world.move_ants(longest_step, Switches {}) }

  // At 24 paces, the ten clods that are left make a need of 10.
  world.ants[0].body.at = heap + vec2(24.5, 0)
  world.colony.fade_habits(0)
  heap_up(edit world, Site { room: 37, job: :foraging }, world.ants[0].body.at, 2)
  expect meters(world) == [(0, 53), (55, 40), (0, 53), (20, 53)]

  match each("finishes", "drops it", "is scooped") {
    "finishes" => {
      world.ants[0].goal = world.ants[0].body.at
      world.move_ants(longest_step, Switches {})
      expect meters(world)[1] == (10, 27)
    }
    "drops it" => {
      world.evacuate(site.room)
      expect meters(world)[1] == (11, 53)
    }
    else => {
      world.scoop(_ => true)
      expect meters(world)[1] == (0, 53)
    }
  }
}

// ## The switches

// The lone ant finishes the task that she has, or else the next one, without growing any older.
fn finish_a_clod(edit world: World, switches: Switches) {
  (age, clods) = (world.ants[0].age, backlog_of(world, :building))
  for _ in 0..900 {
    world.move_ants(longest_step, switches)
    world.ants[0].age = age
    if backlog_of(world, :building) < clods { break }
  }

  expect backlog_of(world, :building) == clods - 1
}

test "with Practice off a clod lowers no threshold, though habits still fade" {
  (site, unpracticed) = (Site { room: 7, job: :building }, Switches { practice: false })
  var world = World { cradles: [], rng: random.new(1) }
  world.ants.push(Ant.new(edit world.rng, 1, nest.room_center(site.room), 16.5))
  world.colony.add_worker(Habits.new(_ => Habit(54, 80)))
  heap_up(edit world, site, nest.room_center(site.room), 40)
  var twin = copy world
  finish_a_clod(edit twin, Switches {})
  expect twin.colony.workers[0].habits.threshold(:building) == 27

  finish_a_clod(edit world, unpracticed)
  for threshold in [54, 72, 80] {
    expect world.colony.workers[0].habits.threshold(:building) == threshold
    for _ in 0..60 { world.move_ants(longest_step, unpracticed) }
  }

  finish_a_clod(edit world, Switches {})
  expect world.colony.workers[0].habits.threshold(:building) == 40
}

test "with Drift off, an ant ages and dies where she waited, in the nest or the dish" {
  (drift, is_scooped) = (each(false, true), each(false, true))
  var world = lone_ant(vec2(31, 0), 300)
  if is_scooped { world.scoop(_ => true) }
  haunt = ant.haunt_at(20)
  world.run(30, switches: Switches { drift })
  older = portrait.of(world, 1)?.ant else panic("she's missing")
  expect (older.age - 25).abs() < 0.01
  expect if drift { older.haunt > haunt + 2 } else { older.haunt == haunt }

  world.run(260, switches: Switches { drift })
  expect portrait.of(world, 1) is none
}

test "with Drift off, work still moves where an ant waits" {
  var world = lone_ant(nest.room_center(7), 40)
  heap_up(edit world, Site { room: 7, job: :building }, nest.room_center(7), 40)
  finish_a_clod(edit world, Switches { drift: false })
  expect Ring.galleries.middle < world.ants[0].haunt < ant.haunt_at(20) - 2
}

// ## Meddling

test "without nurses, reserves and then old foragers fill the nursery, and later they leave it" {
  set_time_limit(2m)
  var world = World.new(1)
  world.run(F32(each(0, 400)))
  idle = working_at(world, none)
  expect young_again(world) == 0

  world.scoop(ant => ant.occupation == :nursing)
  expect working_at(world, :nursing) == 0
  world.run(25)
  expect working_at(world, :nursing) > 140 and young_again(world) >= 15
  expect working_at(world, none) < idle / 2
  expect world.ants.count(
    ant => ant.is_young_again() and ant.body.at.length() < Ring.galleries.start
  ) >= 10

  world.run(150)
  expect working_at(world, :nursing) > 120 and young_again(world) < 3
}

test "a spill recruits foragers, and then makes work for millers" {
  var world = World.new(1)
  world.run(30)
  (foragers, millers) = (working_at(world, :foraging), working_at(world, :milling))
  world.spill(direction(0) * 70, 300)
  world.run(12)
  expect working_at(world, :foraging) > foragers + 100
  world.run(25)
  expect working_at(world, :milling) > millers + 40
}

test "a far heap is felt where it lies, and not in the middle of its room" {
  var world = World.new(1)
  world.spill(vec2(100, 0), 120)
  expect need_at(world, vec2(100, 0), :foraging) > 1000
  expect need_at(world, vec2(53, 0), :foraging) < 200
}

test "a far heap is gathered, while ordinary seeds go on falling in its room and being fetched" {
  set_time_limit(2m)
  (heap, count) = (each(vec2(100, 0), vec2(80, 0), vec2(-97, 24)), each(30, 120, 500))
  var world = World.new(1), fetched = Set<u64>()
  (site, began) = (Site { room: nest.room_at(heap), job: :foraging }, world.time)
  world.spill(heap, count)
  var last_fall = began
  for _ in 0..300 {
    world.run(1)
    for chore in world.colony.backlog(site).waiting { last_fall = max(last_fall, chore.since) }
    expect world.time - last_fall < 20
    for id, worker in world.colony.workers {
      task = worker.task else continue
      if task.site == site and task.chore.since > began and world.ants[id].doing == :carrying {
        fetched.add(task.chore.since.bits())
      }
    }
  }

  // Some 225 fall in a room in five minutes.
  expect fetched.size > 170
  expect world.colony.backlog(site).waiting.count(chore => (chore.spot - heap).length() < 6) < 15
}

test "seeds stop falling if nobody fetches them, later in a room that has a far heap" {
  var world = World { cradles: [], rng: random.new(1) }
  world.spill(vec2(100, 0), 120)
  world.spill(vec2(-53, 0), 120)
  world.run(400)
  expect [37, 40, 43].map(room => Int(world.colony.backlog(Site { room, job: :foraging }).size))
    == [120 + 25 + 120, 25, 120]
}

test "seeds that are spilled in a gallery or a granary are gathered within a minute" {
  var world = World.new(1)
  site = Site { room: each(Ring.galleries, :granary).first_room, job: :foraging }
  world.spill(nest.room_center(site.room), 120)
  expect world.colony.backlog(site).size > 110
  world.run(60)
  expect world.colony.backlog(site).size < 30
}

test "a collapsed chamber is out of use until builders have dug it out" {
  var world = World.new(1)
  (room, builders) = (each(0, 2, 10, 25), working_at(world, :building))
  world.collapse(room)
  world.run(8)
  expect world.is_buried(room) and working_at(world, :building) > builders + 60
  for worker in world.colony.workers {
    if worker.task is some(task) and task.site.room == room { expect task.site.job == :building }
  }

  world.run(60)
  expect not world.is_buried(room)
}

test "no seed is stored in a granary while it's buried, even by those who were on their way" {
  var world = World.new(1)
  room = nest.room_at(vec2(36.7, 6.5))
  world.spill(vec2(49.3, 8.5), 360)
  world.run(F32(each(0, 7)))
  world.collapse(room)
  stored = stored_in(world, room)
  while world.is_buried(room) {
    expect stored_in(world, room) == stored and world.time < 120
    world.run(longest_step)
  }

  // Once it's dug out, it's used again.
  (site, opened) = (Site { room, job: :milling }, world.time)
  world.run(30)
  expect world.colony.backlog(site).waiting.any(chore => chore.since > opened)
}

test "the meadow has no roof to collapse" {
  var world = World.new(1)
  clods = backlog_of(world, :building)
  world.collapse(Ring.meadow.first_room)
  expect backlog_of(world, :building) == clods
}

test "an ant who's poured has the habits that she was taken with" {
  var world = World.new(1)
  (serial, habits) = (world.ants[7].serial, copy world.colony.workers[7].habits)
  world.scoop(ant => ant.serial == serial)
  world.pour(direction(1) * 60, 10)
  expect worker_of(world, serial).habits == habits and world.captives.is_empty()
  expect (ant_of(world, serial).body.at - direction(1) * 60).length() <= 4
}

test "the dish's ants age and forget while the world runs" {
  var world = World.new(1)
  world.scoop(ant => ant.occupation == :nursing)
  expect world.captives.count(held => held.habits.threshold(:nursing) < 40) > 100

  world.run(60)
  expect world.captives.size > 100
  expect world.captives.all(
    held => held.habits.threshold(:nursing) == held.habits.ceiling(:nursing)
  )
}

test "ants who come back from a stay in the dish aren't counted at the jobs that they left" {
  var world = World.new(1)
  world.scoop(ant => ant.occupation == :nursing)
  world.run(15)
  expect young_again(world) >= 15

  world.scoop(ant => ant.is_young_again())
  world.run(8)
  (nurses, veterans) = (working_at(world, :nursing), young_again(world))
  world.pour(direction(1) * 53, world.captives.size)
  expect (working_at(world, :nursing), young_again(world)) == (nurses, veterans)
}

test "a nest that loses every worker comes back" {
  set_time_limit(2m)
  var world = World.new(1)
  world.scoop(_ => true)
  world.collapse(Ring.royal.first_room)
  world.run(600)
  expect world.ants.size > 400 and world.captives.is_empty()
}

type Meddling = scoop(i8, i8) | pour(i8, i8) | put_back | spill(i8, i8) | collapse(RoomId) | wait
type Meddlings = List<Meddling> where it.size <= 12

test "the nest stays in order whatever the viewer does" (meddlings: Meddlings) {
  set_time_limit(2m)
  var world = World.new(4)
  for meddling in meddlings {
    population = world.ants.size + world.captives.size
    match meddling {
      :scoop(x, y) => world.scoop(ant => (ant.body.at - place(x, y)).length() < 15)
      :pour(x, y) => world.pour(place(x, y), 50)
      :put_back => world.put_back()
      :spill(x, y) => world.spill(place(x, y), 200)
      :collapse(room) => world.collapse(room)
      :wait => {}
    }

    expect world.ants.size + world.captives.size == population
    world.run(1)
    expect_in_order(world)
  }
}

fn place(x: i8, y: i8) -> Vec2 { Vec2 { x: F32(x), y: F32(y) } * 0.6 }
