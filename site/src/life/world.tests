fn share_in(world: World, job: Job, ring: Ring) -> F64 {
  workers = world.ants.filter(ant => ant.occupation == job)
  F64(workers.count(ant => nest.ring_at(ant.body.at.length()) == ring)) / F64(workers.size)
}

test "each job is mostly done in its own ring" {
  var world = World.new(1)
  world.run(30)
  expect share_in(world, :building, :galleries) > 0.8
  expect share_in(world, :milling, :granary) > 0.8
  expect share_in(world, :foraging, :meadow) > 0.5
}

test "no ant is ever inside a wall, and an ant is busy just when the ledger says so" {
  var world = World.new(2)
  for _ in 0..200 {
    world.run(longest_step)
    for id, ant in world.ants {
      expect nest.polar(ant.body.at).clearance() > 0
      expect (ant.doing == :idling) == (world.colony.workers[id].task is none)
    }
  }
}

fn average_age(world: World, job: Job) -> F32 {
  workers = world.ants.filter(ant => ant.occupation == job)
  workers.sum(ant => ant.age) / F32(workers.size)
}

fn backlog_of(world: World, job: Job) -> Int {
  var total = 0
  for room in 0..colony.room_count { total += world.colony.backlog(Site { room, job }).size }
  total
}

test "generations later, the young still nurse and the old still forage, and some are idle" {
  set_time_limit(2m)
  var world = World.new(each(1, 2))
  world.run(800)
  expect world.ants.all(ant => ant.serial > founders)
  expect 600 < world.ants.size < 850
  expect 80 < world.ants.count(ant => ant.occupation is none) < 290
  for k in 1..Job.all.size {
    expect average_age(world, Job.all[k]) > average_age(world, Job.all[k - 1]) + 6
  }
}

test "the nursing backlog is exactly the feeds that the brood are waiting for" {
  var world = World.new(3)
  for _ in 0..30 {
    world.run(1)
    expect backlog_of(world, :nursing) == world.cradles.sum(cradle => Int(cradle.hunger))
  }
}
