import shading { vec2 }

test "a far heap is gathered, while ordinary seeds go on falling in its room and being fetched" {
  set_time_limit(2m)
  (heap, count) = (each(vec2(100, 0), vec2(80, 0), vec2(-97, 24)), each(30, 120, 500))
  var world = World.new(1), fetched = Set<u64>()
  (site, began) = (Site { room: nest.room_at(heap), job: :foraging }, world.time)
  world.spill(heap, count)
  var last_fall = began
  for _ in 0..300 {
    world.run(1)
    for chore in world.colony.backlog(site).waiting { last_fall = max(last_fall, chore.since) }
    expect world.time - last_fall < 20
    for id, worker in world.colony.workers {
      task = worker.task else continue
      if task.site == site and task.chore.since > began and world.ants[id].doing == :carrying {
        fetched.add(task.chore.since.bits())
      }
    }
  }

  // Some 225 fall in a room in five minutes.
  expect fetched.size > 170
  expect world.colony.backlog(site).waiting.count(chore => (chore.spot - heap).length() < 6) < 15
}

test "seeds stop falling if nobody fetches them, later in a room that has a far heap" {
  var world = World { cradles: [], rng: random.new(1) }
  world.spill(vec2(100, 0), 120)
  world.spill(vec2(-53, 0), 120)
  world.run(400)
  expect [37, 40, 43].map(room => Int(world.colony.backlog(Site { room, job: :foraging }).size))
    == [120 + 25 + 120, 25, 120]
}
