fn share_in(world: World, job: Job, ring: Ring) -> F64 {
  workers = world.ants.filter(ant => ant.occupation == job)
  F64(workers.count(ant => nest.ring_at(ant.body.at.length()) == ring)) / F64(workers.size)
}

test "each job is mostly done in its own ring" {
  var world = World.new(1)
  world.run(30)
  expect share_in(world, :building, :galleries) > 0.8
  expect share_in(world, :milling, :granary) > 0.8
  expect share_in(world, :foraging, :meadow) > 0.5
}

test "no ant is ever inside a wall, and an ant is busy just when the ledger says so" {
  var world = World.new(2)
  for _ in 0..200 {
    world.run(longest_step)
    for id, ant in world.ants {
      expect nest.polar(ant.body.at).clearance() > 0
      expect (ant.doing == :idling) == (world.colony.workers[id].task is none)
    }
  }
}
