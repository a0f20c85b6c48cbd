import shading { vec2 }

test "everyone is counted once, in the band for her age" {
  world = World.new(1)
  census = Census.of(world)
  expect census.rings.tally.total() == world.ants.size
  expect census.by_age.sum(band => band.total()) == world.ants.size
  expect census.by_age[2].at(:nursing)
    == world.ants.count(ant => 8 <= ant.age < 12 and ant.occupation == :nursing)
}

test "a nest that's left alone has no news" {
  set_time_limit(2m)
  var world = World.new(1), quiet = 0
  for _ in 0..100 {
    world.run(5)
    if Census.of(world).news() == :settled { quiet += 1 }
  }

  expect quiet >= 97
}

test "the news follows the viewer's meddling" {
  var world = World.new(1)
  world.spill(vec2(60, 0), 300)
  expect Census.of(world).news() == :harvest

  world.collapse(10)
  expect Census.of(world).news() == :buried

  world.scoop(ant => ant.occupation == :nursing)
  expect Census.of(world).news() == :hungry

  world.run(20)
  expect Census.of(world).news() == :young_again

  world.scoop(_ => true)
  expect Census.of(world).news() == :deserted
}

test "the news doesn't call the rings whole when a job has no workers, or they're out of place" {
  var world = World.new(1)
  world.scoop(ant => ant.occupation == :milling)
  expect Census.of(world).news() == :broken

  world.scoop(ant => ant.occupation == :building)
  world.pour(vec2(60, 0), 1000)
  expect Census.of(world).rings.tally.at(:milling) > 100 and Census.of(world).news() == :broken
}

// The news is silent about one or two, so the page's own test of this case can't see that it's
// none.
test "90 seconds after every nurse is scooped, nobody is young again any more" {
  var world = World.new(1)
  world.scoop(ant => ant.occupation == :nursing)
  for _ in 0..90 { world.run(1) }
  expect Census.of(world).young_again == 0
}
