import ../counting { backlog_of, feeds_wanted }

test "the nursing backlog is exactly the feeds that the brood are waiting for" {
  var world = World.new(3)
  for _ in 0..30 {
    world.run(1)
    expect backlog_of(world, :nursing) == feeds_wanted(world)
  }
}

// The eggs that the queen lays in two seconds, if all of the cradles are empty.
fn eggs_laid(loaves: Int, is_buried: Bool) -> Int {
  var world = World.new(1)
  for edit cradle in world.cradles { cradle.growth = none }
  if is_buried { world.collapse(Ring.royal.first_room) }
  world.traces = List.filled(loaves, Trace { kind: :loaf, at: Vec2.zero() })
  for _ in 0..20 { world.raise_brood(longest_step) }
  world.cradles.count(cradle => cradle.growth is not none)
}

test "bread makes the queen lay faster, unless she's buried" {
  expect 0 < eggs_laid(0, false) < 20
  expect eggs_laid(500, false) > 70
  expect 0 < eggs_laid(500, true) < 20
}

test "an ant lives for about six minutes" {
  expect World.new(1).ants.all(one => 5 * 60 < one.lifespan * ant.day_seconds < 7 * 60)
}

test "a nest that loses every worker comes back" {
  set_time_limit(2m)
  var world = World.new(1)
  world.scoop(_ => true)
  world.collapse(Ring.royal.first_room)
  world.run(600)
  expect world.ants.size > 400 and world.captives.is_empty()
}
