const frame = Tick { seconds: 0.02, world_seconds: 0.08 }

test "the news stops calling the rings whole as soon as a scoop breaks them" {
  var subject = Subject(World.new(1))
  expect subject.census.news() == :settled
  expect subject.meddle(:scoop_nurses) and subject.census.news() == :hungry
}

test "the news stops calling the rings whole in the very frame in which they break by themselves" {
  var subject = Subject(World.new(1)), settled_frames = 0
  while not Rings.of(subject.world.ants).are_broken() {
    subject.advance(frame, Switches { drift: false })
    if subject.census.news() == :settled { settled_frames += 1 }
    expect subject.world.time < 330
  }

  expect settled_frames > 100 and subject.census.news() != :settled
}

test "the timeline gains four tallies a day, and keeps 30 days of them" {
  var subject = Subject(World.new(1))
  for quarters in 1..=125 {
    subject.advance(Tick { seconds: 0.375, world_seconds: 1.5 }, Switches {})
    expect subject.history.size == min(quarters, 120)
  }
}
