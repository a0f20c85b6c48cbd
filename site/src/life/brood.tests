import random

fn seconds_to_hatch(hunger: Hunger) -> Int {
  var cradle = Cradle { at: Vec2.zero(), growth: 0, hunger }, seconds = 1
  while not cradle.grow(1) { seconds += 1 }
  expect cradle.growth is none
  seconds
}

test "neglected young take four times as long, but still hatch" {
  expect 68 <= seconds_to_hatch(0) <= 69
  expect 272 <= seconds_to_hatch(most_hunger) <= 273
}

test "every cradle is on the nursery's floor" {
  var rng = random.new(1)
  for cradle in cradles(edit rng) {
    expect nest.ring_at(cradle.at.length()) == :nursery and nest.polar(cradle.at).clearance() > 0.6
  }
}
