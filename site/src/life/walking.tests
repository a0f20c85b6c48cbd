import random
import shading { vec2 }
import ../rules/colony

// Takes the longest steps that the world ever does, and says whether she got there in time.
fn arrives(from: Vec2, goal: Vec2, most_steps: Int) -> Bool {
  var body = Body { at: from, heading: 0 }
  for step in 0..most_steps {
    if (body.at - goal).length() < 1 { return true }
    body.walk(goal, 0.6, (F32(step) * 0.4).sin() * 0.3)
    expect polar(body.at).clearance() > 0
  }

  false
}

test "an ant can walk from any room to any other, and never enters a wall" {
  var rng = random.new(1)
  for from in 0..colony.room_count {
    for to in 0..colony.room_count {
      expect arrives(nest.random_spot(edit rng, from), nest.random_spot(edit rng, to), 500)
    }
  }
}

test "an ant can walk between any two places on the floor" (from: (i8, i8), to: (i8, i8)) {
  start = nest.on_floor(vec2(F32(from.0), F32(from.1)) * 0.6)
  expect arrives(start, nest.on_floor(vec2(F32(to.0), F32(to.1)) * 0.6), 800)
}
