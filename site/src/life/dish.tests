import random
import ../rules/habits { Habit }

// Every threshold of hers is 60, under a ceiling of 300, and she's halfway through her first day.
fn captive(edit rng: Rng, serial: Int, lifespan: F32) -> Captive {
  young = Ant { ..Ant.new(edit rng, serial, Vec2.zero(), 0.5), lifespan }
  capture(edit rng, young, Habits.new(_ => Habit(60, 300)), none)
}

fn wait(edit captives: List<Captive>, edit rng: Rng, seconds: Int) {
  for _ in 0..seconds * 10 { step(edit captives, edit rng, 0.1, true) }
}

test "every captive's habits fade once a day" {
  var rng = random.new(1)
  var captives: List<Captive> = [captive(edit rng, 1, 60), captive(edit rng, 2, 60)]
  for expected in [80, 106, 141, 188, 250, 300, 300] {
    wait(edit captives, edit rng, 6)
    expect captives.map(held => Int(held.habits.threshold(:milling))) == [expected, expected]
  }
}

test "captives stay in the dish, and each dies when her own time comes" {
  var rng = random.new(1)
  var captives = List.filled_by(30, k => captive(edit rng, k, F32(k + 1)))
  for day in 1..=30 {
    wait(edit captives, edit rng, 6)
    expect captives.map(held => held.ant.serial) == List.filled_by(30 - day, k => day + k)
    expect captives.all(held => held.ant.body.at.length() < radius)
  }
}
