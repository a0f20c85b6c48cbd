fn thresholds(habits: Habits) -> List<Int> { Job.all.map(job => Int(habits.threshold(job))) }

test "practice lowers one threshold, down to the keenest" {
  var habits = Habits.new(_ => Habit(90, 300))
  habits.practice(:milling)
  expect thresholds(habits) == [90, 90, 45, 90]

  for _ in 0..20 { habits.practice(:milling) }
  expect thresholds(habits) == [90, 90, keenest, 90]
}

test "an unused habit fades back to the ceiling that she was born with" {
  var habits = Habits.new(job => Habit(60, if job == :nursing { 200 } else { 400 }))
  habits.fade()
  expect thresholds(habits) == [80, 80, 80, 80]

  for _ in 0..30 { habits.fade() }
  expect thresholds(habits) == [200, 400, 400, 400]
}
