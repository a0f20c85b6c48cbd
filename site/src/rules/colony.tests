import shading { vec2 }
import ./habits { Habit }

const cradles = Site { room: 1, job: :nursing }
const rubble = Site { room: 1, job: :building }

// One worker, whose thresholds are all 30, and this many chores at each of the two sites.
fn colony_with(chores: Int) -> Colony {
  var colony = Colony()
  colony.add_worker(Habits.new(_ => Habit(30, 300)))
  for k in 0..chores {
    colony.add_chore(cradles, Chore { spot: vec2(F32(k), 0) })
    colony.add_chore(rubble, Chore { spot: vec2(0, F32(k)) })
  }

  colony
}

test "every chore counts equally toward the average spot" (spots: List<(i8, i8)>) {
  if spots.is_empty() { return }
  average = average_spot(spots.map(((x, y)) => Chore { spot: vec2(F32(x), F32(y)) }))
  expect (F64(average.x) - F64(spots.sum(spot => Int(spot.0))) / F64(spots.size)).abs() < 0.0001
  expect (F64(average.y) - F64(spots.sum(spot => Int(spot.1))) / F64(spots.size)).abs() < 0.0001
}

test "a need that only equals her threshold isn't enough" {
  var three = colony_with(3), four = colony_with(4)
  expect not three.offer(0, cradles, 0)
  expect four.offer(0, cradles, 0)
}

test "the same backlog moves her from nearby, but not from far away" {
  var colony = colony_with(4)
  expect not colony.offer(0, cradles, 60)
  expect colony.offer(0, cradles, 5)
}

test "a need is felt at half strength at its job's reach, and taken work makes none" {
  var colony = colony_with(8)
  expect (colony.need(cradles, 60), colony.need(rubble, 8), colony.need(rubble, 24)) == (40, 40, 8)
  expect colony.offer(0, cradles, 0)
  expect colony.need(cradles, 0) == 70
}

test "she takes the oldest chore, and no second job" {
  var colony = colony_with(9)
  expect colony.offer(0, cradles, 0)
  expect not colony.offer(0, rubble, 0)
  expect colony.workers[0].task?.chore.spot == vec2(0, 0)
}

test "she can be offered a chore from the middle of the line, if the need is enough to move her" {
  var three = colony_with(3), four = colony_with(4)
  expect not three.offer(0, cradles, 0, place: 2) and three == colony_with(3)
  expect four.offer(0, cradles, 0, place: 2)
  expect four.workers[0].task?.chore.spot == vec2(2, 0)
  expect four.backlog(cradles).waiting.map(chore => chore.spot.x) == [0, 1, 3]
}

test "a backlog shrinks when the work is finished, and not when it's taken" {
  var colony = colony_with(9)
  expect colony.offer(0, cradles, 0)
  expect colony.backlog(cradles).size == 9

  colony.finish(0, true)
  colony.finish(0, true)
  expect (colony.backlog(cradles).size, colony.backlog(rubble).size) == (8, 9)
  expect colony.workers[0].habits.threshold(:nursing) == habits.keenest
}

test "a worker who dies leaves her chore waiting" {
  var colony = colony_with(9)
  expect colony.offer(0, cradles, 0)
  colony.remove_worker(0)
  expect colony.backlog(cradles).waiting.size == 9
}
