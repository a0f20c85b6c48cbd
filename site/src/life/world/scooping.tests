import shading { direction }
import ../counting { ant_of, worker_of, working_at, young_again }

test "without nurses, reserves and then old foragers fill the nursery, and later they leave it" {
  set_time_limit(2m)
  var world = World.new(1)
  world.run(F32(each(0, 400)))
  idle = working_at(world, none)
  expect young_again(world) == 0

  world.scoop(ant => ant.occupation == :nursing)
  expect working_at(world, :nursing) == 0
  world.run(25)
  expect working_at(world, :nursing) > 140 and young_again(world) >= 15
  expect working_at(world, none) < idle / 2
  expect world.ants.count(
    ant => ant.is_young_again() and ant.body.at.length() < Ring.galleries.start
  ) >= 10

  world.run(150)
  expect working_at(world, :nursing) > 120 and young_again(world) < 3
}

test "an ant who's poured has the habits that she was taken with" {
  var world = World.new(1)
  (serial, habits) = (world.ants[7].serial, copy world.colony.workers[7].habits)
  world.scoop(ant => ant.serial == serial)
  world.pour(direction(1) * 60, 10)
  expect worker_of(world, serial).habits == habits and world.captives.is_empty()
  expect (ant_of(world, serial).body.at - direction(1) * 60).length() <= 4
}

test "the dish's ants age and forget while the world runs" {
  var world = World.new(1)
  world.scoop(ant => ant.occupation == :nursing)
  expect world.captives.count(held => held.habits.threshold(:nursing) < 40) > 100

  world.run(60)
  expect world.captives.size > 100
  expect world.captives.all(
    held => held.habits.threshold(:nursing) == held.habits.ceiling(:nursing)
  )
}

test "ants who come back from a stay in the dish aren't counted at the jobs that they left" {
  var world = World.new(1)
  world.scoop(ant => ant.occupation == :nursing)
  world.run(15)
  expect young_again(world) >= 15

  world.scoop(ant => ant.is_young_again())
  world.run(8)
  (nurses, veterans) = (working_at(world, :nursing), young_again(world))
  world.pour(direction(1) * 53, world.captives.size)
  expect (working_at(world, :nursing), young_again(world)) == (nurses, veterans)
}
