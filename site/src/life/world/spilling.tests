import shading { direction, vec2 }
import ../counting { working_at }

test "a spill recruits foragers, and then makes work for millers" {
  var world = World.new(1)
  world.run(30)
  (foragers, millers) = (working_at(world, :foraging), working_at(world, :milling))
  world.spill(direction(0) * 70, 300)
  world.run(12)
  expect working_at(world, :foraging) > foragers + 100
  world.run(25)
  expect working_at(world, :milling) > millers + 40
}

test "a far heap is felt where it lies, and not in the middle of its room" {
  var world = World.new(1)
  world.spill(vec2(100, 0), 120)
  expect need_at(world, vec2(100, 0), :foraging) > 1000
  expect need_at(world, vec2(53, 0), :foraging) < 200
}

test "seeds that are spilled in a gallery or a granary are gathered within a minute" {
  var world = World.new(1)
  site = Site { room: each(Ring.galleries, :granary).first_room, job: :foraging }
  world.spill(nest.room_center(site.room), 120)
  expect world.colony.backlog(site).size > 110
  world.run(60)
  expect world.colony.backlog(site).size < 30
}
