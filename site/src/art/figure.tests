import shading { vec2 }
import ../life/world { World }

// A finished fade can be out by a rounding.
fn is_gray(ant: Ant) -> Bool {
  off = coat_of(ant) - colors.idle
  off.r.abs() + off.g.abs() + off.b.abs() < 0.00001
}

test "a forager who has turned gray in the dish is blue as soon as she's back at her chore" {
  var world = World.new(1)
  world.scoop(_ => true)
  world.spill(vec2(55, 0), 120)
  world.run(10)
  expect world.captives.all(captive => is_gray(captive.ant))

  world.put_back()
  foragers = world.ants.filter(ant => ant.occupation == :foraging and ant.age > 3)
  expect foragers.size > 30 and foragers.all(ant => coat_of(ant) == colors.of(:foraging))
  expect world.ants.all(ant => ant.occupation is not none or is_gray(ant))
}
