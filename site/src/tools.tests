import shading { vec2 }

test "a scoop far out in the meadow leaves the ants who aren't under it" {
  var world = World.new(1)
  world.scoop(ant => ant.serial <= 40)
  Tool.pour.apply(edit world, vec2(100, 0), :tap)
  Tool.scoop.apply(edit world, vec2(125, 0), :tap)
  expect world.captives.size == 0
}
