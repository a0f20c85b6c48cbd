import shading { vec2 }
import ./life/world { are_same }

test "a scoop far out in the meadow leaves the ants who aren't under it" {
  var world = World.new(1)
  world.scoop(ant => ant.serial <= 40)
  Tool.pour.apply(edit world, vec2(100, 0), :tap)
  Tool.scoop.apply(edit world, vec2(125, 0), :tap)
  expect world.captives.size == 0
}

test "an act that has nothing to do says so, and leaves even the nest's luck as it was" {
  meddling: Meddling = each(
    Meddling.scoop_nurses,
    :pour_all(vec2(53, 0)),
    :put_back,
    :touch(:scoop, vec2(14, 0), :tap),
    :touch(:pour, vec2(14, 0), :tap),
    :touch(:spill, vec2(70, 0), :tap),
    :touch(:collapse, vec2(14, 0), :tap),
  )

  var world = World.new(1)
  world.scoop(ant => ant.serial <= 40)
  expect meddling.apply(edit world)
  for _ in 0..4 { meddling.apply(edit world) }

  before = copy world
  expect not meddling.apply(edit world) and are_same(world, before)
}
