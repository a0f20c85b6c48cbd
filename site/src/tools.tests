import shading { vec2 }
import ./life/counting { backlog_of }
import ./life/world { are_same }
import ./rules/colony { Site }

test "a scoop far out in the meadow leaves the ants who aren't under it" {
  var world = World.new(1)
  world.scoop(ant => ant.serial <= 40)
  Tool.pour.apply(edit world, vec2(100, 0), :tap)
  Tool.scoop.apply(edit world, vec2(125, 0), :tap)
  expect world.captives.size == 0
}

test "an act that has nothing to do says so, and leaves even the nest's luck as it was" {
  meddling: Meddling = each(
    Meddling.scoop_nurses,
    :pour_all(vec2(53, 0)),
    :put_back,
    :touch(:scoop, vec2(14, 0), :tap),
    :touch(:pour, vec2(14, 0), :tap),
    :touch(:spill, vec2(70, 0), :tap),
    :touch(:collapse, vec2(14, 0), :tap),
  )

  var world = World.new(1)
  world.scoop(ant => ant.serial <= 40)
  expect meddling.apply(edit world)
  for _ in 0..4 { meddling.apply(edit world) }

  before = copy world
  expect not meddling.apply(edit world) and are_same(world, before)
}

test "a spill beyond 100 paces from the queen lands at 100" {
  var world = World.new(1)
  before = backlog_of(world, :foraging)
  Tool.spill.apply(edit world, vec2(150, 0), :tap)
  seeds = world.colony.backlog(Site { room: nest.room_at(vec2(100, 0)), job: :foraging }).waiting
  expect backlog_of(world, :foraging) == before + 120
  expect seeds.count(seed => (seed.spot - vec2(100, 0)).length() < 6) == 120
}
