import shading { vec2 }
import test_tabs { css, wait }
import ./life/nest
import ./life/world { World }
import ./looking {
  abdomen, color_at, color_under, job_of, loner, open_paused, patch_of, point_at, draw_once, tap,
}

with test_tabs

test "a scoop moves the ants under it to the dish, and they can be poured back" {
  set_time_limit(8m)
  (tab, world) = (open_paused(), World.new(1))
  miller = loner(world, :milling)
  caught = world.ants.count(ant => (ant.body.at - miller.body.at).length() < Tool.scoop.reach)
  expect tab.is_visible("The dish is empty")

  tap(tab, miller.body.at)
  wait(2s)
  draw_once(tab)
  expect tab.is_visible("{caught} in the dish")
  expect job_of(color_at(tab, abdomen(miller))) is none

  tab.click("Pour")
  tap(tab, vec2(0, 55))
  expect tab.is_visible("The dish is empty")
}

test "a drag scoops all along its way, and the dish shows what it caught" {
  set_time_limit(8m)
  tab = open_paused()
  point_at(tab, nest.room_center(1))
  tab.pointer_down()
  for room in 2..=6 { point_at(tab, nest.room_center(room)) }
  tab.pointer_up()
  wait(2s)
  draw_once(tab)

  dish = patch_of(tab, "#dish")
  samples = List.filled_by(20, k => color_under(tab, dish.center + vec2(F32(k) * 4 - 40, 0)))
  expect samples.count(color => job_of(color) == :nursing) >= 3
  caught = tab.texts(css(".dish figcaption"))[0].cut(' ').0.to_int() else 0
  expect caught > 120
}

test "spilled seeds and a collapse's rubble are drawn where the viewer tapped" {
  set_time_limit(8m)
  tab = open_paused()
  (heap, chamber) = (vec2(40, -42), nest.room_center(0) + vec2(0, -3.5))
  expect color_at(tab, heap).r < 100 and color_at(tab, chamber).r < 70

  tab.click("Spill")
  tap(tab, heap)
  draw_once(tab)
  seed = color_at(tab, heap)
  expect seed.g > 110 and seed.g > seed.b + 30

  tab.click("Collapse")
  tap(tab, chamber)
  draw_once(tab)
  rubble = color_at(tab, chamber)
  expect rubble.r > 80 and rubble.r > rubble.g > rubble.b
}
