import math { pi }
import shading { direction, vec2 }
import test_tabs { BrowserTab, css, wait }
import ./driving { drag_through, figure_in, open_paused, patch_of, point_at, tap }
import ./life/nest { Ring }
import ./life/world { World }
import ./looking { abdomen, color_at, color_under, draw_once, job_of, loner }
import ./rules/colony { Site }

with test_tabs

test "a scoop moves the ants under it to the dish, and they can be poured back" {
  set_time_limit(8m)
  (tab, world) = (open_paused(), World.new(1))
  miller = loner(world, :milling)
  caught = world.ants.count(ant => (ant.body.at - miller.body.at).length() < Tool.scoop.reach)
  expect tab.is_visible("The dish is empty")

  tap(tab, miller.body.at)
  wait(2s)
  draw_once(tab)
  expect tab.is_visible("{caught} in the dish")
  expect job_of(color_at(tab, abdomen(miller))) is none

  tab.click("Pour")
  tap(tab, vec2(0, 55))
  expect tab.is_visible("The dish is empty")
}

test "the button and its key put a scoop's ants back where they were, and the page stays paused" {
  set_time_limit(8m)
  (tab, world) = (open_paused(), World.new(1))
  miller = loner(world, :milling)
  before = tab.texts(css(".legend b"))
  tap(tab, miller.body.at)
  wait(2s)
  expect tab.texts(css(".legend b")) != before

  if each(false, true) { tab.press("b") } else { tab.click("Put them back") }
  expect tab.is_visible("The dish is empty") and tab.is_visible("Play")

  // This takes the pointer's ring off her.
  tab.hover("Scoop")
  wait(2s)
  draw_once(tab)
  expect tab.texts(css(".legend b")) == before
  expect job_of(color_at(tab, abdomen(miller))) == :milling

  emptied = tab.screen()
  tab.press("b")
  wait(500ms)
  expect tab.screen() == emptied
}

test "a drag scoops all along its way, and the dish shows what it caught" {
  set_time_limit(8m)
  tab = open_paused()
  drag_through(tab, Ring.nursery.room_ids().map(nest.room_center))
  wait(2s)
  draw_once(tab)

  dish = patch_of(tab, "#dish")
  samples = List.filled_by(20, k => color_under(tab, dish.center + vec2(F32(k) * 4 - 40, 0)))
  expect samples.count(color => job_of(color) == :nursing) >= 3
  expect figure_in(tab, ".dish figcaption") > 120
}

test "spilled seeds are drawn where the viewer tapped" {
  set_time_limit(8m)
  (tab, heap) = (open_paused(), vec2(40, -42))
  expect color_at(tab, heap).r < 100

  tab.click("Spill")
  tap(tab, heap)
  draw_once(tab)
  seed = color_at(tab, heap)
  expect seed.g > 110 and seed.g > seed.b + 30
}

test "a collapse fills the chamber that was tapped with rubble" {
  set_time_limit(8m)
  var world = World.new(1)
  world.collapse(1)
  dust = world.traces.filter(trace => trace.kind == :dust)
  rubble = world.colony.backlog(Site { room: 1, job: :building }).waiting
  in_view = rubble.last_where(chore => {
    dust.all(puff => (puff.at - chore.spot).length() > 3)
      and world.ants.all(ant => (ant.body.at - chore.spot).length() > 1.4)
  }) else panic("dust and ants hide all of the rubble")

  tab = open_paused()
  tab.click("Collapse")
  tap(tab, nest.room_center(1))
  tab.hover("Collapse")
  draw_once(tab)
  earth = color_at(tab, in_view.spot)
  expect 80 < earth.r < 200 and earth.r > earth.g > earth.b + 10
}

fn tap_dish(tab: BrowserTab) {
  middle = patch_of(tab, "#dish").size / 2
  tab.finger_down(css("#dish"), F64(middle), F64(middle))
  tab.finger_up()
}

test "on a phone, a tap or a drag on the dish leaves the nest behind it alone" {
  set_time_limit(8m)
  tab = open_paused(width: 390, height: 800, is_touch: true)
  tab.tap("Zoom in")
  tap_dish(tab)
  expect tab.is_visible("The dish is empty")

  for button in ["Start a trial", "Zoom in", "Scoop every nurse"] { tab.tap(button) }
  caught = tab.texts(css(".dish figcaption"))
  for tool in Tool.all {
    tab.tap(tool.label)
    tap_dish(tab)
    tab.finger_down(css("#dish"), 30.0, 30.0)
    tab.finger_move(css("#dish"), -90.0, 330.0)
    tab.finger_up()
    expect tab.texts(css(".dish figcaption")) == caught and tab.count(css(".portrait")) == 0
  }

  tab.tap("Results")
  expect tab.texts(css("dialog .acts li")) == ["Scoop, day 0.0"]
  tab.tap("Close")
  tab.tap("Put them back")
  expect tab.is_visible("The dish is empty")
}

// A browser gives a tap that only just misses a button to that button.
test "a tap anywhere round the dish's edge is kept from the nest, and from the buttons beside it" {
  set_time_limit(8m)
  (width, height) = each((390, 800), (320, 550), (800, 420))
  tab = open_paused(width: width, height: height, is_touch: true)
  for button in ["Start a trial", "Zoom in", "Zoom in", "Scoop every nurse"] { tab.tap(button) }
  wait(500ms)
  (before, radius) = (tab.screen(), patch_of(tab, "#dish").size / 2)
  for k in 0..8 {
    point = vec2(radius, radius) + direction(F32(k) * pi / 4) * (radius - 1.5)
    tab.finger_down(css("#dish"), F64(point.x), F64(point.y))
    tab.finger_up()
    expect tab.screen() == before
  }
}

test "a click or a drag on the dish spills nothing, and a click on the open nest does" {
  set_time_limit(8m)
  tab = open_paused(width: 1280, height: 800)
  for button in ["Start a trial", "Spill", css("#dish")] { tab.click(button) }
  tab.pointer_down()
  for x in [40.0, 14.0] { point_at(tab, vec2(F32(x), 0)) }
  tab.pointer_up()
  expect tab.count(css(".acts li")) == 0
  tap(tab, vec2(14, 0))
  expect tab.texts(css(".acts li")) == ["Spill, day 0.0"]
}
