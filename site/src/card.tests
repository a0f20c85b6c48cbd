import shading { vec2 }
import test_tabs { css, wait }
import ./art/lens { Lens }
import ./life/world { World }
import ./looking { color_under, draw_once, job_of, loner, open_paused, patch_of, tap }

with test_tabs

test "a watched ant is brought to the middle, and her card shows her thresholds" {
  set_time_limit(8m)
  (tab, world) = (open_paused(), World.new(1))
  miller = loner(world, :milling)
  id = world.ants.find_where(ant => ant.serial == miller.serial) else panic("she's missing")
  tab.click("Watch")
  tap(tab, miller.body.at)
  wait(4s)
  draw_once(tab)

  expect tab.texts(css(".portrait h2")) == ["Ant {miller.serial}"]
  expect tab.has_text(css(".caption"), "{miller.age.to_int_clamped()} days old.")
  threshold = world.colony.workers[id].habits.threshold(:nursing)
  label = tab.attribute(css(".meter.job-nursing div"), "aria-label") else ""
  expect label.ends_with("a threshold of {threshold}")

  stage = patch_of(tab, "#stage")
  expect job_of(color_under(tab, stage.center)) == :milling
  ring = color_under(tab, stage.center + vec2(2.2, 0) / Lens { stage, zoom: 3 }.pixel())
  expect min(min(ring.r, ring.g), ring.b) > 170

  tab.click("Stop watching")
  expect tab.count(css(".portrait")) == 0
}

test "the card says which meter shows the moment when she took her job, until she has none" {
  set_time_limit(8m)
  (tab, world) = (open_paused(), World.new(1))
  id = world.ants.find_where(ant => ant.occupation == :nursing and ant.doing == :handling)
    else panic("nobody is feeding")
  motive = world.colony.workers[id].task?.motive else panic("she has no task")
  tab.click("Watch")
  tap(tab, world.ants[id].body.at)
  expect tab.texts(css(".portrait h2")) == ["Ant {world.ants[id].serial}"]
  expect tab.attribute(css(".meter.job-nursing div"), "aria-label")
    == "A need of {motive.need}, and a threshold of {motive.threshold}"
  expect tab.texts(css(".meter-key")) == [
    "Her nursing bar and mark are from when she took the job: {motive.need} over {motive.threshold}.",
  ]

  tab.click("Scoop every nurse")
  threshold = world.colony.workers[id].habits.threshold(:nursing)
  expect tab.attribute(css(".meter.job-nursing div"), "aria-label")
    == "A need of 0, and a threshold of {threshold}"
  expect tab.texts(css(".meter-key")) == ["She takes a job only if its bar passes her mark."]
}

test "her card follows her to the dish, and says when she has died" {
  var world = World.new(1)
  serial = world.ants[0].serial
  world.scoop(_ => true)
  expect portrait.of(world, serial).map(seen => "{caption(seen)}") == "In the dish"

  world.run(400)
  expect portrait.of(world, serial) is none
}
