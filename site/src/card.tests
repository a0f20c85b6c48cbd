import shading { vec2 }
import test_tabs { css, wait }
import ./art/lens { Lens }
import ./driving { open_paused, patch_of, press_keys, run_fast, tap }
import ./life/counting { task_of, worker_of }
import ./life/world { World }
import ./looking { color_under, draw_once, job_of, loner }
import ./tools { Tool }
import ./trial/subject { Subject, Tick }

with test_tabs

test "a watched ant is brought to the middle, and her card shows her thresholds" {
  set_time_limit(8m)
  (tab, world) = (open_paused(), World.new(1))
  miller = loner(world, :milling)
  tab.click("Watch")
  tap(tab, miller.body.at)
  wait(4s)
  draw_once(tab)

  expect tab.texts(css(".portrait h2")) == ["Ant {miller.serial}"]
  expect tab.has_text(css(".caption"), "{miller.age.to_int_clamped()} days old.")
  threshold = worker_of(world, miller.serial).habits.threshold(:nursing)
  label = tab.attribute(css(".meter.job-nursing div"), "aria-label") else ""
  expect label.ends_with("a threshold of {threshold}")

  stage = patch_of(tab, "#stage")
  expect job_of(color_under(tab, stage.center)) == :milling
  ring = color_under(tab, stage.center + vec2(2.2, 0) / Lens { stage, zoom: 3 }.pixel())
  expect min(min(ring.r, ring.g), ring.b) > 170

  tab.click("Stop watching")
  expect tab.count(css(".portrait")) == 0
}

test "the card says which meter shows the moment when she took her job, until she has none" {
  set_time_limit(8m)
  (tab, world) = (open_paused(), World.new(1))
  nurse = world.ants.first_where(ant => ant.occupation == :nursing and ant.doing == :handling)
    else panic("nobody is feeding")
  motive = task_of(world, nurse.serial)?.motive else panic("she has no task")
  tab.click("Watch")
  tap(tab, nurse.body.at)
  expect tab.texts(css(".portrait h2")) == ["Ant {nurse.serial}"]
  expect tab.attribute(css(".meter.job-nursing div"), "aria-label")
    == "A need of {motive.need}, and a threshold of {motive.threshold}"
  expect tab.texts(css(".meter-key")) == [
    "Her nursing bar and mark are from when she took the job: {motive.need} over {motive.threshold}.",
  ]

  tab.click("Scoop every nurse")
  threshold = worker_of(world, nurse.serial).habits.threshold(:nursing)
  expect tab.attribute(css(".meter.job-nursing div"), "aria-label")
    == "A need of 0, and a threshold of {threshold}"
  expect tab.texts(css(".meter-key")) == ["She takes a job only if its bar passes her mark."]
}

test "her card follows her to the dish, and says when she has died" {
  var world = World.new(1)
  serial = world.ants[0].serial
  world.scoop(_ => true)
  expect portrait.of(world, serial).map(seen => "{caption(seen)}") == "In the dish"

  world.run(400)
  expect portrait.of(world, serial) is none
}

test "the card of a forager who's put back says that she's going out for her seed again" {
  set_time_limit(8m)
  var world = World.new(1)
  Tool.spill.apply(edit world, vec2(55, 0), :tap)
  for _ in 0..3 { world.run(1) }
  forager = world.ants.first_where(
    ant => ant.doing == :handling and (ant.body.at - vec2(55, 0)).length() < 5
  ) else panic("nobody has reached the heap")

  tab = open_paused()
  tab.click("Spill")
  tap(tab, vec2(55, 0))
  run_fast(tab, 3)
  tab.click("Watch")
  tap(tab, forager.body.at)
  expect tab.has_text(css(".caption"), "Getting a grip on a seed.")

  // No frame has passed, so the view hasn't moved yet.
  tab.click("Scoop")
  tap(tab, forager.body.at)
  expect tab.has_text(css(".caption"), "In the dish.")
  tab.click("Put them back")
  expect tab.has_text(css(".caption"), "Going out for a seed.")
}

// ## In a trial

test "a scooped nurse's card says what she's doing in the twin, and the view follows her there" {
  set_time_limit(8m)
  var twin = World.new(1)
  (tab, nurse) = (open_paused(), loner(twin, :nursing))
  press_keys(tab, "t5")
  tap(tab, nurse.body.at)
  tab.press("n")
  run_fast(tab, 5)
  for _ in 0..5 { twin.run(1) }
  there = portrait.of(twin, nurse.serial) else panic("she's missing")
  expect tab.has_text(css(".caption"), "In the dish.") and there.ant.occupation == :nursing
  expect tab.texts(css(".counterpart")) == ["In the twin, she's {caption(there).lower_ascii()}."]

  tab.click("Show the twin")
  wait(4s)
  draw_once(tab)
  expect tab.texts(css(".portrait h2")) == ["Ant {nurse.serial} in the twin"]
  expect tab.has_text(css(".caption"), caption(there))
  expect tab.texts(css(".counterpart")) == ["In your nest, she's in the dish."]
  stage = patch_of(tab, "#stage")
  ring = color_under(tab, stage.center + vec2(2.2, 0) / Lens { stage, zoom: 3 }.pixel())
  expect min(min(ring.r, ring.g), ring.b) > 170

  tab.click("Try again")
  expect tab.texts(css(".portrait h2")) == ["Ant {nurse.serial}"]
}

test "an ant who hatched during the trial is let go when her nest is left, and the zoom is kept" {
  set_time_limit(8m)
  (is_in_twin, key, is_let_go) =
    each((false, "v", true), (false, "a", true), (true, "x", true), (false, "x", false))
  var world = World.new(1)
  for _ in 0..6 { world.run(1) }
  young = world.ants.max_by(ant => ant.serial) else panic("the nest is empty")

  tab = open_paused()
  press_keys(tab, "t5")
  run_fast(tab, 6)
  if is_in_twin { tab.press("v") }
  tap(tab, young.body.at)
  expect tab.has_text(css(".portrait h2"), "Ant {young.serial}")
  expect tab.is_visible("She hatched during the trial, and has no counterpart.")
  for _ in 0..2 { tab.click("Zoom in") }
  wait(4s)

  tab.press(key)
  wait(2s)
  expect tab.count(css(".portrait")) == if is_let_go { 0 } else { 1 }
  expect tab.is_disabled("Zoom in")
}

test "only those who were alive at the start, even in the dish, have a counterpart, who may die" {
  var world = World.new(1)
  (oldest, young) = (world.ants.min_by(ant => ant.lifespan - ant.age)?.serial else 0, 1)
  world.scoop(ant => ant.serial == young)
  var lab = Lab(Subject(world))
  expect elsewhere(lab, young) is none

  lab.start_trial()
  lab.meddle(:pour_all(vec2(53, 0)))
  lab.advance(Tick { seconds: 1, world_seconds: 1 })
  expect elsewhere(lab, young) == "In the twin, she's in the dish."
  expect elsewhere(lab, oldest) == "In the twin, she's dead."

  lab.end_trial()
  lab.start_trial()
  expect elsewhere(lab, oldest) is none and not lab.is_newcomer(oldest)

  last = lab.nest.world.ants.map(ant => ant.serial).max() else 0
  expect not lab.is_newcomer(last) and lab.is_newcomer(last + 1)
}
