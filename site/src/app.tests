import shading { Vec2, direction }
import test_tabs { BoundingBox, BrowserTab, css, open_blank_tab, open_tab, wait }
import ./art/lens { bend, unbend }
import ./art/plants
import ./art/props
import ./driving { open_paused, press_keys, tap }
import ./life/nest { Ring }
import ./life/world { World }
import ./looking { abdomen, color_at, job_of, loner, uncovered }
import ./rules/jobs { Job }

with test_tabs

test "the walls are sand, the floors are dark, and there's moss outside" {
  set_time_limit(8m)
  tab = open_paused()
  wall = color_at(tab, direction(0.5) * Ring.meadow.start)
  floor = color_at(tab, vec2(0, -4))
  moss = color_at(tab, vec2(52, 45))
  expect wall.r > wall.g > wall.b and wall.r > floor.r + 30
  expect moss.g > moss.r and moss.g > moss.b
}

test "each ant is drawn where she is, in the color of her job, and the queen is in the middle" {
  set_time_limit(8m)
  (tab, world) = (open_paused(), World.new(1))
  for job in Job.all {
    expect job_of(color_at(tab, abdomen(loner(world, job)))) == job
  }

  idle = color_at(tab, abdomen(loner(world, none)))
  expect idle.r > 100 and (idle.r - idle.b).abs() < 30

  queen = color_at(tab, Vec2.zero())
  expect queen.b > queen.r > queen.g + 20
}

// Where a job's chores lie, apart from any that are still falling.
fn waiting_spots(world: World, job: Job) -> List<Vec2> {
  calls = world.calls().filter(site => site.job == job)
  chores = calls.flat_map(site => world.colony.backlog(site).waiting)
  chores.filter(chore => chore.since < world.time - 0.5).map(chore => chore.spot)
}

test "larvae, seeds, clods and bread are drawn where they lie" {
  set_time_limit(8m)
  (tab, world) = (open_paused(), World.new(1))
  larvae = world.cradles.filter(cradle => 0.3 < (cradle.growth else 0) < 0.7 and cradle.hunger < 3)
  larva = color_at(tab, uncovered(world, larvae.map(cradle => cradle.at)))
  expect larva.r > 180 and larva.g > 170 and larva.b > 160

  for job in [Job.foraging, :milling] {
    seed = color_at(tab, uncovered(world, waiting_spots(world, job)))
    expect seed.g > 160 and seed.g > seed.b + 40
  }

  clod = color_at(tab, uncovered(world, waiting_spots(world, :building)))
  expect clod.r > 90 and clod.r > clod.g > clod.b

  loaves = world.traces.filter(trace => trace.kind == :loaf and trace.left > 0.5)
  loaf = color_at(tab, uncovered(world, loaves.map(trace => trace.at)))
  expect loaf.r > 170 and loaf.r > loaf.g > loaf.b + 30
}

test "a forager on her way home holds a seed in her jaws" {
  set_time_limit(8m)
  world = World.new(1)
  carrier = world.ants.first_where(ant => {
    ant.occupation == :foraging
      and ant.doing == :carrying
      and world.ants.count(other => (other.body.at - ant.body.at).length() < 3) == 1
  }) else panic("every carrier is in a crowd")

  seed = color_at(open_paused(), carrier.body.at + direction(carrier.body.heading) * 1.1)
  expect seed.g > 130 and seed.g > seed.b + 30
}

// A patch of floor beside a worker, with nothing standing or lying on it.
fn bare_floor(world: World, job: Job) -> Vec2 {
  things = props.all(world)
  workers = world.ants.filter(ant => ant.occupation == job)
  beside = workers.flat_map(ant => List.filled_by(6, k => ant.body.at + direction(F32(k)) * 1.6))
  bare = beside.first_where(at => {
    nearby = world.ants.filter(ant => (ant.body.at - at).length() < 4)
    nest.polar(at).clearance() > 1.5
      and nearby.count(ant => (ant.body.at - at).length() < 2.3) >= 2
      and nearby.all(ant => ant.occupation == job and (ant.body.at - at).length() > 1.3)
      and things.all(thing => (thing.at - bend(at)).length() > 1)
  })

  bare else panic("the floor is covered")
}

test "workers stain the floor around them with their color" {
  set_time_limit(8m)
  (tab, world) = (open_paused(), World.new(1))
  green = color_at(tab, bare_floor(world, :building))
  blue = color_at(tab, bare_floor(world, :foraging))
  expect green.g > green.r + 25 and green.g > green.b
  expect blue.b > blue.r + 25 and blue.b > blue.g
}

test "a browser without WebGPU is told so" {
  tab = open_tab("/")
  expect tab.is_visible("This page needs WebGPU.")
}

test "the nest is drawn again after the browser has taken its GPU away" {
  set_time_limit(8m)
  (tab, world) = (open_paused(), World.new(1))
  tab.set_gpu_drawing(true)
  tab.lose_gpu(missing_for: 1s)
  wait(3s)
  expect job_of(color_at(tab, abdomen(loner(world, :milling)))) == :milling
  expect color_at(tab, direction(0.5) * Ring.meadow.start).r > 50
}

test "flowers are drawn where they grow" {
  set_time_limit(8m)
  petals = plants.all().filter(leaf => leaf.color.b > 0.15 and leaf.color.b > leaf.color.r * 1.5)
  petal = petals.min_by(leaf => leaf.root.x.abs() + leaf.root.y.abs() * 1.5)
    else panic("there are no violets")
  color = color_at(open_paused(), unbend(petal.root + petal.span * 0.6))
  expect color.b > color.r > color.g
}

test "on a phone, the nest has the full width and no panel covers it" {
  tab = open_tab("/")
  tab.resize(390, 800)
  stage = tab.bounding_box(css("#stage"))
  census = tab.bounding_box(css(".census"))
  controls = tab.bounding_box(css(".controls"))
  expect stage.width == 390 and stage.height > 350
  expect stage.y + stage.height <= census.y and census.y + census.height <= controls.y
  expect controls.y + controls.height <= 800 and controls.x + controls.width <= 390
}

fn is_within(inner: BoundingBox, outer: BoundingBox) -> Bool {
  inner.x > outer.x - 1
    and inner.y > outer.y - 1
    and inner.x + inner.width < outer.x + outer.width + 1
    and inner.y + inner.height < outer.y + outer.height + 1
}

fn expect_apart(boxes: [BoundingBox]) {
  for k, box in boxes { expect boxes[..k].all(other => not other.overlaps(box)) }
}

// No two panels or controls overlap, and every control and line of text is wholly in a panel.
fn expect_tidy_at(tab: BrowserTab, width: Int, height: Int) {
  tab.resize(width, height)
  window = BoundingBox { x: 0, y: 0, width: F64(width), height: F64(height) }
  panels = tab.bounding_boxes(css("header, aside, .middle > *, .dish"))
  var apart = copy panels, holders = copy panels

  // The card is in the controls' panel, unless it's in the census's place.
  if tab.is_visible(css(".portrait")) {
    card = tab.bounding_box(css(".portrait"))
    if not card.overlaps(tab.bounding_box(css(".controls"))) {
      apart.push(card)
      holders.push(card)
    }
  }

  expect_apart(apart)
  expect_apart(tab.bounding_boxes(css("button, label, .toast > :first-child")))
  expect holders.all(panel => is_within(panel, window))
  parts = tab.bounding_boxes(css("button, label, h1, h2, main p, main li, figcaption"))
  cut_off = parts.filter(part => not holders.any(panel => is_within(part, panel)))
  expect (width, cut_off) == (width, [])

  expect not tab.overflows_horizontally(css("html, header, aside, .middle > section"))
}

test "before a trial and during one, with a card open or not, nothing overlaps or is cut off" {
  set_time_limit(8m)
  tab = open_blank_tab()
  if each(false, true) { tab.add_touch_screen() }
  tab.visit("/")
  sizes = [(1280, 800), (390, 800), (800, 420), (1200, 700), (1366, 650)]
  for (width, height) in sizes { expect_tidy_at(tab, width, height) }

  for keys in ["tnan", "schw", "vnsc"] {
    press_keys(tab, keys)
    for (width, height) in sizes {
      expect_tidy_at(tab, width, height)
      expect tab.bounding_box(css("#stage")).height > 180
      expect tab.is_visible(css(".open-results")) != tab.is_visible(css(".record"))
    }
  }

  // On a smaller phone the card has to scroll, and the nest can still be seen.
  for (width, height) in [(360, 660), (667, 375)] {
    tab.resize(width, height)
    expect tab.bounding_box(css("#stage")).height > 150
  }
}

test "with ants in the dish and a card open, in a trial or not, they can be put back at any size" {
  set_time_limit(8m)
  (tab, is_touch) = (open_blank_tab(), each(false, true))
  if is_touch { tab.add_touch_screen() }
  tab.visit("/")
  tab.press("w")
  if each(false, true) { tab.press("t") }
  for (width, height) in [(1280, 800), (390, 800), (800, 420)] {
    tab.press("n")
    expect tab.is_visible(css(".portrait")) and not tab.is_visible("The dish is empty")
    expect_tidy_at(tab, width, height)
    expect_apart(tab.bounding_boxes(css(".dish > *")))
    expect not tab.overflows_horizontally(css(".dish, .dish > *"))

    button = tab.bounding_box("Put them back")
    if is_touch {
      expect button.width >= 44 and button.height >= 44
      tab.tap("Put them back")
    } else {
      tab.click("Put them back")
    }

    expect tab.is_visible("The dish is empty")
  }
}

// The nest has room, the panels are apart, and scrolling `panel` brings each of `parts` into it.
fn expect_roomy(tab: BrowserTab, panel: Literal, parts: Literal) {
  stage = tab.bounding_box(css("#stage"))
  expect stage.width >= 180 and stage.height >= 180
  expect_apart(tab.bounding_boxes(css("header, aside, .middle > *, .dish")))
  expect_apart(tab.bounding_boxes(css(".middle button, .middle label")))

  frame = tab.bounding_box(css(panel))
  expect is_within(frame, tab.bounding_box(css("canvas")))
  var seen = Set<Int>()
  for _ in 0..12 {
    for k, part in tab.bounding_boxes(css(parts)) {
      if is_within(part, frame) { seen.add(k) }
    }

    tab.scroll_by(css(panel), 0.0, 30.0)
  }

  expect seen.size == tab.count(css(parts))
}

test "a small upright phone has room for the nest, with a card, a trial, both or neither" {
  set_time_limit(8m)
  (width, height) = each((375, 553), (360, 560), (320, 568))
  tab = open_paused(width: width, height: height, is_touch: true)
  expect_roomy(tab, ".census", ".legend b")
  tab.press("w")
  expect_roomy(tab, ".controls", ".portrait > *")
  tab.tap("Start a trial")
  expect_roomy(tab, ".controls", ".portrait > *")
  tab.tap("Stop watching")
  expect_roomy(tab, ".census", ".legend b")

  wait(4s)
  tab.tap("Drift")
  expect not tab.is_checked("Drift") and tab.is_disabled("Zoom out")
  tab.tap("Collapse")
  tap(tab, nest.room_center(Ring.galleries.room_ids()[0]))
  wait(500ms)
  expect tab.has_text(css(".news"), "dig out the rubble")
}
