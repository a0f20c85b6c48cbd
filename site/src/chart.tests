import shading { vec2 }
import test_tabs { BoundingBox, BrowserTab, css, open_tab, wait }
import ./driving { drag_through, figure_in, open_paused, press_keys, run_fast, tap }
import ./life/world { World }
import ./trial/lab { Lab }
import ./trial/subject { Subject, Tick }

with test_tabs

fn points_of(tab: BrowserTab, selector: Literal) -> Text {
  tab.attribute(css(selector), "points") else panic("it has no points")
}

test "the chart has each nest's order, and the results have each one's veterans" {
  set_time_limit(8m)
  var lab = Lab(Subject(World.new(1)))
  lab.start_trial()
  lab.meddle(:scoop_nurses)
  for _ in 0..12 { lab.advance(Tick { seconds: 0.25, world_seconds: 1 }) }
  expected = lab.trial?.record else panic("there's no trial")

  tab = open_paused()
  press_keys(tab, "tn")
  run_fast(tab, 12)
  expect points_of(tab, "polyline.yours") == points(expected.nest)
  expect points_of(tab, "polyline.twins") == points(expected.twin)
  expect tab.texts(css(".results li")) == [
    "Your nest Not healed yet Most young again: {most_young_again(expected.nest)}",
    "The twin Never broke Most young again: 0",
  ]
}

test "the page shows a scoop's result, and keeps it beside a collapse's on the next try" {
  set_time_limit(32m)
  plain = open_paused()
  run_fast(plain, 90)
  left_alone = plain.texts(css(".legend b"))
  plain.close()

  tab = open_paused()
  at_start = tab.texts(css(".legend b"))
  press_keys(tab, "tn")
  run_fast(tab, 90)
  expect 2 <= figure_in(tab, ".results .yours b", word: 2) <= 4
  expect figure_in(tab, ".results .yours small", word: 3) > 80
  expect tab.texts(css(".results .twins b")) == ["Never broke"]
  expect figure_in(tab, ".results .twins small", word: 3) < 10
  expect tab.texts(css(".legend .twins")) == left_alone
  expect tab.texts(css(".acts li")) == ["Scoop, day 0.0"] and tab.count(css(".flags span")) == 1
  (result, drawn) =
    (tab.texts(css(".results .yours > :not(span)")), points_of(tab, "polyline.yours"))

  tab.click("Try again")
  expect tab.is_visible("Play") and tab.is_visible("The dish is empty")
  expect tab.texts(css(".legend .yours")) == at_start
    and tab.texts(css(".legend .twins")) == at_start
  expect tab.is_visible("0 days ago") and tab.count(css(".acts li")) == 0

  tab.click("Collapse")
  for _ in 0..2 { tap(tab, vec2(-14.2, 0)) }
  run_fast(tab, 90)
  expect 6 <= figure_in(tab, ".results .yours b", word: 2) <= 10
  expect tab.texts(css(".acts li")) == ["Collapse, day 0.0"]
  expect tab.texts(css(".results .previous > :not(span)")) == result
  expect points_of(tab, "polyline.previous") == drawn

  press_keys(tab, "xt")
  expect tab.count(css(".results li")) == 2 and points_of(tab, "polyline.previous") == ""
}

// The day at which each of a curve's crosses is drawn.
fn crossed_days(tab: BrowserTab, kind: Str) -> List<F64> {
  crosses = css(".crosses .{kind}")
  if tab.count(crosses) == 0 { return [] }
  (plot, span) =
    (tab.bounding_box(css(".order > svg")), figure_in(tab, ".order .axis :last-child", word: 1))
  tab.bounding_boxes(crosses).map(box => (box.x + box.width / 2 - plot.x) * span / plot.width)
}

test "a nest that runs short of workers looks broken on the chart, though its order is high" {
  set_time_limit(32m)
  tab = open_paused()
  press_keys(tab, "td")
  run_fast(tab, 300)
  for kind in ["yours", "previous"] {
    crossed = crossed_days(tab, kind)
    expect crossed.all(day => day > 25)
    for day in 45..=50 { expect crossed.any(other => (other - F64(day)).abs() < 0.6) }
    limit = tab.bounding_box(css(".order .limit"))
    expect tab.bounding_boxes(css(".crosses .{kind}")).all(box => box.y + box.height < limit.y)
    expect tab.texts(css(".results .{kind} :is(b, em)"))
      == ["Not healed yet", "Too few millers and foragers"]
    expect crossed_days(tab, "twins").is_empty()
    expect tab.texts(css(".results .twins :is(b, em)")) == ["Never broke"]
    tab.click("Try again")
  }
}

test "a trial that starts with no nurses has both curves broken at once, and whole later" {
  set_time_limit(32m)
  tab = open_paused()
  press_keys(tab, "nt")
  for kind in ["yours", "twins"] {
    expect tab.texts(css(".results .{kind} :is(b, em)")) == ["Not healed yet", "Too few nurses"]
    expect crossed_days(tab, kind) is [day] and day.abs() < 0.01
  }

  run_fast(tab, 120)
  expect tab.count(css(".results em")) == 0
  for kind in ["yours", "twins"] {
    crossed = crossed_days(tab, kind)
    expect crossed[0].abs() < 0.01 and crossed.all(day => day < 10)
  }
}

test "each drag makes one mark, and looking about or an act that changes nothing makes none" {
  set_time_limit(8m)
  tab = open_paused()
  press_keys(tab, "tewvnv")
  tab.click("Stop watching")
  tap(tab, vec2(56, -50))
  expect tab.is_visible("Disturb your nest, and it's marked here.")

  drag_through(tab, [vec2(-14, -14), vec2(0, -14), vec2(14, -14)])
  drag_through(tab, [vec2(-14, 14), vec2(0, 14), vec2(14, 14)])
  run_fast(tab, 9)
  press_keys(tab, "eschdd")
  expect tab.texts(css(".acts li")) == [
    "Scoop, day 0.0",
    "Scoop, day 0.0",
    "Pour, day 1.5",
    "Spill, day 1.5",
    "Collapse, day 1.5",
    "Practice off, day 1.5",
    "Drift off, day 1.5",
    "Drift on, day 1.5",
  ]
  expect tab.texts(css(".flags span")) == ["×2", "×6"]

  // A day and a half is three tenths of the way along a chart of five days.
  (plot, flag) = (tab.bounding_box(css(".order > svg")), tab.bounding_boxes(css(".flags span"))[1])
  expect (flag.x + flag.width / 2 - plot.x - plot.width * 0.3).abs() < 1
}

test "a flag at the very start is clear of the scale and the title, however wide it is" {
  set_time_limit(8m)
  (tab, (width, height)) = (open_tab("/"), each((1280, 800), (390, 800), (800, 420)))
  tab.resize(width, height)
  press_keys(tab, "td")
  for (more, flag) in [("", ""), ("c", "×2"), ("hhhhhhhhhh", "×12")] {
    press_keys(tab, more)
    tab.press("r")
    expect tab.texts(css("dialog .flags span")) == [flag]
    labels = tab.bounding_boxes(css("dialog .scale span, dialog .order h2"))
    box = tab.bounding_box(css("dialog .flags span"))
    expect labels.size == 4 and labels.all(label => is_clear_of(box, label))
    tab.click("Close")
  }

  if tab.is_visible(css(".record")) {
    box = tab.bounding_box(css(".flags span"))
    expect tab.bounding_boxes(css(".scale span, .order h2")).all(label => is_clear_of(box, label))
  }
}

// There's at least a pixel between them.
fn is_clear_of(box: BoundingBox, other: BoundingBox) -> Bool {
  not other.overlaps(BoundingBox {
    x: box.x - 1,
    y: box.y - 1,
    width: box.width + 2,
    height: box.height + 2,
  })
}

test "on a phone, the results are a tap away" {
  tab = open_tab("/")
  tab.resize(390, 800)
  tab.click("Start a trial")
  expect not tab.is_visible("Never broke")
  tab.click("Results")
  expect tab.texts(css("dialog .results b")) == ["Never broke", "Never broke"]
  tab.click("Close")
  expect tab.count(css("dialog")) == 0
}

test "the chart and the help both say what a cross means" {
  tab = open_tab("/")
  press_keys(tab, "t?")
  expect tab.has_text(css(".key"), "Broken") and tab.count(css(".key svg")) == 1
  expect tab.has_text(css(".help"), "Crosses on a curve show where the rings were broken")
}
