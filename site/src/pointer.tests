import test_tabs { BrowserTab, css, wait }
import ./driving { drag_through, figure_in, open_paused, point_of, tap }

with test_tabs

const across_nursery = [vec2(-14, 0), vec2(0, 14), vec2(14, 0)]

fn open_trial(tool: Str, is_touch: Bool = false) -> BrowserTab {
  tab = open_paused(width: 1280, height: 800, is_touch: is_touch)
  for button in ["Start a trial", tool] { tab.click(button) }
  tab
}

fn is_untouched(tab: BrowserTab) -> Bool {
  tab.is_visible("The dish is empty") and tab.count(css(".acts li")) == 0
}

// Stet's tabs can't drag with the right button, so test/right_button.py does that.
test "a drag with Watch moves the view, and opens no card and makes no mark" {
  set_time_limit(8m)
  tab = open_trial("Watch")
  expect tab.is_disabled("Show all")
  drag_through(tab, across_nursery)
  expect tab.is_enabled("Show all") and tab.count(css(".portrait")) == 0 and is_untouched(tab)
}

test "a drag with Collapse buries nothing, makes no mark, and leaves the view where it is" {
  set_time_limit(8m)
  tab = open_trial("Collapse")
  clods = figure_in(tab, ".job-building small")
  drag_through(tab, across_nursery)
  wait(500ms)
  expect figure_in(tab, ".job-building small") == clods
  expect tab.is_disabled("Show all") and is_untouched(tab)
}

test "a touch that's interrupted scoops nobody, and a tap on the same spot then does" {
  set_time_limit(8m)
  tab = open_trial("Scoop", is_touch: true)
  spot = point_of(tab, vec2(14, 0))
  tab.finger_down(css("canvas"), F64(spot.x), F64(spot.y))
  tab.cancel_touch()
  expect is_untouched(tab)

  tab.finger_down(css("canvas"), F64(spot.x), F64(spot.y))
  tab.finger_up()
  expect figure_in(tab, ".dish figcaption") > 0
  expect tab.texts(css(".acts li")) == ["Scoop, day 0.0"]
}

test "the wheel zooms over the nest, and not over the dish" {
  set_time_limit(8m)
  tab = open_paused(width: 1280, height: 800)
  tab.scroll_by(css("#dish"), 0.0, -300.0)
  expect tab.is_disabled("Zoom out")
  tab.scroll_by(css("canvas"), 0.0, -300.0)
  expect tab.is_enabled("Zoom out")
}

test "a tap with Pour lets 40 ants out and E lets out the rest, and each makes a mark" {
  set_time_limit(8m)
  tab = open_trial("Pour")
  tab.click("Scoop every nurse")
  tap(tab, vec2(53, 0))
  expect tab.is_visible("145 in the dish")
  tab.press("e")
  expect tab.is_visible("The dish is empty")
  expect tab.texts(css(".acts li")) == ["Scoop, day 0.0", "Pour, day 0.0", "Pour, day 0.0"]
}
