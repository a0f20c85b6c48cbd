// The page as a whole. Its layout's rules are in test/layout.js, and the last two tests here give
// real taps and turns of the wheel to the controls that are hardest to fit in.
import shading { direction }
import test_tabs { BrowserTab, css, open_blank_tab, open_tab, wait }
import ./driving { open_paused, press_keys, tap }
import ./life/nest { Ring }
import ./life/world { World }
import ./looking { abdomen, color_at, job_of, loner }

with test_tabs

test "a browser without WebGPU is told so" {
  tab = open_tab("/")
  expect tab.is_visible("This page needs WebGPU.")
}

test "the nest is drawn again after the browser has taken its GPU away" {
  set_time_limit(8m)
  (tab, world) = (open_paused(), World.new(1))
  tab.set_gpu_drawing(true)
  tab.lose_gpu(missing_for: 1s)
  wait(3s)
  expect job_of(color_at(tab, abdomen(loner(world, :milling)))) == :milling
  expect color_at(tab, direction(0.5) * Ring.meadow.start).r > 50
}

test "with ants in the dish and a card open, in a trial or not, they can be put back at any size" {
  set_time_limit(8m)
  (tab, is_touch) = (open_blank_tab(), each(false, true))
  if is_touch { tab.add_touch_screen() }
  tab.visit("/")
  press_keys(tab, each("w", "wt"))
  for (width, height) in [(1280, 800), (390, 800), (800, 420)] {
    tab.press("n")
    expect tab.is_visible(css(".portrait")) and not tab.is_visible("The dish is empty")
    tab.resize(width, height)
    if is_touch { tab.tap("Put them back") } else { tab.click("Put them back") }
    expect tab.is_visible("The dish is empty")
  }
}

// Turning the wheel over a panel brings the foot of the last of its `parts` into sight.
fn expect_scrolls(tab: BrowserTab, panel: Literal, parts: Literal) {
  for _ in 0..12 { tab.scroll_by(css(panel), 0.0, 30.0) }
  frame = tab.bounding_box(css(panel))
  last = tab.bounding_boxes(css(parts)).last() else panic("it has no such parts")
  expect frame.y < last.y + last.height < frame.y + frame.height + 1
}

test "on a small upright phone, the census and the card scroll, and a trial can be worked by touch" {
  set_time_limit(8m)
  (width, height) = each((375, 553), (360, 560), (320, 568))
  tab = open_paused(width: width, height: height, is_touch: true)
  expect_scrolls(tab, ".census", ".legend b")
  tab.press("w")
  expect_scrolls(tab, ".controls", ".portrait > *")
  tab.tap("Start a trial")
  expect_scrolls(tab, ".controls", ".portrait > *")
  tab.tap("Stop watching")
  expect_scrolls(tab, ".census", ".legend b")

  wait(4s)
  tab.tap("Drift")
  expect not tab.is_checked("Drift") and tab.is_disabled("Zoom out")
  tab.tap("Collapse")
  tap(tab, nest.room_center(Ring.galleries.room_ids()[0]))
  wait(500ms)
  expect tab.has_text(css(".news"), "dig out the rubble")
}
