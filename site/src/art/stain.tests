import shading { direction }
import test_tabs { BrowserTab, TestColor, wait }
import ../driving { open_paused, press_keys, run_fast }
import ../looking { color_at }

with test_tabs

// The picture at places all over the nest.
fn picture(tab: BrowserTab) -> List<TestColor> {
  wait(250ms)
  List.filled_by(60, k => color_at(tab, direction(F32(k) * 2.4) * (8 + F32(k) * 0.75)))
}

fn differences(these: [TestColor], those: [TestColor]) -> Int {
  var count = 0
  for k, one in these {
    other = those[k]
    if (one.r - other.r).abs() + (one.g - other.g).abs() + (one.b - other.b).abs() > 3 {
      count += 1
    }
  }

  count
}

test "each picture has just its own nest's stain, after a swap and after going back" {
  set_time_limit(16m)
  tab = open_paused()

  // A stain is built on the last frame's, so every frame has to be drawn.
  tab.resize(500, 700)
  tab.set_gpu_drawing(true)
  tab.press("t")
  start = picture(tab)
  run_fast(tab, 3)
  left_alone = picture(tab)
  expect differences(start, left_alone) > 20

  tab.press("a")
  expect differences(picture(tab), start) == 0

  press_keys(tab, "nd")
  run_fast(tab, 3)
  wait(1s)
  scooped = picture(tab)
  expect differences(scooped, left_alone) > 10

  tab.press("v")
  expect differences(picture(tab), left_alone) == 0
  tab.press("v")
  expect differences(picture(tab), scooped) == 0

  press_keys(tab, "va")
  expect differences(picture(tab), start) == 0
}
