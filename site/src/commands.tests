import test_tabs { css, open_tab, wait }
import ./driving { figure_in, open_paused, press_keys }
import ./life/counting { working_at }
import ./life/world { World }

with test_tabs

test "with every nurse scooped, old foragers grow young again, and the page says so" {
  set_time_limit(8m)
  (tab, world) = (open_paused(), World.new(1))
  tab.click("Scoop every nurse")
  wait(500ms)
  expect figure_in(tab, ".legend .job-nursing b") == 0
  expect figure_in(tab, ".dish figcaption") == F64(working_at(world, :nursing))
  expect tab.has_text(css(".news"), "The brood are crying")

  tab.click("Fast forward")
  tab.click("Play")
  wait(5s)
  expect tab.has_text(css(".news"), "old foragers have grown young again")
  expect figure_in(tab, ".news") > 30
  expect tab.bounding_box(css(".bars > :nth-child(12) .job-nursing")).height > 5
}

test "the keys spill, collapse, scoop and pour, and nothing moves while it's paused" {
  set_time_limit(8m)
  tab = open_paused()
  (seeds, clods) = (figure_in(tab, ".job-foraging small"), figure_in(tab, ".job-building small"))
  press_keys(tab, "scn")
  wait(2s)
  expect figure_in(tab, ".job-foraging small") == seeds + 120
  expect figure_in(tab, ".job-building small") == clods + 220
  expect not tab.is_visible("The dish is empty")

  tab.press("e")
  expect tab.is_visible("The dish is empty")
}

test "a key that picks its own place goes on adding work until there's no place left for it" {
  set_time_limit(8m)
  tab = open_paused()

  // Each of the meadow's 12 rooms holds five spills, of which the last may fit only in part. Each
  // of the 30 galleries and granaries falls once, and drops 220 clods.
  (key, backlog, places, least, most): (Str, Literal, Int, F64, F64) =
    each(("s", ".job-foraging small", 60, 1, 120), ("c", ".job-building small", 30, 220, 220))
  for press in 1..=places + 1 {
    before = figure_in(tab, backlog)
    tab.press(key)
    wait(250ms)
    added = figure_in(tab, backlog) - before
    expect if press <= places { least <= added <= most } else { added == 0 }
  }
}

test "a key picks a tool, and another opens the help" {
  tab = open_tab("/")
  tab.press("3")
  expect tab.texts(css(`.toolbox [aria-pressed="true"]`)) == ["Spill"]
  tab.press("?")
  expect tab.is_visible("How the nest works") and tab.has_text(css("dl.shortcuts"), "Put them back")
  tab.click("Close")
  expect tab.count(css("dialog")) == 0
}

test "a key that's held down acts once" {
  (tab, key) = (open_tab("/"), each("p", "f", "w"))
  before = tab.screen()
  tab.key_down(key)
  after = tab.screen()
  expect after != before

  tab.key_repeat(key)
  expect tab.screen() == after
}
