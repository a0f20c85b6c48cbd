import test_tabs { BrowserTab, css, open_tab, wait }
import ./life/world { World }
import ./looking { open_paused }

with test_tabs

fn count_of(tab: BrowserTab, selector: Literal) -> Int {
  tab.texts(css(selector))[0].cut(' ').0.to_int() else panic("it doesn't begin with a number")
}

test "with every nurse scooped, old foragers grow young again, and the page says so" {
  set_time_limit(8m)
  (tab, world) = (open_paused(), World.new(1))
  tab.click("Scoop every nurse")
  wait(500ms)
  expect count_of(tab, ".legend .job-nursing b") == 0
  expect count_of(tab, ".dish figcaption") == world.ants.count(ant => ant.occupation == :nursing)
  expect tab.has_text(css(".news"), "The brood are crying")

  tab.click("Fast forward")
  tab.click("Play")
  wait(5s)
  expect tab.has_text(css(".news"), "old foragers have grown young again")
  expect count_of(tab, ".news") > 30
  expect tab.bounding_box(css(".bars > :nth-child(12) .job-nursing")).height > 5
}

test "the keys spill, collapse, scoop and pour, and nothing moves while it's paused" {
  set_time_limit(8m)
  tab = open_paused()
  (seeds, clods) = (count_of(tab, ".job-foraging small"), count_of(tab, ".job-building small"))
  for key in ["s", "c", "n"] { tab.press(key) }
  wait(2s)
  expect count_of(tab, ".job-foraging small") == seeds + 120
  expect count_of(tab, ".job-building small") == clods + 220
  expect not tab.is_visible("The dish is empty")

  tab.press("e")
  expect tab.is_visible("The dish is empty")
}

test "each press of C collapses another chamber, until the galleries and the granary are all down" {
  set_time_limit(8m)
  tab = open_paused()
  clods = count_of(tab, ".job-building small")
  for _ in 0..30 { tab.press("c") }
  wait(500ms)
  expect count_of(tab, ".job-building small") == clods + 30 * 220

  tab.press("c")
  wait(500ms)
  expect count_of(tab, ".job-building small") == clods + 30 * 220
}

test "a key that picks its own place goes on adding work until there's no place left for it" {
  set_time_limit(8m)
  tab = open_paused()

  // Each of the meadow's 12 rooms holds five spills.
  (key, backlog, places): (Str, Literal, Int) =
    each(("s", ".job-foraging small", 60), ("c", ".job-building small", 30))
  for press in 1..=places + 1 {
    before = count_of(tab, backlog)
    tab.press(key)
    wait(250ms)
    expect (count_of(tab, backlog) > before) == (press <= places)
  }
}

test "a key picks a tool, and another opens the help" {
  tab = open_tab("/")
  tab.press("3")
  expect tab.texts(css(`.toolbox [aria-pressed="true"]`)) == ["Spill"]
  tab.press("?")
  expect tab.is_visible("How the nest works") and tab.has_text(css("dl.shortcuts"), "Put them back")
  tab.click("Close")
  expect tab.count(css("dialog")) == 0
}

test "a key that's held down acts once" {
  (tab, key) = (open_tab("/"), each("p", "f", "w"))
  before = tab.screen()
  tab.key_down(key)
  after = tab.screen()
  expect after != before

  tab.key_repeat(key)
  expect tab.screen() == after
}
