import shading { vec2 }
import test_tabs { BrowserTab, css, open_tab, wait }
import ./driving { drag_through, open_paused, press_keys, run_fast, tap }
import ./life/counting { feeds_wanted, legend_for, working_at }
import ./life/world { World }

with test_tabs

const refusal = "The twin is left alone, so that your nest can be compared with it."

fn switches_of(tab: BrowserTab) -> (Bool, Bool) {
  (tab.is_checked("Practice"), tab.is_checked("Drift"))
}

test "the legend counts both nests, and a swap shows the twin's census and dish" {
  set_time_limit(8m)
  var world = World.new(1), twin = World.new(1)
  world.scoop(ant => ant.occupation == :nursing)
  tab = open_paused()
  expect tab.count(css(".legend .twins")) == 0
  press_keys(tab, "tn")
  run_fast(tab, 8)
  wait(500ms)
  for _ in 0..8 {
    world.run(1)
    twin.run(1)
  }

  for (button, label, dish, shown) in [
    ("Show the twin", "The twin", "Twin's dish: 0", twin),
    ("Show your nest", "Your nest", "{world.captives.size} in the dish", world),
  ] {
    tab.click(button)
    expect tab.texts(css(".shown")) == [label] and tab.texts(css(".dish figcaption")) == [dish]
    expect tab.texts(css(".legend .yours")) == legend_for(world)
    expect tab.texts(css(".legend .twins")) == legend_for(twin)
    expect tab.texts(css(".legend small"))[0] == "{feeds_wanted(shown)} to do"
    expect tab.has_text(css(".news"), "The rings are whole") == (label == "The twin")
  }
}

test "while the twin is shown, every way of meddling does nothing but say why" {
  set_time_limit(8m)
  tab = open_paused()
  tap(tab, vec2(27, 0))
  tab.press("t")
  wait(500ms)
  before = tab.screen()

  for way in [
    "n", "s", "c", "e", "b", "Scoop every nurse", "Put them back", "drag", "1", "2", "3", "4",
  ] {
    tab.click("Show the twin")
    expect not tab.is_visible(refusal)
    match way {
      "Scoop every nurse" | "Put them back" => tab.click(way)
      "drag" => drag_through(tab, [vec2(-14, 0), vec2(0, 14)])
      "1" | "2" | "3" | "4" => {
        tab.press(way)
        tap(tab, vec2(14, 0))
        tab.press("1")
      }
      else => tab.press(way)
    }

    expect tab.count(css(".toast")) == 1 and tab.is_visible(refusal)
    tab.click(if way == "n" { "Go back" } else { "Show your nest" })
    wait(500ms)
    expect tab.screen() == before
  }
}

test "putting back empties just the viewer's dish and makes one mark, on each try" {
  set_time_limit(8m)
  tab = open_paused()
  press_keys(tab, "nt")
  caught = working_at(World.new(1), :nursing)
  for _ in 0..2 {
    expect tab.is_visible("{caught} in the dish")
    for _ in 0..2 { tab.press("b") }
    expect tab.is_visible("The dish is empty")
    expect tab.texts(css(".acts li")) == ["Put back, day 0.0"]
    expect tab.attribute(css(".flags span"), "title") == "Put back"
    tab.click("Show the twin")
    expect tab.is_visible("Twin's dish: {caught}")
    tab.click("Try again")
  }
}

test "each control of a trial has a key, which the help lists, and which needs a trial" {
  tab = open_tab("/")
  before = tab.screen()
  press_keys(tab, "vhdrax")
  expect tab.screen() == before

  tab.press("t")
  expect switches_of(tab) == (true, true)
  tab.click("Practice")
  expect switches_of(tab) == (false, true)
  press_keys(tab, "hdvt")
  expect switches_of(tab) == (true, false) and tab.texts(css(".shown")) == ["The twin"]
  tab.press("x")
  expect tab.screen() == before

  tab.press("?")
  for label in [
    "Start a trial",
    "Show the twin, or your nest",
    "Practice off or on",
    "Drift off or on",
    "The trial's results",
    "Try again",
    "End the trial",
  ] {
    expect tab.has_text(css("dl.shortcuts"), label)
  }
}

test "going back or ending turns the switches on and shows the nest, and keeps the playback" {
  (tab, button) = (open_tab("/"), each("Try again", "End the trial"))
  press_keys(tab, "thdvpfn")
  expect tab.is_visible(refusal)
  tab.click(button)
  expect tab.is_visible("The dish is empty") and not tab.is_visible(refusal)
  expect tab.is_visible("Play") and tab.attribute("Fast forward", "aria-pressed") == "true"

  tab.press("t")
  expect switches_of(tab) == (true, true) and tab.texts(css(".shown")) == ["Your nest"]
}
