import shading { vec2 }
import test_tabs { css }
import ./driving { open_paused, run_fast, tap }
import ./life/counting { feeds_wanted, legend_for }
import ./life/world { World }

with test_tabs

test "the legend counts the ants in each job, and the work that's left" {
  set_time_limit(8m)
  (tab, world) = (open_paused(), World.new(1))
  expect tab.texts(css(".legend span")) == ["Nurses", "Builders", "Millers", "Foragers", "Idle"]
  expect tab.texts(css(".legend b")) == legend_for(world)
  expect tab.texts(css(".legend small"))[0] == "{feeds_wanted(world)} to do"
  expect tab.has_text(css(".news"), "The rings are whole.")

  // The youngest are nurses, and the oldest are foragers.
  expect tab.bounding_box(css(".bars > :first-child .job-nursing")).height > 30
  expect tab.bounding_box(css(".bars > :nth-child(12) .job-nursing")).height == 0
  expect tab.bounding_box(css(".bars > :nth-child(12) .job-foraging")).height > 10
}

test "a layer of the timeline has a point for each tally, and stands on the floor" {
  tally = Tally.of(World.new(1).ants)
  expect outline([tally, tally], 800, _ => 100) == "0,800 0,700 1,700 1,800"
  expect up_to(tally, :building) == tally.at(:nursing) + tally.at(:building)
}

test "without its nurses, the legend and the news follow the nest as it heals" {
  set_time_limit(16m)
  tab = open_paused(width: 1280, height: 800)
  expect tab.texts(css(".legend b")) == ["185", "98", "122", "167", "167"]
  tab.click("Scoop every nurse")
  run_fast(tab, 15)
  expect tab.texts(css(".legend b")) == ["262", "71", "53", "103", "54"]
  expect tab.texts(css(".news")) == ["129 old foragers have grown young again. Follow one"]

  run_fast(tab, 75)
  expect tab.texts(css(".legend b")) == ["179", "137", "82", "138", "1"]
  expect not tab.has_text(css(".news"), "young again") and tab.is_visible("185 in the dish")
}

test "the news follows a spill from the meadow to the granary, until the rings are whole" {
  set_time_limit(16m)
  tab = open_paused(width: 1280, height: 800)
  tab.click("Spill")
  for _ in 0..3 { tap(tab, vec2(55, 0)) }
  var passed = 0
  for (seconds, news) in [
    (10, "Seeds lie thick, and draw ants out of the nest."),
    (38, "The granary is heaped, and needs more millers."),
    (50, "The reserves are spent. Nearly everyone is at work."),
    (70, "The rings are whole. See what happens when they aren't."),
  ] {
    run_fast(tab, seconds - passed)
    passed = seconds
    expect tab.texts(css(".news")) == [news]
  }
}
