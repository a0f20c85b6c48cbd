import test_tabs { css }
import ./driving { open_paused }
import ./life/counting { feeds_wanted, legend_for }
import ./life/world { World }

with test_tabs

test "the legend counts the ants in each job, and the work that's left" {
  set_time_limit(8m)
  (tab, world) = (open_paused(), World.new(1))
  expect tab.texts(css(".legend span")) == ["Nurses", "Builders", "Millers", "Foragers", "Idle"]
  expect tab.texts(css(".legend b")) == legend_for(world)
  expect tab.texts(css(".legend small"))[0] == "{feeds_wanted(world)} to do"
  expect tab.has_text(css(".news"), "The rings are whole.")

  // The youngest are nurses, and the oldest are foragers.
  expect tab.bounding_box(css(".bars > :first-child .job-nursing")).height > 30
  expect tab.bounding_box(css(".bars > :nth-child(12) .job-nursing")).height == 0
  expect tab.bounding_box(css(".bars > :nth-child(12) .job-foraging")).height > 10
}

test "a layer of the timeline has a point for each tally, and stands on the floor" {
  tally = census.Census.of(World.new(1)).everyone
  expect outline([tally, tally], 800, _ => 100) == "0,800 0,700 1,700 1,800"
  expect up_to(tally, :building) == tally.at(:nursing) + tally.at(:building)
}
