import shading { direction }
import test_tabs { BrowserTab, css, wait }
import ./life/nest { Ring }
import ./life/world { World }
import ./looking { abdomen, color_at, color_under, draw_once, job_of, loner, open_paused, tap }

with test_tabs

test "zooming in enlarges the nest about its middle, and a button shows all of it again" {
  set_time_limit(8m)
  (tab, builder) = (open_paused(), loner(World.new(1), :building))
  closer = Lens { stage: looking.patch_of(tab, "#stage"), zoom: 2 }

  // The ground is drawn only once for each view, so the GPU mustn't skip that frame.
  tab.set_gpu_drawing(true)
  tab.click("Zoom in")
  draw_once(tab)
  expect job_of(color_under(tab, closer.point_of(abdomen(builder)))) == :building

  // This is the thick wall between two nurseries. Without the zoom, it would be their doorway.
  wall = color_under(tab, closer.point_of(direction(0.52) * (Ring.nursery.middle / 2)))
  expect wall.r > 40 and wall.r > wall.g > wall.b

  tab.click("Show all")
  wait(4s)
  draw_once(tab)
  expect job_of(color_at(tab, abdomen(builder))) == :building
}

test "two fingers move the view, and scoop nobody" {
  set_time_limit(8m)
  tab = open_paused()
  tab.finger_down(css("canvas"), 560.0, 350.0)
  tab.finger_down(css("canvas"), 700.0, 350.0, finger: 2)
  tab.finger_move(css("canvas"), 860.0, 350.0, finger: 2)
  tab.finger_up(finger: 2)
  tab.finger_up()
  expect tab.is_visible("The dish is empty") and not tab.is_disabled("Zoom out")
}

test "the view still zooms after the ant that it followed has been scooped" {
  set_time_limit(8m)
  tab = open_paused()
  tab.click("Watch")
  tap(tab, loner(World.new(1), :nursing).body.at)
  tab.click("Scoop every nurse")
  expect tab.has_text(css(".caption"), "In the dish")

  for _ in 0..3 { tab.click("Zoom in") }
  wait(4s)
  expect tab.is_disabled("Zoom in")
}
