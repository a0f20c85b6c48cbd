import shading { direction }
import test_tabs { BrowserTab, becomes_true, css, wait }
import ./driving { open_paused, tap }
import ./life/nest { Ring }
import ./life/world { World }
import ./looking { abdomen, color_at, color_under, draw_once, job_of, loner }

with test_tabs

test "zooming in enlarges the nest about its middle, and a button shows all of it again" {
  set_time_limit(8m)
  (tab, builder) = (open_paused(), loner(World.new(1), :building))
  closer = Lens { stage: driving.patch_of(tab, "#stage"), zoom: 2 }

  // The ground is drawn only once for each view, so the GPU mustn't skip that frame.
  tab.set_gpu_drawing(true)
  tab.click("Zoom in")
  draw_once(tab)
  expect job_of(color_under(tab, closer.point_of(abdomen(builder)))) == :building

  // This is the thick wall between two nurseries. Without the zoom, it would be their doorway.
  wall = color_under(tab, closer.point_of(direction(0.52) * (Ring.nursery.middle / 2)))
  expect wall.r > 40 and wall.r > wall.g > wall.b

  tab.click("Show all")
  wait(4s)
  draw_once(tab)
  expect job_of(color_at(tab, abdomen(builder))) == :building
}

test "two fingers move the view, and scoop nobody" {
  set_time_limit(8m)
  tab = open_paused()
  tab.finger_down(css("canvas"), 560.0, 350.0)
  tab.finger_down(css("canvas"), 700.0, 350.0, finger: 2)
  tab.finger_move(css("canvas"), 860.0, 350.0, finger: 2)
  tab.finger_up(finger: 2)
  tab.finger_up()
  expect tab.is_visible("The dish is empty") and not tab.is_disabled("Zoom out")
}

test "the view still zooms after the ant that it followed has been scooped" {
  set_time_limit(8m)
  tab = open_paused()
  tab.click("Watch")
  tap(tab, loner(World.new(1), :nursing).body.at)
  tab.click("Scoop every nurse")
  expect tab.has_text(css(".caption"), "In the dish")

  for _ in 0..3 { tab.click("Zoom in") }
  wait(4s)
  expect tab.is_disabled("Zoom in")
}

// "Zoom in" is disabled just when the lens is at its closest. This leaves it some way out.
fn expect_zooms(tab: BrowserTab) {
  for _ in 0..12 { tab.scroll_by(css("canvas"), 0.0, -300.0) }
  wait(4s)
  expect tab.is_disabled("Zoom in")

  tab.click("Zoom out")
  wait(1s)
  expect tab.is_enabled("Zoom in")
}

test "the wheel and the buttons zoom, whatever has become of the watched ant" {
  set_time_limit(8m)
  oldest = World.new(1).ants.min_by(ant => ant.lifespan - ant.age) else panic("the nest is empty")
  tab = open_paused()
  tab.click("Watch")
  tap(tab, oldest.body.at)
  wait(4s)
  expect tab.texts(css(".portrait h2")) == ["Ant {oldest.serial}"]
  expect_zooms(tab)

  // The lens has brought her to the middle of the stage.
  tab.click("Scoop")
  middle = driving.patch_of(tab, "#stage").center
  tab.point_at(css("canvas"), F64(middle.x), F64(middle.y))
  tab.pointer_down()
  tab.pointer_up()
  expect tab.has_text(css(".caption"), "In the dish")
  expect_zooms(tab)

  tab.press("e")
  expect not tab.has_text(css(".caption"), "In the dish")
  expect_zooms(tab)

  tab.click("Play")
  expect becomes_true(10s, () => tab.is_visible("She has died of old age."))
  tab.click("Pause")
  expect_zooms(tab)

  tab.click("Stop watching")
  expect_zooms(tab)
}
