// Helpers for the tests that look at the picture. A viewer who prefers reduced motion gets a page
// that starts paused, so a test can build the same world and knows where everything should be
// drawn.
import shading { Vec2, direction, vec2 }
import test_tabs { BrowserTab, TestColor, css, open_blank_tab, wait }
import ./art/lens { Lens, Patch, bend }
import ./art/props
import ./life/ant { Ant }
import ./life/world { World }
import ./rules/jobs { Job }

pub fn open_paused(width: Int = 1200, height: Int = 700, is_touch: Bool = false) -> BrowserTab {
  tab = open_blank_tab()
  tab.add_gpu()
  if is_touch { tab.add_touch_screen() }
  tab.resize(width, height)
  tab.set_reduced_motion(true)
  tab.set_frame_rate(4)
  tab.visit("/")

  // This is a whole number of frames, or the next would be cut short.
  wait(750ms)
  tab.set_gpu_drawing(false)
  tab
}

pub fn patch_of(tab: BrowserTab, selector: Literal) -> Patch {
  box = tab.bounding_box(css(selector))
  Patch.of(vec2(F32(box.x), F32(box.y)), vec2(F32(box.width), F32(box.height)))
}

// The point of the window that shows a place, until the viewer zooms.
fn point_of(tab: BrowserTab, place: Vec2) -> Vec2 {
  Lens { stage: patch_of(tab, "#stage") }.point_of(place)
}

pub fn color_under(tab: BrowserTab, point: Vec2) -> TestColor {
  tab.color_at(css("canvas"), F64(point.x), F64(point.y))
}

pub fn color_at(tab: BrowserTab, place: Vec2) -> TestColor {
  color_under(tab, point_of(tab, place))
}

pub fn point_at(tab: BrowserTab, place: Vec2) {
  point = point_of(tab, place)
  tab.point_at(css("canvas"), F64(point.x), F64(point.y))
}

pub fn tap(tab: BrowserTab, place: Vec2) {
  point_at(tab, place)
  tab.pointer_down()
  tab.pointer_up()
}

// Lets this many seconds pass in the nest, a frame for each, and leaves the page paused.
pub fn run_fast(tab: BrowserTab, seconds: Int) {
  for key in ["f", "p"] { tab.press(key) }
  wait(250ms * seconds)
  for key in ["f", "p"] { tab.press(key) }
}

// The tests' GPU is slow, so a tab only draws when it's asked to.
pub fn draw_once(tab: BrowserTab) {
  tab.set_gpu_drawing(true)
  wait(260ms)
  tab.set_gpu_drawing(false)
}

// The job whose color this is, judged by which channels lead.
pub fn job_of(color: TestColor) -> Job? {
  (r, g, b) = (color.r, color.g, color.b)
  if max(max(r, g), b) < 130 { return none }
  if r > b + 30 and b > g + 10 { return :nursing }
  if g > b + 10 and b > r + 40 { return :building }
  if r > g + 20 and g > b + 40 { return :milling }
  if b > g + 30 and g > r + 10 { :foraging } else { none }
}

// An ant who has had this occupation for a while, and has nobody on top of her.
pub fn loner(world: World, job: Job?) -> Ant {
  world.ants.first_where(ant => {
    ant.occupation == job
      and ant.age > 3
      and ant.career.all(stint => stint.day < ant.age - 0.5)
      and world.ants.count(other => (other.body.at - ant.body.at).length() < 1.9) == 1
  }) else panic("every such ant is in a crowd")
}

pub fn abdomen(ant: Ant) -> Vec2 { ant.body.at - direction(ant.body.heading) * 0.5 }

// The first of these places that no ant is standing on, and no second thing lies across.
pub fn uncovered(world: World, places: [Vec2]) -> Vec2 {
  things = props.all(world)
  clear = places.first_where(at => {
    world.ants.all(ant => (ant.body.at - at).length() > 1.4)
      and things.count(thing => (thing.at - bend(at)).length() < 0.9) <= 1
  })

  clear else panic("ants cover them all")
}
