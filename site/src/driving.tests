// Helpers for the tests that work the page and read its panels. A viewer who prefers reduced motion
// gets a page that starts paused, so a test can build the same world and knows what it should show.
import shading { Vec2, vec2 }
import test_tabs { BrowserTab, css, open_blank_tab, wait }
import ./art/lens { Lens, Patch }

pub fn open_paused(width: Int = 1200, height: Int = 700, is_touch: Bool = false) -> BrowserTab {
  tab = open_blank_tab()
  tab.add_gpu()
  if is_touch { tab.add_touch_screen() }
  tab.resize(width, height)
  tab.set_reduced_motion(true)
  tab.set_frame_rate(4)
  tab.visit("/")

  // This is a whole number of frames, or the next would be cut short.
  wait(750ms)
  tab.set_gpu_drawing(false)
  tab
}

// The number that's this many words into an element's text.
pub fn figure_in(tab: BrowserTab, selector: Literal, word: Int = 0) -> F64 {
  tab.texts(css(selector))[0].words().list()[word].to_float() else panic("that isn't a number")
}

// ## Keys

// Each character is a key.
pub fn press_keys(tab: BrowserTab, keys: Str) {
  for key in keys.chars { tab.press("{key}") }
}

// Lets this many seconds pass in the nest, a frame for each, and leaves the page paused.
pub fn run_fast(tab: BrowserTab, seconds: Int) {
  press_keys(tab, "fp")
  wait(250ms * seconds)
  press_keys(tab, "fp")
}

// ## The pointer

pub fn patch_of(tab: BrowserTab, selector: Literal) -> Patch {
  box = tab.bounding_box(css(selector))
  Patch.of(vec2(F32(box.x), F32(box.y)), vec2(F32(box.width), F32(box.height)))
}

// The point of the window that shows a place, until the viewer zooms.
pub fn point_of(tab: BrowserTab, place: Vec2) -> Vec2 {
  Lens { stage: patch_of(tab, "#stage") }.point_of(place)
}

pub fn point_at(tab: BrowserTab, place: Vec2) {
  point = point_of(tab, place)
  tab.point_at(css("canvas"), F64(point.x), F64(point.y))
}

pub fn drag_through(tab: BrowserTab, places: [Vec2]) {
  point_at(tab, places[0])
  tab.pointer_down()
  for place in places[1..] { point_at(tab, place) }
  tab.pointer_up()
}

pub fn tap(tab: BrowserTab, place: Vec2) { drag_through(tab, [place]) }
