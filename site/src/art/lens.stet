// What part of the world the window shows, and how the nest's plan is bent for the picture.
import shading { Camera2d, Vec2, sin, vec2 }

// The stage shows this much of the world, until the viewer zooms in.
const whole_span: F32 = 118

// A square of the window, in CSS pixels.
pub data Patch { center: Vec2 = Vec2.zero(), size: F32 = 1 }

// The largest square that's in the middle of a box.
pub fn Patch.of(top_left: Vec2, size: Vec2) -> Patch {
  Patch { center: top_left + size / 2, size: max(min(size.x, size.y), 1) }
}

// `window` is the canvas's size in CSS pixels. The `stage` is the part that no panel covers, and
// `center` is what's drawn in the middle of that.
pub data Lens {
  window: Vec2 = vec2(1, 1),
  stage: Patch = Patch {},
  center: Vec2 = Vec2.zero(),
  zoom: F32 = 1,
}

// The width of one CSS pixel, in the world's units.
pub fn Lens.pixel(self) -> F32 { whole_span / @stage.size / @zoom }

pub fn Lens.camera(self) -> Camera2d {
  Camera2d { top_left: @drawn_under(Vec2.zero()), size: @window * @pixel() }
}

pub fn Lens.drawn_under(self, point: Vec2) -> Vec2 { @center + (point - @stage.center) * @pixel() }

// The place in the plan that's drawn at a point of the window.
pub fn Lens.place_under(self, point: Vec2) -> Vec2 { unbend(@drawn_under(point)) }

pub fn Lens.point_of(self, place: Vec2) -> Vec2 { (bend(place) - @camera().top_left) / @pixel() }

// The plan is made of perfect circles, which are easy to find a way through but look machined. So
// everything is drawn a little way from its place in the plan.
pub fn bend(place: Vec2) -> Vec2 { place + sway(place) }

// The sway changes so gradually that a few guesses find the place that was bent to here.
pub fn unbend(drawn: Vec2) -> Vec2 { drawn - sway(drawn - sway(drawn - sway(drawn))) }

fn sway(at: Vec2) -> Vec2 {
  broad = vec2(sin(at.y * 0.085 + at.x * 0.03 + 0.6), sin(at.x * 0.075 - at.y * 0.04 + 2.9))
  fine = vec2(sin(at.y * 0.31 - at.x * 0.17), sin(at.x * 0.29 + at.y * 0.2 + 1))
  broad * 1.25 + fine * 0.42
}

test "the place under a point is drawn at that point" (x: u8, y: u8) {
  lens = Lens { stage: Patch.of(vec2(200, 0), vec2(500, 600)), center: vec2(5, -9), zoom: 1.5 }
  point = vec2(F32(x), F32(y)) * 3
  expect (lens.point_of(lens.place_under(point)) - point).length() < 0.5
}
