// What part of the world the window shows, and how the nest's plan is bent for the picture.
import shading { Camera2d, Vec2, sin, vec2 }

// The shorter side of the window shows this much of the world, until the viewer zooms in.
const whole_span: F32 = 122

// `window` is the canvas's size in CSS pixels, and `center` is the place in the middle of it.
pub data Lens { window: Vec2 = vec2(1, 1), center: Vec2 = Vec2.zero(), zoom: F32 = 1 }

// The width of one CSS pixel, in the world's units.
pub fn Lens.pixel(self) -> F32 { whole_span / max(min(@window.x, @window.y), 1) / @zoom }

pub fn Lens.camera(self) -> Camera2d {
  size = @window * @pixel()
  Camera2d { top_left: @center - size / 2, size }
}

// The place in the plan that's drawn at a point of the window.
pub fn Lens.place_under(self, point: Vec2) -> Vec2 { unbend(@camera().top_left + point * @pixel()) }

pub fn Lens.point_of(self, place: Vec2) -> Vec2 { (bend(place) - @camera().top_left) / @pixel() }

// The plan is made of perfect circles, which are easy to find a way through but look machined. So
// everything is drawn a little way from its place in the plan.
pub fn bend(place: Vec2) -> Vec2 { place + sway(place) }

// The sway changes so gradually that a few guesses find the place that was bent to here.
pub fn unbend(drawn: Vec2) -> Vec2 { drawn - sway(drawn - sway(drawn - sway(drawn))) }

fn sway(at: Vec2) -> Vec2 {
  broad = vec2(sin(at.y * 0.085 + at.x * 0.03 + 0.6), sin(at.x * 0.075 - at.y * 0.04 + 2.9))
  fine = vec2(sin(at.y * 0.31 - at.x * 0.17), sin(at.x * 0.29 + at.y * 0.2 + 1))
  broad * 1.25 + fine * 0.42
}

test "the place under a point is drawn at that point" (x: u8, y: u8) {
  lens = Lens { window: vec2(800, 600), center: vec2(5, -9), zoom: 1.5 }
  point = vec2(F32(x), F32(y)) * 3
  expect (lens.point_of(lens.place_under(point)) - point).length() < 0.5
}
