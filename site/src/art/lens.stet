// What part of the world the window shows, and how the nest's plan is bent for the picture.
import shading { Camera2d, Vec2, mix, sin, vec2 }

// The stage shows this much of the world, until the viewer zooms in.
const whole_span: F32 = 118

pub const least_zoom: F32 = 0.8
pub const most_zoom: F32 = 8

// How far the middle of the view can go from the queen.
const farthest: F32 = 90

// A square of the window, in CSS pixels.
pub data Patch { center: Vec2 = Vec2.zero(), size: F32 = 1 }

// The largest square that's in the middle of a box.
pub fn Patch.of(top_left: Vec2, size: Vec2) -> Patch {
  Patch { center: top_left + size / 2, size: max(min(size.x, size.y), 1) }
}

// `window` is the canvas's size in CSS pixels. The `stage` is the part that no panel covers, and
// `center` is what's drawn in the middle of that.
pub data Lens {
  window: Vec2 = vec2(1, 1),
  stage: Patch = Patch {},
  center: Vec2 = Vec2.zero(),
  zoom: F32 = 1,
}

// The width of one CSS pixel, in the world's units.
pub fn Lens.pixel(self) -> F32 { whole_span / @stage.size / @zoom }

pub fn Lens.camera(self) -> Camera2d {
  Camera2d { top_left: @drawn_under(Vec2.zero()), size: @window * @pixel() }
}

pub fn Lens.drawn_under(self, point: Vec2) -> Vec2 { @center + (point - @stage.center) * @pixel() }

// The place in the plan that's drawn at a point of the window.
pub fn Lens.place_under(self, point: Vec2) -> Vec2 { unbend(@drawn_under(point)) }

pub fn Lens.point_of(self, place: Vec2) -> Vec2 { (bend(place) - @camera().top_left) / @pixel() }

// Moves and zooms with a gesture, so that what was under it stays under it. The nest can't be lost.
pub fn Lens.follow(edit self, point: Vec2, shift: Vec2, scale: F32) {
  held = @drawn_under(point - shift)
  @zoom = (@zoom * scale).clamp(least_zoom, most_zoom)
  center = held - (point - @stage.center) * @pixel()
  @center = center * (farthest / max(center.length(), farthest))
}

// Goes a `share` of the way to another view. It stops once it's there, so the ground isn't redrawn.
pub fn Lens.approach(edit self, center: Vec2, zoom: F32, share: F32) {
  is_there = (center - @center).length() < 0.02 and (zoom - @zoom).abs() < 0.002
  (@center, @zoom) = if is_there {
    (center, zoom)
  } else {
    (@center.mix(center, share), mix(@zoom, zoom, share))
  }
}

// The plan is made of perfect circles, which are easy to find a way through but look machined. So
// everything is drawn a little way from its place in the plan.
pub fn bend(place: Vec2) -> Vec2 { place + sway(place) }

// The sway changes so gradually that a few guesses find the place that was bent to here.
pub fn unbend(drawn: Vec2) -> Vec2 { drawn - sway(drawn - sway(drawn - sway(drawn))) }

fn sway(at: Vec2) -> Vec2 {
  broad = vec2(sin(at.y * 0.085 + at.x * 0.03 + 0.6), sin(at.x * 0.075 - at.y * 0.04 + 2.9))
  fine = vec2(sin(at.y * 0.31 - at.x * 0.17), sin(at.x * 0.29 + at.y * 0.2 + 1))
  broad * 1.25 + fine * 0.42
}

test "the place under a point is drawn at that point" (x: u8, y: u8) {
  lens = Lens { stage: Patch.of(vec2(200, 0), vec2(500, 600)), center: vec2(5, -9), zoom: 1.5 }
  point = vec2(F32(x), F32(y)) * 3
  expect (lens.point_of(lens.place_under(point)) - point).length() < 0.5
}

test "a pinch keeps the same place under the fingers" {
  var lens = Lens { stage: Patch.of(vec2(200, 0), vec2(500, 600)) }
  held = lens.drawn_under(vec2(500, 200))
  lens.follow(vec2(520, 230), vec2(20, 30), 3)
  expect lens.zoom == 3 and (lens.drawn_under(vec2(520, 230)) - held).length() < 0.01
}
