// Where the viewer is looking.
import page
import shading { Vec2, exp, vec2 }
import ./art/lens { Lens, Patch }

pub var lens = Lens {}
var is_going_home = false

// The style sheet decides where the nest and the dish go, by placing an element for each.
pub fn patch_of(selector: Str) -> Patch {
  box = page.rect(selector) else return Patch {}
  Patch.of(vec2(F32(box.x), F32(box.y)), vec2(F32(box.width), F32(box.height)))
}

pub fn resize(window: Vec2) { (@lens.window, @lens.stage) = (window, patch_of("#stage")) }

pub fn glide(seconds: F32) {
  if @is_going_home { @lens.approach(Vec2.zero(), 1, 1 - exp(seconds * -3)) }
}

// Follows a drag or a pinch, which has moved by `shift` to `point`.
pub fn pan(point: Vec2, shift: Vec2, scale: F32) {
  @is_going_home = false
  @lens.follow(point, shift, scale)
}

pub fn zoom(point: Vec2, scale: F32) { pan(point, Vec2.zero(), scale) }

pub fn show_whole() { @is_going_home = true }
