// Turns the pointer's events into uses of the tool, and into moves of the lens.
import shading { Vec2, vec2 }
import extra/gestures
import ./art/overlay { Cursor }
import ./session
import ./viewing

var pointers = gestures.Pointers.new()

// A second finger, or any button but the main one, moves the view and leaves the nest alone.
var is_panning = false

// Where the pointer is in the window, if it's over the canvas.
var point: Vec2? = none

pub fn cursor() -> Cursor? {
  Cursor { at: viewing.lens.place_under(try @point), radius: session.tool.reach }
}

fn vector(x: F64, y: F64) -> Vec2 { vec2(F32(x), F32(y)) }

pub fn press(event: PointerEvent) {
  @pointers.press(event)
  session.begin_drag()
  @is_panning = event.button != 0 or @pointers.count() > 1
  @point = vector(event.x, event.y)
}

pub fn move(event: PointerEvent) {
  @point = vector(event.x, event.y)
  motion = @pointers.move(event) else return
  (to, shift) = (vector(motion.x, motion.y), vector(motion.dx, motion.dy))
  if @is_panning or session.tool == :watch {
    viewing.pan(to, shift, F32(motion.scale))
  } else {
    drag(viewing.lens.place_under(to - shift), viewing.lens.place_under(to))
  }
}

pub fn lift(event: PointerEvent) {
  if @pointers.lift(event) and not @is_panning {
    place = viewing.lens.place_under(vector(event.x, event.y))
    if session.tool == :watch { viewing.watch_near(place) } else { session.touch(place, :tap) }
  }

  if event.touch { leave() }
}

pub fn cancel(event: PointerEvent) {
  @pointers.cancel(event)
  leave()
}

pub fn leave() { @point = none }

pub fn turn_wheel(event: PointerEvent) {
  motion = gestures.wheel(event, always_zooms: true)
  viewing.zoom(vector(motion.x, motion.y), F32(motion.scale))
}

// A quick drag arrives in long jumps, so the tool is used all along each of them. A slow one
// arrives in steps shorter than a dab, so the count is rounded at random.
fn drag(from: Vec2, to: Vec2) {
  dabs = ((to - from).length() + F32(Random.below(100)) / 100).floor()
  for k in 0..dabs.to_int_clamped() { session.touch(to.mix(from, F32(k) / dabs), :dab) }
}
