// The state of the page: the world, and how the viewer is looking at it and touching it.
import page
import shading { Vec2, vec2 }
import extra/gestures { Motion }
import ./art/lens { Lens, Patch }
import ./art/overlay { Cursor, Overlay }
import ./life/census { Census, Tally }
import ./life/nest { Ring }
import ./life/world { World }
import ./tools { Tool }

// The timeline has this many tallies, two seconds apart, which is 30 of the ants' days.
pub const history_length = 90
const history_gap = 2.0

pub var world = World.new(1)
pub var latest = Census.of(@world)
pub var history: List<Tally> = []
pub var lens = Lens {}
pub var is_paused = Window.matches_media("(prefers-reduced-motion: reduce)")
pub var is_fast = false
pub var tool = Tool.scoop

var last_tally = -history_gap
var since_census: F32 = 0
var pointers = gestures.Pointers.new()

// Where the pointer is in the window, if it's over the canvas.
var cursor: Vec2? = none

// ## Each frame

pub fn advance(seconds: F32) {
  @world.lift_captives(seconds)
  if not @is_paused {
    @world.run(if @is_fast { seconds * 4 } else { seconds })
  }

  keep_count(seconds)
}

// Figures that changed on every frame would be too restless to read.
fn keep_count(seconds: F32) {
  @since_census += seconds
  if @since_census < 0.24 { return }
  (@latest, @since_census) = (Census.of(@world), 0)

  if @world.time < @last_tally + history_gap { return }
  @last_tally = @world.time - @world.time % history_gap
  @history.push(@latest.everyone)
  if @history.size > history_length { _ = @history.remove(0) }
}

// The style sheet decides where the nest and the dish go, by placing an element for each.
fn patch_of(selector: Str) -> Patch {
  box = page.rect(selector) else return Patch {}
  Patch.of(vec2(F32(box.x), F32(box.y)), vec2(F32(box.width), F32(box.height)))
}

pub fn resize(window: Vec2) { (@lens.window, @lens.stage) = (window, patch_of("#stage")) }

pub fn current_overlay() -> Overlay {
  Overlay {
    dish: patch_of("#dish"),
    cursor: @cursor.map(point => Cursor { at: @lens.place_under(point), radius: @tool.reach }),
  }
}

// ## The pointer

fn point_of(event: PointerEvent) -> Vec2 { vec2(F32(event.x), F32(event.y)) }

pub fn press(event: PointerEvent) {
  @pointers.press(event)
  @cursor = point_of(event)
}

pub fn move(event: PointerEvent) {
  @cursor = point_of(event)
  motion = @pointers.move(event) else return
  drag(motion)
}

pub fn lift(event: PointerEvent) {
  if @pointers.lift(event) {
    @tool.apply(edit @world, @lens.place_under(point_of(event)), :tap)
  }

  if event.touch { leave() }
}

pub fn cancel(event: PointerEvent) {
  @pointers.cancel(event)
  leave()
}

pub fn leave() { @cursor = none }

// A quick drag arrives in long jumps, so the tool is used all along each of them.
fn drag(motion: Motion) {
  to = @lens.place_under(vec2(F32(motion.x), F32(motion.y)))
  from = @lens.place_under(vec2(F32(motion.x - motion.dx), F32(motion.y - motion.dy)))
  dabs = ((to - from).length() + F32(Random.below(100)) / 100).floor()
  for k in 0..dabs.to_int_clamped() { @tool.apply(edit @world, to.mix(from, F32(k) / dabs), :dab) }
}

// ## Commands

pub fn choose(chosen: Tool) { @tool = chosen }

pub fn toggle_pause() { @is_paused = not @is_paused }

pub fn toggle_speed() { @is_fast = not @is_fast }

pub fn scoop_nurses() { @world.scoop(ant => ant.occupation == :nursing) }

fn some_place_in(ring: Ring) -> Vec2 {
  nest.room_center(ring.first_room + Random.below(ring.rooms))
}

pub fn pour_all() { @world.pour(some_place_in(:meadow), @world.captives.size) }

pub fn tap_somewhere(using: Tool, ring: Ring) {
  using.apply(edit @world, some_place_in(ring), :tap)
}
