// The state of the page: the world, and how the viewer is looking at it.
import shading { Vec2 }
import ./art/lens { Lens }
import ./life/world { World }

pub var world = World.new(1)
pub var lens = Lens {}
pub var is_paused = Window.matches_media("(prefers-reduced-motion: reduce)")

pub fn resize(window: Vec2) { @lens.window = window }

// Moves on by one frame, and returns how many seconds that was in the world.
pub fn advance(seconds: F32) -> F32 {
  if @is_paused { return 0 }
  @world.run(seconds)
  seconds
}
