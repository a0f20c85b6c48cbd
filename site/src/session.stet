// The state of the page: the world, its census, and the tool that the viewer holds.
import shading { Vec2 }
import ./life/nest { Ring }
import ./life/world { World }
import ./rules/colony { RoomId }
import ./rules/switches { Switches }
import ./tools { Meddling, Tool, Touch }
import ./trial/subject { Subject, Tick }

pub var subject = Subject(World.new(1))
pub var is_paused = Window.matches_media("(prefers-reduced-motion: reduce)")
pub var is_fast = false
pub var tool = Tool.scoop

pub live latest = @subject.latest
pub live history = @subject.history

// ## Each frame

pub fn advance(seconds: F32) {
  world_seconds = if @is_paused { 0 } else if @is_fast { seconds * 4 } else { seconds }
  @subject.advance(Tick { seconds, world_seconds }, Switches {})
}

// ## Commands

pub fn choose(chosen: Tool) { @tool = chosen }

fn meddle(meddling: Meddling) { _ = @subject.meddle(meddling) }

pub fn touch(place: Vec2, how: Touch) { meddle(:touch(@tool, place, how)) }

pub fn toggle_pause() { @is_paused = not @is_paused }

pub fn toggle_speed() { @is_fast = not @is_fast }

pub fn scoop_nurses() { meddle(:scoop_nurses) }

// It's none if there are no rooms to pick from.
fn middle_of_any(rooms: [RoomId]) -> Vec2? {
  if rooms.is_empty() { none } else { nest.room_center(rooms[Random.below(rooms.size)]) }
}

pub fn pour_all() {
  place = middle_of_any(Ring.meadow.room_ids()) else panic("the meadow has rooms")
  meddle(:pour_all(place))
}

pub fn spill_somewhere() {
  rooms = Ring.meadow.room_ids().filter(room => @subject.world.has_space_for_seeds(room))
  if middle_of_any(rooms) is some(place) { meddle(:touch(:spill, place, :tap)) }
}

pub fn collapse_somewhere() {
  chambers = Ring.galleries.room_ids() + Ring.granary.room_ids()
  standing = chambers.filter(room => not @subject.world.is_buried(room))
  if middle_of_any(standing) is some(place) { meddle(:touch(:collapse, place, :tap)) }
}
