// The state of the page: the world, its census, and the tool that the viewer holds.
import shading { Vec2 }
import ./life/ant
import ./life/census { Census, Tally }
import ./life/nest { Ring }
import ./life/world { World }
import ./rules/colony { RoomId }
import ./tools { Meddling, Tool, Touch }

// The timeline keeps the last 30 of the ants' days.
pub const tallies_a_day = 4
const history_length = tallies_a_day * 30
const history_gap = F64(ant.day_seconds) / tallies_a_day

pub var world = World.new(1)
pub var latest = Census.of(@world)
pub var history: List<Tally> = []
pub var is_paused = Window.matches_media("(prefers-reduced-motion: reduce)")
pub var is_fast = false
pub var tool = Tool.scoop

var last_tally = -history_gap
var since_census: F32 = 0

// ## Each frame

pub fn advance(seconds: F32) {
  @world.lift_captives(seconds)
  if not @is_paused {
    @world.run(if @is_fast { seconds * 4 } else { seconds })
  }

  keep_count(seconds)
}

// Figures that changed on every frame would be too restless to read.
fn keep_count(seconds: F32) {
  @since_census += seconds
  if @since_census < 0.24 { return }
  (@latest, @since_census) = (Census.of(@world), 0)

  if @world.time < @last_tally + history_gap { return }
  @last_tally = @world.time - @world.time % history_gap
  @history.push(@latest.everyone)
  if @history.size > history_length { _ = @history.remove(0) }
}

// ## Commands

pub fn choose(chosen: Tool) { @tool = chosen }

fn meddle(meddling: Meddling) { meddling.apply(edit @world) }

pub fn touch(place: Vec2, how: Touch) { meddle(:touch(@tool, place, how)) }

pub fn toggle_pause() { @is_paused = not @is_paused }

pub fn toggle_speed() { @is_fast = not @is_fast }

pub fn scoop_nurses() { meddle(:scoop_nurses) }

// It's none if there are no rooms to pick from.
fn middle_of_any(rooms: [RoomId]) -> Vec2? {
  if rooms.is_empty() { none } else { nest.room_center(rooms[Random.below(rooms.size)]) }
}

pub fn pour_all() {
  place = middle_of_any(Ring.meadow.room_ids()) else panic("the meadow has rooms")
  meddle(:pour_all(place))
}

pub fn spill_somewhere() {
  rooms = Ring.meadow.room_ids().filter(room => @world.has_space_for_seeds(room))
  if middle_of_any(rooms) is some(place) { meddle(:touch(:spill, place, :tap)) }
}

pub fn collapse_somewhere() {
  chambers = Ring.galleries.room_ids() + Ring.granary.room_ids()
  standing = chambers.filter(room => not @world.is_buried(room))
  if middle_of_any(standing) is some(place) { meddle(:touch(:collapse, place, :tap)) }
}
