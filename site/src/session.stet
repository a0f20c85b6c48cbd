// The state of the page: the nest, its trial, and the tool that the viewer holds.
import shading { Vec2 }
import widgets/toasts
import ./life/nest { Ring }
import ./life/world { World }
import ./rules/colony { RoomId }
import ./rules/switches { Switch }
import ./tools { Meddling, Tool, Touch }
import ./trial/lab { Lab }
import ./trial/subject { Subject, Tick }
import ./viewing

pub var lab = Lab(Subject(World.new(1)))
pub var is_paused = Window.matches_media("(prefers-reduced-motion: reduce)")
pub var is_fast = false
pub var tool = Tool.scoop

// The lab changes on every frame, and these spare the views from being drawn that often. Each names
// the fields that it needs, since one that called a method would be worked out on every frame.
pub live is_in_trial = @lab.trial is not none
pub live shows_twin = @lab.trial?.shows_twin else false
pub live switches = @lab.trial?.switches
pub live your_tally = @lab.nest.census.rings.tally
pub live twin_tally = @lab.trial?.twin.census.rings.tally

// These are of the nest that's shown.
pub live census = if @shows_twin { @lab.shown().census } else { @lab.nest.census }
pub live history = if @shows_twin { @lab.shown().history } else { @lab.nest.history }

pub live captive_count = if @shows_twin {
  @lab.shown().world.captives.size
} else {
  @lab.nest.world.captives.size
}

// ## Each frame

pub fn advance(seconds: F32) {
  world_seconds = if @is_paused { 0 } else if @is_fast { seconds * 4 } else { seconds }
  @lab.advance(Tick { seconds, world_seconds })
}

// ## Commands

pub fn choose(chosen: Tool) { @tool = chosen }

pub fn toggle_pause() { @is_paused = not @is_paused }

pub fn toggle_speed() { @is_fast = not @is_fast }

// ## Meddling

// It's none if a key has found no place to act. While the twin is shown, that's refused too.
fn meddle(meddling: Meddling?) {
  if @shows_twin {
    // A drag says why just once.
    if not (meddling is some(:touch(_, _, :dab)) and explain_refusal.running) { explain_refusal() }
  } else if meddling is some(act) {
    @lab.meddle(act)
  }
}

action explain_refusal() {
  restart if running

  reason = "The twin is left alone, so that your nest can be compared with it."
  if await toasts.show_with_button(reason, "Go back") { swap_shown() }
}

pub fn stop_explaining() { explain_refusal.stop() }

pub fn begin_drag() { @lab.begin_drag() }

pub fn touch(place: Vec2, how: Touch) { meddle(:touch(@tool, place, how)) }

pub fn scoop_nurses() { meddle(:scoop_nurses) }

pub fn put_back() { meddle(:put_back) }

// It's none if there are no rooms to pick from.
fn middle_of_any(rooms: [RoomId]) -> Vec2? {
  if rooms.is_empty() { none } else { nest.room_center(rooms[Random.below(rooms.size)]) }
}

pub fn pour_all() {
  meddle(middle_of_any(Ring.meadow.room_ids()).map(place => :pour_all(place)))
}

pub fn spill_somewhere() {
  rooms = Ring.meadow.room_ids().filter(room => @lab.nest.world.has_space_for_seeds(room))
  meddle(middle_of_any(rooms).map(place => :touch(:spill, place, :tap)))
}

pub fn collapse_somewhere() {
  chambers = Ring.galleries.room_ids() + Ring.granary.room_ids()
  standing = chambers.filter(room => not @lab.nest.world.is_buried(room))
  meddle(middle_of_any(standing).map(place => :touch(:collapse, place, :tap)))
}

// ## Trials

pub fn start_trial() { @lab.start_trial() }

pub fn flip(switch: Switch) { @lab.flip(switch) }

pub fn swap_shown() {
  viewing.let_newcomer_go()
  @lab.swap_shown()
  stop_explaining()
}

pub fn try_again() {
  viewing.let_newcomer_go()
  @lab.try_again()
  stop_explaining()
}

pub fn end_trial() {
  if @shows_twin { viewing.let_newcomer_go() }
  @lab.end_trial()
  stop_explaining()
}
