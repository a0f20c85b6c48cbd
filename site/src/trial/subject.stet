// A nest, with the counts that are kept of it. A trial copies all of this.
import ../life/ant
import ../life/census { Census }
import ../life/rings { Rings }
import ../life/tally { Tally }
import ../life/world { World }
import ../rules/switches { Switches }
import ../tools { Meddling }

// The timeline keeps the last 30 of the ants' days.
pub const tallies_a_day = 4
const history_length = tallies_a_day * 30
const history_gap = F64(ant.day_seconds) / tallies_a_day

// A frame lasts `seconds` for the viewer, and `world_seconds` for the ants.
pub data Tick { seconds: F32, world_seconds: F32 }

// `census` is the latest that was taken, and `history` has the tallies for the timeline.
pub type Subject {
  pub readonly world: World,
  pub readonly census: Census,
  pub readonly history: List<Tally> = [],
  last_tally: F64 = -history_gap,
  since_census: F32 = 0,
}
  // The news never calls broken rings whole, even between one census and the next.
  claim if Rings.of(@world.ants).are_broken() { @census.news() != :settled }

pub fn Subject.new(take world: World) -> Subject { Subject { census: Census.of(world), world } }

pub fn Subject.advance(edit self, tick: Tick, switches: Switches) {
  @world.lift_captives(tick.seconds)
  @world.run(tick.world_seconds, switches: switches)

  // Figures that changed on every frame would be too restless to read.
  @since_census += tick.seconds
  if @since_census < 0.24 {
    recount_if_news_is_stale(edit @census, @world)
    return
  }

  (@census, @since_census) = (Census.of(@world), 0)
  if @world.time < @last_tally + history_gap { return }
  @last_tally = @world.time - @world.time % history_gap
  @history.push(@census.rings.tally)
  if @history.size > history_length { _ = @history.remove(0) }
}

// Returns whether it changed anything.
pub fn Subject.meddle(edit self, meddling: Meddling) -> Bool {
  claim result == not identical(@world, old @world)
  claim result or identical(self, old self)

  if not meddling.apply(edit @world) { return false }
  recount_if_news_is_stale(edit @census, @world)
  true
}

// Counts again at once if the rings have broken under news that they're whole.
fn recount_if_news_is_stale(edit census: Census, world: World) {
  if census.news() == :settled and Rings.of(world.ants).are_broken() { census = Census.of(world) }
}
