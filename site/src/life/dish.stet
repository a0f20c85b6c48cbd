// The dish that scooped ants are kept in. Places in it are measured from its own middle.
import random { Rng }
import shading { Vec2 }
import ../rules/colony { Task }
import ../rules/habits { Habits }
import ./ant { Ant }
import ./chance { scatter }

pub const radius: F32 = 12

// She keeps her habits for when she's put back, and remembers the place that she was lifted `from`
// and the task that she `dropped`. As `flight` goes from 0.0 to 1.0, she's carried to the dish.
pub data Captive { ant: Ant, habits: Habits, from: Vec2, dropped: Task?, flight: F32 = 0 }

pub fn capture(edit rng: Rng, take ant: Ant, habits: Habits, dropped: Task?) -> Captive {
  claim identical(result.habits, habits) and result.ant.serial == old ant.serial

  from = ant.body.at
  ant.doing = :idling
  ant.body.at = scatter(edit rng, Vec2.zero(), radius - 1.5)
  ant.goal = ant.body.at
  Captive { ant, habits, from, dropped }
}

// It's this ant, with this place and this task to go back to.
pub spec fn Captive.remembers(self, serial: Int, from: Vec2, dropped: Task?) -> Bool {
  @ant.serial == serial and identical(@from, from) and identical(@dropped, dropped)
}

// Each of these was in the dish before, and remembers just what she did then.
pub spec fn all_remember(captives: [Captive], before: [Captive]) -> Bool {
  every captive in captives {
    any was in before { captive.remembers(was.ant.serial, was.from, was.dropped) }
  }
}

// Captives mill about, grow older and die, as idle ants would anywhere.
pub fn step(edit captives: List<Captive>, edit rng: Rng, seconds: F32, drifts: Bool) {
  claim all_remember(captives, old captives)

  for edit captive in captives { captive.step(edit rng, seconds, drifts) }
  captives.retain(captive => captive.ant.age < captive.ant.lifespan)
}

fn Captive.step(edit self, edit rng: Rng, seconds: F32, drifts: Bool) {
  claim @ant.has_aged(old @ant, seconds, drifts)
  claim @ant.has_rested(old @ant, seconds)
  claim if @ant.is_on_a_later_day(old @ant) {
    @habits.are_faded(old @habits)
  } else {
    identical(@habits, old @habits)
  }

  edit ant = @ant
  if ant.grow_older(seconds, drifts) { @habits.fade() }
  ant.spend_idle(seconds)
  if (ant.goal - ant.body.at).length() < 1.1 {
    nearby = scatter(edit rng, ant.body.at, 6)
    ant.goal = nearby * min((radius - 1.3) / nearby.length(), 1)
  }

  stride = ant.body.step_toward(ant.goal, seconds * 2.5, 0)
  ant.body.at += stride
}
