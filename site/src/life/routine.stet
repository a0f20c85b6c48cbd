// What an ant does from moment to moment. Nobody directs her: she idles, sniffs for needs, and sees
// a chore through if one moves her.
import random { Rng }
import shading { Vec2, direction, mix, sign, sin, smoothstep }
import ../rules/colony { Colony, Site, Task, average_spot }
import ../rules/habits { Habits }
import ../rules/jobs { Job }
import ./ant { Ant }
import ./chance { between, scatter }
import ./nest { Ring, polar }

const speed: F32 = 5.5

// The need where she stands. The distance is in whole paces to where the work is waiting, and is
// worked out here without the code's help.
spec fn need_felt(site: Site, ant: Ant, colony: Colony) -> Int {
  spec from = average_spot(colony.backlog(site).waiting)
  colony.need(site, (ant.body.at - from).length().to_int_clamped(0, 10_000))
}

// The brief's first rule: the need where she stands is over her own threshold.
pub spec fn is_moved_by(site: Site, ant: Ant, habits: Habits, colony: Colony) -> Bool {
  need_felt(site, ant, colony) > habits.threshold(site.job)
}

// Her task records that need and that threshold.
pub spec fn has_true_motive(task: Task, ant: Ant, habits: Habits, colony: Colony) -> Bool {
  task.motive.need == need_felt(task.site, ant, colony)
    and task.motive.threshold == habits.threshold(task.site.job)
}

// A task that has been finished, and where its load was put down.
pub data Deed { task: Task, at: Vec2 }

// What she's seen to be doing agrees with her task in the ledger.
pub spec fn is_in_step(ant: Ant, held: Task?) -> Bool {
  task = held else return ant.doing == :idling
  ant.occupation == task.site.job and ant.seconds_off_work == 0 and match ant.doing {
    :idling => false
    :approaching | :handling => identical(ant.goal, task.chore.spot)
    :carrying => task.site.job != :nursing
  }
}

spec fn has_reached(ant: Ant, place: Vec2) -> Bool { (place - ant.body.at).length() < 1.1 }

// A feed is done when its time is up, and any other chore when its load has been delivered.
pub spec fn is_done(ant: Ant, task: Task, seconds: F32) -> Bool {
  if task.site.job == :nursing {
    ant.doing == :handling and not (ant.pause - seconds > 0)
  } else {
    ant.doing == :carrying and has_reached(ant, ant.goal)
  }
}

// She skips no stage. She reaches the chore, handles it for over a second, and only then carries
// it.
spec fn has_worked_on(ant: Ant, before: Ant, task: Task, seconds: F32) -> Bool {
  match before.doing {
    :idling | :approaching => if has_reached(before, task.chore.spot) {
      ant.doing == :handling and ant.pause > 1
    } else {
      ant.doing == :approaching
    }
    :handling => if before.pause - seconds > 0 {
      ant.doing == :handling and identical(ant.pause, before.pause - seconds)
    } else {
      ant.doing == :carrying
    }
    :carrying => ant.doing == :carrying and identical(ant.goal, before.goal)
  }
}

// Moves the ant who has this id in the ledger on by one step. `calls` has the sites that she can
// feel.
pub fn act(
  edit ant: Ant,
  id: Size,
  edit colony: Colony,
  calls: [Site],
  edit rng: Rng,
  seconds: F32,
  is_practice: Bool,
) -> Deed? {
  require id < colony.workers.size
  proved require is_in_step(ant, colony.workers[id].task)
  spec worker = old colony.workers[id]

  claim is_in_step(ant, colony.workers[id].task)

  claim if worker.task is none and colony.workers[id].task is some(task) {
    is_moved_by(task.site, ant, worker.habits, old colony)
      and has_true_motive(task, ant, worker.habits, old colony)
      and calls.has(task.site)
  }

  // When it's time for her to look, she passes over no need that's strong enough.
  claim if worker.task is none
      and old ant.next_sniff - seconds <= 0
      and colony.workers[id].task is none {
    every site in calls { not is_moved_by(site, ant, worker.habits, old colony) }
  }

  // A task is finished just when its work is done, and until then she has no other.
  claim (result is not none) == (worker.task is some(task) and is_done(old ant, task, seconds))
  claim if worker.task is some(task) and result is none {
    has_worked_on(ant, old ant, task, seconds) and identical(colony, old colony)
  }

  claim result is not none or identical(ant.haunt, old ant.haunt)
  claim if worker.task is none { ant.doing is :idling | :approaching }
  claim if worker.task is none and colony.workers[id].task is none {
    ant.has_rested(old ant, seconds)
  }

  // Finishing takes her own unit from the ledger, and may be practice. Nothing else is either.
  claim colony.has_same_workers_but(old colony, id)
  claim if result is some(deed) {
    identical(worker.task, some(deed.task))
      and identical(deed.at, old ant.goal)
      and colony.workers[id].task is none
      and colony.differs_by(old colony, deed.task.site, deed.task.chore.kind, -1)
      and colony.workers[id].habits.have_finished(worker.habits, deed.task.site.job, is_practice)
  } else {
    colony.has_same_backlogs(old colony) and identical(colony.workers[id].habits, worker.habits)
  }

  task = colony.workers[id].task else {
    idle(edit ant, edit rng, seconds)
    sniff(edit ant, id, edit colony, calls, edit rng, seconds)
    return none
  }

  if not work(edit ant, task, edit rng, seconds) { return none }
  colony.finish(id, is_practice)
  deed = Deed { task, at: ant.goal }
  knock_off(edit ant, task, colony.backlog(task.site).waiting.size, edit rng)
  deed
}

// Returns whether she's at her goal.
fn walk(edit ant: Ant, hurry: F32, seconds: F32) -> Bool {
  if (ant.goal - ant.body.at).length() < 1.1 { return true }
  veer = sin(ant.age * 21 + F32(ant.serial % 100)) * 0.3
  ant.body.walk(ant.goal, speed * hurry * seconds, veer)
  false
}

// ## Between jobs

fn idle(edit ant: Ant, edit rng: Rng, seconds: F32) {
  ant.spend_idle(seconds)
  if not walk(edit ant, 0.7, seconds) { return }

  // If she's jostled, she stays where she's put.
  ant.goal = ant.body.at
  ant.pause -= seconds
  if ant.pause <= 0 { stroll(edit ant, edit rng) }
}

// She picks somewhere nearby in her haunt to stand for a while.
fn stroll(edit ant: Ant, edit rng: Rng) {
  angle = polar(ant.body.at).angle + between(edit rng, -7, 7) / ant.haunt
  ant.goal = nest.on_floor(direction(angle) * (ant.haunt + between(edit rng, -2.5, 2.5)))
  (ant.doing, ant.pause) = (:idling, between(edit rng, 1, 9))
}

// She drops what she's doing, and takes a moment to collect herself.
pub fn startle(edit ant: Ant) {
  (ant.doing, ant.goal, ant.pause, ant.next_sniff) = (:idling, ant.body.at, 1, 1.5)
}

// She turns to the need that's strongest for her, and the ledger decides whether it's strong
// enough.
fn sniff(edit ant: Ant, id: Size, edit colony: Colony, calls: [Site], edit rng: Rng, seconds: F32) {
  ant.next_sniff -= seconds
  if ant.next_sniff > 0 { return }

  // The longer she has had nothing to do, the more she dozes.
  ant.next_sniff = between(edit rng, 0.5, 1.5) * min(1 + ant.seconds_off_work / 5, 4)

  site = calls.max_by(called => pull_of(ant, called, id, colony)) else return
  answer(edit ant, id, edit colony, site, 0)
}

// She has been put back, and starts afresh on the chore that she dropped. It has to be waiting
// still, and its need has to move her, as for any task.
pub fn resume(edit ant: Ant, id: Size, edit colony: Colony, dropped: Task) {
  require id < colony.workers.size
  spec worker = old colony.workers[id]

  claim if worker.task is none and colony.workers[id].task is some(task) {
    is_moved_by(task.site, ant, worker.habits, old colony)
      and has_true_motive(task, ant, worker.habits, old colony)
  }

  place = colony.backlog(dropped.site).waiting.find(dropped.chore) else return
  answer(edit ant, id, edit colony, dropped.site, place)
  if ant.doing == :approaching { ant.show_color_at_once() }
}

// She sets out for the chore at this place in a site's line, if the ledger lets her have it.
fn answer(edit ant: Ant, id: Size, edit colony: Colony, site: Site, place: Size) {
  if colony.offer(id, site, colony.distance(site, ant.body.at), place: place)
      and colony.workers[id].task is some(task) {
    (ant.doing, ant.goal) = (:approaching, task.chore.spot)
    ant.take_up(task.site.job)
  }
}

// How far a need is over her threshold for it.
fn pull_of(ant: Ant, site: Site, id: Size, colony: Colony) -> Int {
  need = colony.need(site, colony.distance(site, ant.body.at))
  need - colony.workers[id].habits.threshold(site.job)
}

// ## At work

table handling_seconds(job: Job) -> F32 {
  :nursing  => 2.2
  :building => 2
  :milling  => 7
  :foraging => 2.5
}

// Returns whether the task is done.
fn work(edit ant: Ant, task: Task, edit rng: Rng, seconds: F32) -> Bool {
  match ant.doing {
    :idling | :approaching => if walk(edit ant, 1, seconds) {
      (ant.doing, ant.pause) =
        (:handling, handling_seconds(task.site.job) * between(edit rng, 0.7, 1.3))
    }
    :handling => {
      ant.pause -= seconds
      if ant.pause > 0 { return false }
      ant.goal = destination(task, edit rng) else return true
      ant.doing = :carrying
    }
    :carrying => return walk(edit ant, 0.85, seconds)
  }

  false
}

// Where she takes what she has picked up. A seed goes to the granary, bread is stacked by the inner
// wall, a clod is pressed back into a wall, and rubble is dumped outside.
fn destination(task: Task, edit rng: Rng) -> Vec2? {
  angle = polar(task.chore.spot).angle
  ring = nest.ring_of(task.site.room)
  match task.site.job {
    :nursing => none
    :building if task.chore.kind == :rubble => {
      scatter(edit rng, direction(Ring.meadow.tunnels().snap(angle)) * (nest.rim + 6), 4)
    }
    :building => {
      side: F32 = if rng.chance(0.5) { 1 } else { -1 }
      wall = ring.middle + ring.half_width * side
      nest.on_floor(direction(angle + between(edit rng, -3, 3) / wall) * wall)
    }
    :milling => {
      // The middle of the wall is kept clear, since there may be a tunnel there.
      middle = ring.room_spokes().snap(angle)
      shelf = middle + sign(nest.turn_between(middle, angle)) * between(edit rng, 0.06, 0.15)
      nest.on_floor(direction(shelf) * (ring.middle - ring.half_width))
    }
    :foraging => {
      store = direction(angle + between(edit rng, -0.25, 0.25)) * Ring.granary.middle
      nest.random_spot(edit rng, nest.room_at(store))
    }
  }
}

// Work draws her haunt toward it, and more so when much is left, which is how a veteran comes to
// stay in the nursery. But she heads for her haunt before she looks for more, so the farther it has
// drifted, the less she practices.
fn knock_off(edit ant: Ant, task: Task, left_waiting: Int, edit rng: Rng) {
  pull = mix(0.2, 0.85, smoothstep(8, 20, F32(left_waiting)))
  ant.haunt = mix(ant.haunt, nest.room_center(task.site.room).length(), pull)
  if task.site.job == :foraging { ant.has_foraged = true }
  stroll(edit ant, edit rng)
  way_home = (ant.haunt - ant.body.at.length()).abs() / speed
  ant.next_sniff = between(edit rng, 0.3, 1.5) + way_home * between(edit rng, 0.5, 2)
}
