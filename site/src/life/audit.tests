// Audits the running world from outside, a step at a time. The proofs are about one ant's turn, and
// this checks that a whole step adds up. It calls none of the rules that it checks.
import shading { Vec2, direction }
import ../rules/colony { Chore, Site, Task }
import ../rules/habits { Habits }
import ../rules/jobs { Job }
import ../rules/switches { Switches }
import ./ant { Ant }
import ./nest
import ./world { World, longest_step }

// A unit of work is told from the others by where and when it turned up.
type UnitId = (u32, u32, u64)

fn id_of(chore: Chore) -> UnitId {
  (chore.spot.x.bits(), chore.spot.y.bits(), chore.since.bits())
}

data Unit { site: Site, chore: Chore }
data Seen { ant: Ant, habits: Habits, task: Task? }
data Snapshot { units: Map<UnitId, Unit>, ants: Map<Int, Seen> }

fn snapshot(world: World) -> Snapshot {
  var units = Map<UnitId, Unit>(), ants = Map<Int, Seen>()
  for site in every_site() {
    for chore in world.colony.backlog(site).waiting { units[id_of(chore)] = Unit { site, chore } }
  }

  for id, worker in world.colony.workers {
    if worker.task is some(task) {
      units[id_of(task.chore)] = Unit { site: task.site, chore: task.chore }
    }

    ants[world.ants[id].serial] = Seen {
      ant: world.ants[id],
      habits: worker.habits,
      task: worker.task,
    }
  }

  // No two ants hold the same unit, or have the same serial.
  expect units.size == every_site().sum(site => Int(world.colony.backlog(site).size))
  expect ants.size == world.ants.size
  Snapshot { units, ants }
}

fn every_site() -> List<Site> {
  List.filled_by(colony.room_count * 4, k => Site { room: k / 4, job: Job.all[k % 4] })
}

fn units_only_in(these: Snapshot, those: Snapshot) -> List<Unit> {
  these.units.values().filter(unit => not those.units.has(id_of(unit.chore)))
}

// Whether she stands within reach, which is 1.1 paces, of where a finished chore's load belongs.
fn is_delivered(task: Task, at: Vec2) -> Bool {
  match task.site.job {
    :nursing => (at - task.chore.spot).length() < 2.5
    :building if task.chore.kind == :rubble => at.length() > 44
    :building => (at.length() - 27.3).abs() > 1
    :milling => 32 < at.length() < 36.5
    :foraging => 32.3 - 1.1 < at.length() < 42.5 + 1.1
  }
}

// She has had one turn, and her thresholds have moved as they should.
fn audit_ant(was: Seen, now: Seen, finished: Job?, switches: Switches) {
  expect ((now.ant.age - was.ant.age) * 6 - longest_step).abs() < 0.001
  expect (now.ant.body.at - was.ant.body.at).length() < 1.2 and now.ant.age < now.ant.lifespan
  if finished is none and not switches.drift { expect now.ant.haunt == was.ant.haunt }
  for job in Job.all {
    var threshold = Int(was.habits.threshold(job))
    if now.ant.age.floor() > was.ant.age.floor() {
      threshold = min(threshold * 4 / 3, was.habits.ceiling(job))
    }

    if finished == job and switches.practice { threshold = max(threshold / 2, 27) }
    expect now.habits.threshold(job) == threshold
  }
}

// Returns the units that were finished.
fn audit_step(before: Snapshot, after: Snapshot, world: World, switches: Switches) -> List<Unit> {
  (finished, fresh) = (units_only_in(before, after), units_only_in(after, before))
  var finishers = 0
  for serial, was in before.ants {
    done = if was.task is some(task) and not after.units.has(id_of(task.chore)) {
      was.task
    } else {
      none
    }

    if done is some(task) {
      expect is_delivered(task, was.ant.body.at)
      finishers += 1
    }

    if after.ants.get(serial) is some(now) {
      audit_ant(was, now, done?.site.job, switches)
      if was.task is not none {
        expect now.task == if done is none { was.task } else { none }
      }
    } else {
      expect was.ant.lifespan - was.ant.age < 0.02
    }
  }

  for serial, now in after.ants {
    if not before.ants.has(serial) {
      expect now.ant.age < 0.02 and now.habits.threshold(:nursing) == 27
    }
  }

  expect finished.size == finishers
  expect fresh.all(unit => unit.site.job != :milling or 32.3 < unit.chore.spot.length() < 42.5)
  expect fresh.all(unit => unit.site.job != :milling or not world.is_buried(unit.site.room))
  expect fresh.count(unit => unit.site.job == :milling)
    == finished.count(unit => unit.site.job == :foraging)
  expect world.traces.count(trace => trace.kind == :loaf and trace.left == 1)
    == finished.count(unit => unit.site.job == :milling)
  finished
}

test "every step's work, bread, habits, births and deaths add up, in a nest that's meddled with" {
  set_time_limit(2m)
  switches = each(Switches {}, Switches { practice: false }, Switches { drift: false })
  var world = World.new(6), finished = List<Unit>()
  world.collapse(3)
  world.collapse(nest.room_at(direction(1) * 37))
  world.spill(direction(1) * 55, 200)
  world.scoop(ant => ant.serial % 5 == 0)
  world.run(2)
  world.pour(direction(4) * 37, 1000)

  var before = snapshot(world)
  for _ in 0..550 {
    world.run(longest_step, switches: switches)
    after = snapshot(world)
    finished.append(audit_step(before, after, world, switches))
    before = after
  }

  // The audit has seen plenty of each kind of work.
  for job in Job.all { expect finished.count(unit => unit.site.job == job) > 200 }
  expect finished.count(unit => unit.chore.kind == :rubble) > 200
}
