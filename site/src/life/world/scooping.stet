// The three acts that move ants between the nest and the dish.
part of world

// ## What all three keep

// How many ants have this serial, in the nest and the dish together.
spec fn World.copies_of(self, serial: Int) -> Int {
  @ants.count(ant => ant.serial == serial)
    + @captives.count(captive => captive.ant.serial == serial)
}

spec fn World.has_ant(self, serial: Int, habits: Habits) -> Bool {
  (any id in 0..@ants.size {
    @ants[id].serial == serial and identical(@colony.workers[id].habits, habits)
  })
    or any captive in @captives {
      captive.ant.serial == serial and identical(captive.habits, habits)
    }
}

// No ant and no unit of work has been made or lost, and each ant still has her own habits.
spec fn World.is_only_rearranged_from(self, before: World) -> Bool {
  @colony.has_same_backlogs(before.colony)
    and every id in 0..@ants.size { before.has_ant(@ants[id].serial, @colony.workers[id].habits) }
    and every captive in @captives { before.has_ant(captive.ant.serial, captive.habits) }
    and every serial: Int { @copies_of(serial) == before.copies_of(serial) }
}

// ## Scooping

// She was in the dish already, or else remembers just where she stood and what task she had.
spec fn World.accounts_for(self, captive: Captive) -> Bool {
  (any was in @captives { identical(captive, was) }) or any id in 0..@ants.size {
    captive.remembers(@ants[id].serial, @ants[id].body.at, @colony.workers[id].task)
  }
}

// Lifts each ant who's chosen into the dish. What she was doing is left for someone else.
pub fn World.scoop(edit self, is_chosen: fn(Ant) -> Bool) -> ignorable Bool {
  claim result == not identical(self, old self)
  claim @is_only_rearranged_from(old self)
  claim every ant in @ants { not is_chosen(ant) }
  claim @captives.size == old @captives.size + (old @ants).count(is_chosen)
  claim every captive in @captives { (old self).accounts_for(captive) }

  if not @ants.any(is_chosen) { return false }
  for id in reverse 0..@ants.size {
    invariant @is_only_rearranged_from(old self)

    // Removing an ant only disturbs the ids from hers on, which have been dealt with.
    invariant id <= @ants.size and every other in 0..id {
      identical(@ants[other], (old @ants)[other])
        and identical(@colony.workers[other], (old @colony).workers[other])
    }

    if not is_chosen(@ants[id]) { continue }
    worker = copy @colony.workers[id]
    ant = @remove_ant(id)
    @captives.push(dish.capture(edit @rng, ant, worker.habits, worker.task))
  }

  true
}

// The viewer's hand moves even while the world is paused, so these are the viewer's seconds.
pub fn World.lift_captives(edit self, seconds: F32) {
  for edit captive in @captives {
    captive.flight = min(captive.flight + seconds * (0.9 + F32(captive.ant.serial % 8) / 10), 1)
  }
}

// ## Pouring

// Tips up to `count` captives out, around a place.
pub fn World.pour(edit self, at: Vec2, count: Int) -> ignorable Bool {
  claim result == not identical(self, old self)
  claim @is_only_rearranged_from(old self)
  claim if count >= 0 { @captives.size == max(old @captives.size - count, 0) }

  if count <= 0 or @captives.is_empty() { return false }
  for _ in 0..count {
    invariant @is_only_rearranged_from(old self)

    captive = @captives.pop() else break
    spot = nest.on_floor(scatter(edit @rng, at, 4))
    @set_down(captive.ant, captive.habits, spot)
  }

  true
}

// She's idle there, and has the last id.
fn World.set_down(edit self, take ant: Ant, habits: Habits, spot: Vec2) {
  ant.body.at = spot
  routine.startle(edit ant)
  @ants.push(ant)
  @colony.add_worker(habits)
}

// ## Putting back

// The captive now has this id. She's on her old spot, with the age and habits that she had in the
// dish, and is either idle or setting out for the very chore that she dropped.
spec fn World.has_returned(self, id: Int, captive: Captive) -> Bool {
  spec (ant, worker) = (@ants[id], @colony.workers[id])
  ant.serial == captive.ant.serial
    and identical(ant.body.at, captive.from)
    and identical(ant.age, captive.ant.age)
    and identical(worker.habits, captive.habits)
    and if worker.task is some(task) {
      captive.dropped is some(dropped)
        and task.site == dropped.site
        and task.chore == dropped.chore
        and ant.doing == :approaching
    } else {
      ant.doing == :idling
    }
}

// Everyone who was in the nest is just as she was, and has the same task.
spec fn World.has_disturbed_nobody(self, before: World) -> Bool {
  @ants.size >= before.ants.size and every id in 0..before.ants.size {
    identical(@ants[id], before.ants[id])
      and identical(@colony.workers[id], before.colony.workers[id])
  }
}

// Empties the dish, and returns each ant to where she was lifted from.
pub fn World.put_back(edit self) -> ignorable Bool {
  spec everyone = old @ants.size + old @captives.size
  claim result == not identical(self, old self)
  claim @is_only_rearranged_from(old self) and @has_disturbed_nobody(old self)
  claim @captives.is_empty() and @ants.size == everyone
  claim every k, captive in old @captives { @has_returned(everyone - 1 - k, captive) }

  if @captives.is_empty() { return false }
  while not @captives.is_empty() {
    invariant @is_only_rearranged_from(old self) and @has_disturbed_nobody(old self)
    invariant identical(@captives, (old @captives)[..@captives.size])

    // The dish empties from its end, so the last captive gets the first new id.
    invariant every k in @captives.size..old @captives.size {
      @has_returned(everyone - 1 - k, (old @captives)[k])
    }

    captive = @captives.pop() else break
    @send_home(captive)
  }

  true
}

// She lands on her old spot, and goes back to her chore if she can.
fn World.send_home(edit self, captive: Captive) {
  spec last = old @ants.size
  claim @ants.size == last + 1 and @has_returned(last, captive) and @has_disturbed_nobody(old self)

  // She takes her chore just if it still waits, she can get at it, and its need moves her.
  claim (@colony.workers[last].task is not none)
    == (captive.dropped is some(task)
      and (old @colony).backlog(task.site).waiting.has(task.chore)
      and is_open(task.site, @rubble)
      and routine.is_moved_by(task.site, @ants[last], captive.habits, old @colony))
  claim if @colony.workers[last].task is some(task) {
    routine.has_true_motive(task, @ants[last], captive.habits, old @colony)
  }

  id = @ants.size
  @set_down(captive.ant, captive.habits, captive.from)
  dropped = captive.dropped else return
  if @can_work_at(dropped.site) { routine.resume(edit @ants[id], id, edit @colony, dropped) }
}
