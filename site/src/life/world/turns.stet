// Each ant's turn in a step: the work that calls her, and what comes of the work that she finishes.
part of world

// ## Calls

// These have every site that has work waiting, apart from what's under rubble.
spec fn World.calls_are(self, calls: [Site]) -> Bool {
  (every site in calls { is_open(site, @rubble) }) and every site: Site {
    if is_open(site, @rubble) and @colony.backlog(site).waiting.size > 0 { calls.has(site) }
  }
}

pub fn World.calls(self) -> List<Site> {
  claim @calls_are(result)

  var calls = List<Site>()
  for room in 0..colony.room_count {
    invariant every site: Site {
      calls.has(site)
        == (site.room < room and is_open(site, @rubble) and @colony.backlog(site).waiting.size > 0)
    }

    for job in Job.all {
      site = Site { room, job }
      if @colony.backlog(site).waiting.is_empty() or not @can_work_at(site) { continue }
      calls.push(site)
    }
  }

  calls
}

// ## Turns

fn World.move_ants(edit self, seconds: F32, switches: Switches) {
  claim @has_stored_nothing_in_rubble(old self)

  var calls = @calls()
  for id in 0..@ants.size {
    // Each ant is given every call that there is at her turn.
    invariant @calls_are(calls)

    @divert_from_rubble(id)

    // Finished work can make a new call, by storing a seed or opening a room.
    if @move_ant(id, calls, seconds, switches) { calls = @calls() }
  }
}

// The site whose chore she finishes in this step, if she does.
spec fn finished_site(ant: Ant, held: Task?, seconds: F32) -> Site? {
  task = try held
  if routine.is_done(ant, task, seconds) { task.site } else { none }
}

// Returns whether she has finished a task.
fn World.move_ant(edit self, id: Size, calls: [Site], seconds: F32, switches: Switches) -> Bool {
  require id < @ants.size
  proved require @calls_are(calls)
  proved require not (@is_bound_for_rubble(id) and @has_a_standing_granary())

  spec was = old @ants[id]
  spec before = old @colony.workers[id]
  spec finished = finished_site(was, before.task, seconds)
  spec store = Site { room: nest.room_at(was.goal), job: :milling }

  claim if before.task is none and @colony.workers[id].task is some(task) {
    routine.is_moved_by(task.site, @ants[id], @colony.workers[id].habits, old @colony)
      and routine.has_true_motive(task, @ants[id], @colony.workers[id].habits, old @colony)
  }

  claim if before.task is not none and finished is none {
    identical(@colony.workers[id].task, before.task)
  }

  // When it's time for her to look, she passes over no open backlog whose need is strong enough.
  claim if before.task is none
      and was.next_sniff - seconds <= 0
      and @colony.workers[id].task is none {
    every site: Site {
      not is_open(site, old @rubble)
        or not routine.is_moved_by(site, @ants[id], @colony.workers[id].habits, old @colony)
    }
  }

  claim result or @calls_are(calls)

  // A finished unit leaves its backlog. A seed that's brought home becomes one unit of milling
  // where it was put down, and a seed that's milled becomes one loaf.
  claim every site: Site {
    @colony.backlog(site).size - (old @colony).backlog(site).size
      == Int(finished?.job == :foraging and site == store) - Int(finished == site)
  }

  claim @loaves() == (old self).loaves() + Int(finished?.job == :milling)
  claim @has_stored_nothing_in_rubble(old self)

  // Apart from practice, her thresholds change once a day, when they fade.
  claim if finished is none or not switches.practice {
    if @ants[id].is_on_a_later_day(was) {
      @colony.workers[id].habits.are_faded(before.habits)
    } else {
      identical(@colony.workers[id].habits, before.habits)
    }
  }

  claim if finished is some(site) and switches.practice and not @ants[id].is_on_a_later_day(was) {
    @colony.workers[id].habits.are_practiced(before.habits, site.job)
  }

  // Apart from work, only drift moves the place where she waits.
  claim if finished is none { @ants[id].has_aged(was, seconds, switches.drift) }

  if @ants[id].grow_older(seconds, switches.drift) { @colony.fade_habits(id) }
  deed = routine.act(edit @ants[id], id, edit @colony, calls, edit @rng, seconds, switches.practice)
    else return false
  match deed.task.chore.kind {
    :feed(cradle) => @cradles[cradle].hunger -= 1
    :rubble => @rubble[deed.task.site.room] -= 1
    :ordinary => {}
  }

  @take_effect(deed)
  true
}

fn World.take_effect(edit self, deed: Deed) {
  spec store = Site { room: nest.room_at(deed.at), job: :milling }
  claim @colony.differs_by(old @colony, store, :ordinary, Int(deed.task.site.job == :foraging))
  claim @loaves() == (old self).loaves() + Int(deed.task.site.job == :milling)
  claim identical(@rubble, old @rubble)
    and identical(@ants, old @ants)
    and identical(@colony.workers, old @colony.workers)

  match deed.task.site.job {
    :nursing => {}
    :building => @traces.push(Trace { kind: :patch, at: deed.at })
    :milling => @traces.push(Trace { kind: :loaf, at: deed.at })
    :foraging => @add_chore(:milling, deed.at)
  }
}

// An ant who has her jaws in something is harder to shift.
fn World.jostle(edit self, seconds: F32) {
  for id, push in crowd.pushes(@ants.map(ant => ant.body.at)) {
    if push == Vec2.zero() { continue }
    speed: F32 = if @ants[id].doing == :handling { 0.6 } else { 2.6 }
    @ants[id].body.shove(push * (speed * seconds))
  }
}
