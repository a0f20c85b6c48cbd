// The whole world, and how it moves on. Nothing here draws.
import random { Rng }
import shading { Vec2 }
import ../rules/colony { Chore, Colony, RoomId, Site, Task }
import ../rules/habits { Habits }
import ../rules/jobs { Job }
import ../rules/switches { Switches }
import ./ant { Ant }
import ./brood { Cradle }
import ./crowd
import ./dish { Captive }
import ./chance { between, scatter, times }
import ./nest { Ring }
import ./routine { Deed }
import ./traces { Trace }

// No step is longer than this many seconds, so that no ant can stride through a wall.
pub const longest_step: F32 = 0.1

// The world opens on this many ants, with this much work already waiting, and after they have had
// some seconds to settle in.
const founders = 720
const oldest_founder: F32 = 58
const seeds_stored = 200
const seeds_fallen = 120
const settling_seconds: F32 = 15

const clods_a_second = 19.0
const seeds_a_second = 9.0

// The weather adds nothing to a site that has this much waiting near its middle.
const most_neglect = 25

// The viewer can spill no more seeds in a room that has this many waiting.
const most_spilled = 500

// A chamber can be used again once it has only this much rubble left.
const passable_rubble = 60
const dust_puffs = 14

// Each ant has the same index in `ants` as in the colony's workers.
pub type World {
  pub readonly colony: Colony = Colony(),
  pub readonly ants: List<Ant> = [],
  pub readonly cradles: List<Cradle>,
  pub readonly traces: List<Trace> = [],
  pub readonly captives: List<Captive> = [],
  pub readonly time: F64 = 0,
  // The rubble that has yet to be carried out of each room.
  rubble: List<Int> = List.filled(colony.room_count, 0),
  next_serial: Int = 1,
  rng: Rng,
}
  claim @ants.size == @colony.workers.size
  claim every id in 0..@ants.size { routine.is_in_step(@ants[id], @colony.workers[id].task) }
  // The rubble that buries a room is exactly what's left of it in the ledger.
  claim @rubble.size == colony.room_count
  claim every site: Site {
    @colony.unfinished(site, :rubble) == if site.job == :building { @rubble[site.room] } else { 0 }
  }
  // Nobody does anything in a buried room but dig.
  claim every worker in @colony.workers {
    if worker.task is some(task) { is_open(task.site, @rubble) }
  }
  // The nursing backlogs are exactly what the brood have asked for, cradle by cradle.
  claim every site: Site {
    site.job != :nursing or @colony.unfinished(site, :ordinary) == 0
  }
  claim every site: Site {
    every k: Size {
      @colony.unfinished(site, :feed(k))
        == if k < @cradles.size and site == @cradles[k].site() { @cradles[k].hunger } else { 0 }
    }
  }
  // Only a scoop gives an ant a place and a task to go back to, and they don't change in the dish.
  claim every method except [scoop] { dish.all_remember(@captives, old @captives) }

spec fn is_open(site: Site, rubble: [Int]) -> Bool {
  site.job == :building or rubble[site.room] <= passable_rubble
}

// A colony that has been going for some time, with ants of every age.
pub fn World.new(seed: Int) -> World {
  var rng = random.new(seed)
  var world = World { cradles: brood.cradles(edit rng), rng }
  for k in 0..founders { world.add_founder(F32(k) / founders * oldest_founder) }
  for _ in 0..seeds_stored { world.litter(:granary, :milling) }
  for _ in 0..seeds_fallen { world.litter(:meadow, :foraging) }
  world.run(settling_seconds)
  world
}

fn World.add_founder(edit self, age: F32) {
  ring = nest.ring_at(ant.haunt_at(age))
  at = nest.random_spot(edit @rng, ring.random_room(edit @rng))
  @add_ant(at, age, ant.usual_job(ring))
  @ants[@ants.size - 1].invent_past()
}

fn World.add_ant(edit self, at: Vec2, age: F32, keen_on: Job) {
  @ants.push(Ant.new(edit @rng, @next_serial, at, age))
  @colony.add_worker(ant.habits_for(edit @rng, keen_on))
  @next_serial += 1
}

// The last ant takes over her id.
fn World.remove_ant(edit self, id: Size) -> Ant {
  @colony.remove_worker(id)
  @ants.swap_remove(id)
}

// Serials are given out in order, so after a copy is made, the same one can go to different ants.
pub fn World.has_hatched(self, serial: Int) -> Bool { serial < @next_serial }

// ## Time passing

spec fn World.has_a_standing_granary(self) -> Bool {
  any room: RoomId {
    nest.ring_of(room) == :granary and @rubble[room] <= passable_rubble
  }
}

// If a granary stood, then each room that's still buried has just the stored seeds that it had.
spec fn World.has_stored_nothing_in_rubble(self, before: World) -> Bool {
  every room: RoomId {
    spec store = Site { room, job: :milling }
    @rubble[room] <= before.rubble[room]
      and if before.has_a_standing_granary() and not is_open(store, @rubble) {
        @colony.backlog(store).size == before.colony.backlog(store).size
      }
  }
}

// Lets any length of time pass.
pub fn World.run(edit self, seconds: F32, switches: Switches = Switches {}) {
  claim @has_stored_nothing_in_rubble(old self)

  steps = (seconds / longest_step).ceil()
  for _ in 0..steps.to_int_clamped() { @step(seconds / steps, switches) }
}

fn World.step(edit self, seconds: F32, switches: Switches) {
  claim @has_stored_nothing_in_rubble(old self)

  @time += seconds
  traces.wear_away(edit @traces, seconds)
  @weather(seconds)
  @raise_brood(seconds)
  @move_ants(seconds, switches)
  @jostle(seconds)
  @bury_the_old()
  dish.step(edit @captives, edit @rng, seconds, switches.drift)
}

fn World.move_ants(edit self, seconds: F32, switches: Switches) {
  claim @has_stored_nothing_in_rubble(old self)

  var calls = @calls()
  for id in 0..@ants.size {
    // Each ant is given every call that there is at her turn.
    invariant @calls_are(calls)

    @divert_from_rubble(id)

    // Finished work can make a new call, by storing a seed or opening a room.
    if @move_ant(id, calls, seconds, switches) { calls = @calls() }
  }
}

// She's carrying a seed to a buried room.
fn World.is_bound_for_rubble(self, id: Size) -> Bool {
  ant = @ants[id]
  ant.doing == :carrying and ant.occupation == :foraging and @is_buried(nest.room_at(ant.goal))
}

// A forager whose granary is buried heads for the nearest that stands, if any does.
fn World.divert_from_rubble(edit self, id: Size) {
  require id < @ants.size

  claim not (@is_bound_for_rubble(id) and @has_a_standing_granary())

  // She keeps her seed and her task.
  claim identical(@colony, old @colony) and identical(@rubble, old @rubble)
  claim identical(@ants[id], Ant { ..old @ants[id], goal: @ants[id].goal })
  claim (old self).is_bound_for_rubble(id) or identical(self, old self)

  if not @is_bound_for_rubble(id) { return }
  standing = Ring.granary.room_ids().filter(room => not @is_buried(room))
  at = @ants[id].body.at
  nearest = standing.min_by(room => (nest.room_center(room) - at).length()) else return
  @ants[id].goal = nest.random_spot(edit @rng, nearest)
}

// The site whose chore she finishes in this step, if she does.
spec fn finished_site(ant: Ant, held: Task?, seconds: F32) -> Site? {
  task = try held
  if routine.is_done(ant, task, seconds) { task.site } else { none }
}

// Returns whether she has finished a task.
fn World.move_ant(edit self, id: Size, calls: [Site], seconds: F32, switches: Switches) -> Bool {
  require id < @ants.size
  proved require @calls_are(calls)
  proved require not (@is_bound_for_rubble(id) and @has_a_standing_granary())

  spec was = old @ants[id]
  spec before = old @colony.workers[id]
  spec finished = finished_site(was, before.task, seconds)
  spec store = Site { room: nest.room_at(was.goal), job: :milling }

  claim if before.task is none and @colony.workers[id].task is some(task) {
    routine.is_moved_by(task.site, @ants[id], @colony.workers[id].habits, old @colony)
      and routine.has_true_motive(task, @ants[id], @colony.workers[id].habits, old @colony)
  }

  claim if before.task is not none and finished is none {
    identical(@colony.workers[id].task, before.task)
  }

  // When it's time for her to look, she passes over no open backlog whose need is strong enough.
  claim if before.task is none
      and was.next_sniff - seconds <= 0
      and @colony.workers[id].task is none {
    every site: Site {
      not is_open(site, old @rubble)
        or not routine.is_moved_by(site, @ants[id], @colony.workers[id].habits, old @colony)
    }
  }

  claim result or @calls_are(calls)

  // A finished unit leaves its backlog. A seed that's brought home becomes one unit of milling
  // where it was put down, and a seed that's milled becomes one loaf.
  claim every site: Site {
    @colony.backlog(site).size - (old @colony).backlog(site).size
      == Int(finished?.job == :foraging and site == store) - Int(finished == site)
  }

  claim @loaves() == (old self).loaves() + Int(finished?.job == :milling)
  claim @has_stored_nothing_in_rubble(old self)

  // Apart from practice, her thresholds change once a day, when they fade.
  claim if finished is none or not switches.practice {
    if @ants[id].is_on_a_later_day(was) {
      @colony.workers[id].habits.are_faded(before.habits)
    } else {
      identical(@colony.workers[id].habits, before.habits)
    }
  }

  claim if finished is some(site) and switches.practice and not @ants[id].is_on_a_later_day(was) {
    @colony.workers[id].habits.are_practiced(before.habits, site.job)
  }

  // Apart from work, only drift moves the place where she waits.
  claim if finished is none { @ants[id].has_aged(was, seconds, switches.drift) }

  if @ants[id].grow_older(seconds, switches.drift) { @colony.fade_habits(id) }
  deed = routine.act(edit @ants[id], id, edit @colony, calls, edit @rng, seconds, switches.practice)
    else return false
  match deed.task.chore.kind {
    :feed(cradle) => @cradles[cradle].hunger -= 1
    :rubble => @rubble[deed.task.site.room] -= 1
    :ordinary => {}
  }

  @take_effect(deed)
  true
}

// An ant who has her jaws in something is harder to shift.
fn World.jostle(edit self, seconds: F32) {
  for id, push in crowd.pushes(@ants.map(ant => ant.body.at)) {
    if push == Vec2.zero() { continue }
    speed: F32 = if @ants[id].doing == :handling { 0.6 } else { 2.6 }
    @ants[id].body.shove(push * (speed * seconds))
  }
}

// These have every site that has work waiting, apart from what's under rubble.
spec fn World.calls_are(self, calls: [Site]) -> Bool {
  (every site in calls { is_open(site, @rubble) }) and every site: Site {
    if is_open(site, @rubble) and @colony.backlog(site).waiting.size > 0 { calls.has(site) }
  }
}

pub fn World.calls(self) -> List<Site> {
  claim @calls_are(result)

  var calls = List<Site>()
  for room in 0..colony.room_count {
    invariant every site: Site {
      calls.has(site)
        == (site.room < room and is_open(site, @rubble) and @colony.backlog(site).waiting.size > 0)
    }

    is_buried = @is_buried(room)
    for job in Job.all {
      site = Site { room, job }
      if @colony.backlog(site).waiting.is_empty() or (is_buried and job != :building) { continue }
      calls.push(site)
    }
  }

  calls
}

fn World.take_effect(edit self, deed: Deed) {
  spec store = Site { room: nest.room_at(deed.at), job: :milling }
  claim @colony.differs_by(old @colony, store, :ordinary, Int(deed.task.site.job == :foraging))
  claim @loaves() == (old self).loaves() + Int(deed.task.site.job == :milling)
  claim identical(@rubble, old @rubble)
    and identical(@ants, old @ants)
    and identical(@colony.workers, old @colony.workers)

  match deed.task.site.job {
    :nursing => {}
    :building => @traces.push(Trace { kind: :patch, at: deed.at })
    :milling => @traces.push(Trace { kind: :loaf, at: deed.at })
    :foraging => @add_chore(:milling, deed.at)
  }
}

fn World.loaves(self) -> Int { @traces.count(trace => trace.kind == :loaf) }

// No bread reaches a buried queen, though she never stops laying altogether.
fn World.loaves_for_queen(self) -> Int {
  if @is_buried(Ring.royal.first_room) { 0 } else { @loaves() }
}

fn World.raise_brood(edit self, seconds: F32) {
  claim @has_stored_nothing_in_rubble(old self)

  laying_rate = brood.laying_rate(@loaves_for_queen())
  for cradle in 0..@cradles.size {
    spot = @cradles[cradle].at
    if @cradles[cradle].cries(edit @rng, seconds) {
      @colony.add_chore(@cradles[cradle].site(), Chore { spot, since: @time, kind: :feed(cradle) })
    }

    if @cradles[cradle].grow(seconds) {
      @add_ant(spot, 0, :nursing)
      @traces.push(Trace { kind: :hatching, at: spot })
    }

    if @cradles[cradle].growth is none and @rng.chance(laying_rate * seconds) {
      @cradles[cradle].growth = 0
    }
  }
}

fn World.bury_the_old(edit self) {
  claim @has_stored_nothing_in_rubble(old self)

  for id in reverse 0..@ants.size {
    if @ants[id].age < @ants[id].lifespan { continue }
    dead = @remove_ant(id)
    @traces.push(Trace { kind: :remains, at: dead.body.at })
  }
}

fn World.add_chore(edit self, job: Job, spot: Vec2) {
  proved require job != :nursing

  @colony.add_chore(Site { room: nest.room_at(spot), job }, Chore { spot, since: @time })
}

// The galleries crumble, and seeds fall in the meadow.
fn World.weather(edit self, seconds: F32) {
  claim @has_stored_nothing_in_rubble(old self)

  for _ in 0..times(edit @rng, clods_a_second * seconds) { @litter(:galleries, :building) }
  for _ in 0..times(edit @rng, seeds_a_second * seconds) { @litter(:meadow, :foraging) }
}

fn World.litter(edit self, ring: Ring, job: Job) {
  proved require job != :nursing

  room = ring.random_room(edit @rng)
  if @is_neglected(Site { room, job }) { return }
  @add_chore(job, nest.random_spot(edit @rng, room))
}

// A far heap isn't neglect. It needs seeds to fall nearer home, which draw its need in to where the
// foragers are. And since those have to wait behind it, each far seed makes room for one more.
fn World.is_neglected(self, site: Site) -> Bool {
  (waiting, center) = (@colony.backlog(site).waiting, nest.room_center(site.room))
  far = waiting.count(chore => (chore.spot - center).length() > nest.room_radius)
  near = waiting.size - far
  near >= most_neglect + far
}

// ## Meddling

// Each of the viewer's five acts returns whether it changed anything.

// How many ants have this serial, in the nest and the dish together.
spec fn World.copies_of(self, serial: Int) -> Int {
  @ants.count(ant => ant.serial == serial)
    + @captives.count(captive => captive.ant.serial == serial)
}

spec fn World.has_ant(self, serial: Int, habits: Habits) -> Bool {
  (any id in 0..@ants.size {
    @ants[id].serial == serial and identical(@colony.workers[id].habits, habits)
  })
    or any captive in @captives {
      captive.ant.serial == serial and identical(captive.habits, habits)
    }
}

// No ant and no unit of work has been made or lost, and each ant still has her own habits.
spec fn World.is_only_rearranged_from(self, before: World) -> Bool {
  @colony.has_same_backlogs(before.colony)
    and every id in 0..@ants.size { before.has_ant(@ants[id].serial, @colony.workers[id].habits) }
    and every captive in @captives { before.has_ant(captive.ant.serial, captive.habits) }
    and every serial: Int { @copies_of(serial) == before.copies_of(serial) }
}

// She was in the dish already, or else remembers just where she stood and what task she had.
spec fn World.accounts_for(self, captive: Captive) -> Bool {
  (any was in @captives { identical(captive, was) }) or any id in 0..@ants.size {
    captive.remembers(@ants[id].serial, @ants[id].body.at, @colony.workers[id].task)
  }
}

// Lifts each ant who's chosen into the dish. What she was doing is left for someone else.
pub fn World.scoop(edit self, is_chosen: fn(Ant) -> Bool) -> ignorable Bool {
  claim result == not identical(self, old self)
  claim @is_only_rearranged_from(old self)
  claim every ant in @ants { not is_chosen(ant) }
  claim @captives.size == old @captives.size + (old @ants).count(is_chosen)
  claim every captive in @captives { (old self).accounts_for(captive) }

  if not @ants.any(is_chosen) { return false }
  for id in reverse 0..@ants.size {
    invariant @is_only_rearranged_from(old self)

    // Removing an ant only disturbs the ids from hers on, which have been dealt with.
    invariant id <= @ants.size and every other in 0..id {
      identical(@ants[other], (old @ants)[other])
        and identical(@colony.workers[other], (old @colony).workers[other])
    }

    if not is_chosen(@ants[id]) { continue }
    worker = copy @colony.workers[id]
    ant = @remove_ant(id)
    @captives.push(dish.capture(edit @rng, ant, worker.habits, worker.task))
  }

  true
}

// The viewer's hand moves even while the world is paused, so these are the viewer's seconds.
pub fn World.lift_captives(edit self, seconds: F32) {
  for edit captive in @captives {
    captive.flight = min(captive.flight + seconds * (0.9 + F32(captive.ant.serial % 8) / 10), 1)
  }
}

// Tips up to `count` captives out, around a place.
pub fn World.pour(edit self, at: Vec2, count: Int) -> ignorable Bool {
  claim result == not identical(self, old self)
  claim @is_only_rearranged_from(old self)
  claim if count >= 0 { @captives.size == max(old @captives.size - count, 0) }

  if count <= 0 or @captives.is_empty() { return false }
  for _ in 0..count {
    invariant @is_only_rearranged_from(old self)

    captive = @captives.pop() else break
    spot = nest.on_floor(scatter(edit @rng, at, 4))
    @set_down(captive.ant, captive.habits, spot)
  }

  true
}

// She's idle there, and has the last id.
fn World.set_down(edit self, take ant: Ant, habits: Habits, spot: Vec2) {
  ant.body.at = spot
  routine.startle(edit ant)
  @ants.push(ant)
  @colony.add_worker(habits)
}

// The captive now has this id. She's on her old spot, with the age and habits that she had in the
// dish, and is either idle or setting out for the very chore that she dropped.
spec fn World.has_returned(self, id: Int, captive: Captive) -> Bool {
  spec (ant, worker) = (@ants[id], @colony.workers[id])
  ant.serial == captive.ant.serial
    and identical(ant.body.at, captive.from)
    and identical(ant.age, captive.ant.age)
    and identical(worker.habits, captive.habits)
    and if worker.task is some(task) {
      captive.dropped is some(dropped)
        and task.site == dropped.site
        and task.chore == dropped.chore
        and ant.doing == :approaching
    } else {
      ant.doing == :idling
    }
}

// Everyone who was in the nest is just as she was, and has the same task.
spec fn World.has_disturbed_nobody(self, before: World) -> Bool {
  @ants.size >= before.ants.size and every id in 0..before.ants.size {
    identical(@ants[id], before.ants[id])
      and identical(@colony.workers[id], before.colony.workers[id])
  }
}

// Empties the dish, and returns each ant to where she was lifted from.
pub fn World.put_back(edit self) -> ignorable Bool {
  spec everyone = old @ants.size + old @captives.size
  claim result == not identical(self, old self)
  claim @is_only_rearranged_from(old self) and @has_disturbed_nobody(old self)
  claim @captives.is_empty() and @ants.size == everyone
  claim every k, captive in old @captives { @has_returned(everyone - 1 - k, captive) }

  if @captives.is_empty() { return false }
  while not @captives.is_empty() {
    invariant @is_only_rearranged_from(old self) and @has_disturbed_nobody(old self)
    invariant identical(@captives, (old @captives)[..@captives.size])

    // The dish empties from its end, so the last captive gets the first new id.
    invariant every k in @captives.size..old @captives.size {
      @has_returned(everyone - 1 - k, (old @captives)[k])
    }

    captive = @captives.pop() else break
    @send_home(captive)
  }

  true
}

// She lands on her old spot, and goes back to her chore if she can.
fn World.send_home(edit self, captive: Captive) {
  spec last = old @ants.size
  claim @ants.size == last + 1 and @has_returned(last, captive) and @has_disturbed_nobody(old self)

  // She takes her chore just if it still waits, she can get at it, and its need moves her.
  claim (@colony.workers[last].task is not none)
    == (captive.dropped is some(task)
      and (old @colony).backlog(task.site).waiting.has(task.chore)
      and is_open(task.site, @rubble)
      and routine.is_moved_by(task.site, @ants[last], captive.habits, old @colony))
  claim if @colony.workers[last].task is some(task) {
    routine.has_true_motive(task, @ants[last], captive.habits, old @colony)
  }

  id = @ants.size
  @set_down(captive.ant, captive.habits, captive.from)
  dropped = captive.dropped else return
  if dropped.site.job == :building or not @is_buried(dropped.site.room) {
    routine.resume(edit @ants[id], id, edit @colony, dropped)
  }
}

pub fn World.spill(edit self, at: Vec2, count: Int) -> ignorable Bool {
  claim result == not identical(self, old self)

  var rng = @rng, has_spilled = false
  for _ in 0..count {
    spread = between(edit rng, 2, 5.5)
    spot = nest.on_floor(scatter(edit rng, at, spread))
    if not @has_space_for_seeds(nest.room_at(spot)) { continue }
    @add_chore(:foraging, spot)
    has_spilled = true
  }

  // A spill that adds no seed uses up none of the nest's luck, or it would part from its twin.
  if has_spilled { @rng = rng }
  has_spilled
}

pub fn World.has_space_for_seeds(self, room: RoomId) -> Bool {
  @colony.backlog(Site { room, job: :foraging }).waiting.size < most_spilled
}

// How many clods fall when a chamber's roof comes down.
table roof_of(ring: Ring) -> Size {
  :meadow  => 0
  :nursery => 300
  else     => 220
}

// No other work has been made or lost, and nobody's habits have changed.
spec fn World.has_only_gained_rubble(self, before: World, room: RoomId) -> Bool {
  spec fallen = @rubble[room] - before.rubble[room]
  @colony.differs_by(before.colony, Site { room, job: :building }, :rubble, fallen)
    and @ants.size == before.ants.size
    and every id in 0..@ants.size {
      identical(@colony.workers[id].habits, before.colony.workers[id].habits)
    }
}

// Fills a chamber with rubble. None of its other work is taken up until it has been dug out.
pub fn World.collapse(edit self, room: RoomId) -> ignorable Bool {
  claim result == not identical(self, old self)
  claim @is_buried(room) or nest.ring_of(room) == :meadow
  claim @has_only_gained_rubble(old self, room)

  count = roof_of(nest.ring_of(room))
  if count == 0 or @is_buried(room) { return false }
  @evacuate(room)

  spots = List.filled_by(count, _ => nest.random_spot(edit @rng, room))
  @traces.append(spots[..dust_puffs].map(at => Trace { kind: :dust, at }))

  // The oldest chores are taken first, so in this order the heap is cleared from its edges inward.
  for fallen, spot in spots.sorted_by(spot => -(spot - nest.room_center(room)).length()) {
    invariant @rubble[room] >= fallen and @has_only_gained_rubble(old self, room)

    @colony.add_chore(Site { room, job: :building }, Chore { spot, since: @time, kind: :rubble })
    @rubble[room] += 1
  }

  true
}

// Everyone who has a task in the room drops it.
fn World.evacuate(edit self, room: RoomId) {
  claim every worker in @colony.workers { worker.task?.site.room != room }
  claim identical(@rubble, old @rubble) and @has_only_gained_rubble(old self, room)

  for id in 0..@ants.size {
    if @colony.workers[id].task?.site.room != room { continue }
    @colony.abandon(id)
    routine.startle(edit @ants[id])
  }
}

pub fn World.is_buried(self, room: RoomId) -> Bool {
  claim result == (@colony.unfinished(Site { room, job: :building }, :rubble) > 60)

  @rubble[room] > passable_rubble
}
