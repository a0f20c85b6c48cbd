// The colony's work: what's waiting in each room, and who is doing what. Other modules can only
// change a Colony through these methods, so the rules here hold whatever the ants get up to.
import shading { Vec2 }
import ./habits { Habits }
import ./jobs { Job, Paces }

pub const room_count = 49
const site_count = room_count * 4

pub type RoomId = Int where 0 <= it < room_count

// Each room has a backlog for each job.
pub data Site { room: RoomId, job: Job }

fn Site.index(self) -> Int { @room * 4 + Int(@job) }

// A feed says which cradle asked for it, and rubble is what a collapse has left.
pub type Kind = ordinary | feed(cradle: Size) | rubble

// One unit of work: a larva to feed, a clod to clear, a seed to mill or a seed to fetch. It has
// waited `since` this many seconds into the world's life.
pub data Chore { spot: Vec2, since: F64 = 0, kind: Kind = :ordinary }

// Without any chores there's no need to feel, so any place will do.
pub fn average_spot(chores: [Chore]) -> Vec2 {
  var total = Vec2.zero()
  for chore in chores { total += chore.spot }
  if chores.is_empty() { total } else { total / F32(chores.size) }
}

// The need that moved a worker to take a task, and her threshold at that moment.
pub type Motive { pub readonly need: Int, pub readonly threshold: Int }
  claim @need > @threshold

pub data Task { site: Site, chore: Chore, motive: Motive }

// A worker has room for just one task, so she can't do two jobs at once.
pub type Worker { pub readonly habits: Habits, pub readonly task: Task? = none }

fn Worker.works_at(self, index: Int) -> Bool { @task is some(task) and task.site.index() == index }

// `size` counts the units that aren't finished, whether they're waiting or in a worker's hands.
// Its need spreads from `source`.
pub type Backlog {
  pub readonly waiting: List<Chore> = [],
  pub readonly size: Size = 0,
  pub readonly source: Vec2 = average_spot([]),
}
  claim identical(@source, average_spot(@waiting))

fn Backlog.queue(edit self, chore: Chore) {
  @waiting.push(chore)
  @source = average_spot(@waiting)
}

fn Backlog.take_out(edit self, place: Size) -> Chore {
  chore = @waiting.remove(place)
  @source = average_spot(@waiting)
  chore
}

pub type Colony { backlogs: List<Backlog>, pub readonly workers: List<Worker> = [] }
  where backlogs.size == site_count
  // Each unfinished unit is either waiting or held by one worker, so none is lost or done twice.
  claim every index in 0..site_count {
    @backlogs[index].size
      == @backlogs[index].waiting.size + @workers.count(worker => worker.works_at(index))
  }

pub fn Colony.new() -> Colony { Colony { backlogs: List.filled(site_count, Backlog {}) } }

pub fn Colony.backlog(self, site: Site) -> read Backlog { @backlogs[site.index()] }

// How far a place is from a site's waiting work.
pub fn Colony.distance(self, site: Site, at: Vec2) -> Paces {
  (at - @backlog(site).source).length().to_int_clamped(0, 10_000)
}

// The need that an ant feels at this distance from a site. Work that someone has taken makes none.
pub fn Colony.need(self, site: Site, distance: Paces) -> Int {
  claim result <= @backlog(site).waiting.size * jobs.need_per_unit
  claim if distance == 0 { result == @backlog(site).waiting.size * jobs.need_per_unit }

  jobs.need(site.job, u32(@backlog(site).waiting.size), distance)
}

// More work, or nearer work, is never felt less, and work that waits elsewhere isn't felt at all.
pub proof fn need_follows_work(less: Colony, more: Colony, site: Site, near: Paces, far: Paces) {
  require less.backlog(site).waiting.size <= more.backlog(site).waiting.size <= u32.max_value()
  require near <= far

  claim less.need(site, far) <= more.need(site, near)

  (few, many) = (u32(less.backlog(site).waiting.size), u32(more.backlog(site).waiting.size))
  jobs.need_is_ordered(site.job, few, many, far, far)
  jobs.need_is_ordered(site.job, few, many, near, far)
}

// A need is weaker from the first pace on, and falls through half its strength at its job's reach.
pub proof fn need_is_local(colony: Colony, site: Site, distance: Paces) {
  (felt, full) = (colony.need(site, distance), colony.need(site, 0))

  claim if full > 0 and distance > 0 { felt < full }
  claim if distance <= site.job.reach { felt * 2 >= full }
  claim if distance >= site.job.reach { felt * 2 <= full }

  // The nest is some 90 paces across, and only the brood can call an ant from far across it. These
  // figures are written out so that they don't move if a reach does.
  claim if site.job != :nursing and distance >= 40 { felt * 10 <= full }
  claim if site.job == :nursing and distance <= 60 { felt * 2 >= full }
  claim if distance >= 180 { felt * 10 <= full }
}

// ## What the claims count

// A site's units of one kind that are waiting or in a worker's hands.
pub spec fn Colony.unfinished(self, site: Site, kind: Kind) -> Int {
  @backlog(site).waiting.count(chore => chore.kind == kind) + @workers.count(
    worker => worker.task is some(task) and task.site == site and task.chore.kind == kind
  )
}

// There are `change` more units of this kind at this site than before, and as many of any other.
pub spec fn Colony.differs_by(
  self,
  before: Colony,
  changed: Site,
  kind: Kind,
  change: Int,
) -> Bool {
  every site: Site {
    spec here = if site == changed { change } else { 0 }
    @backlog(site).size == before.backlog(site).size + here and every other: Kind {
      @unfinished(site, other)
        == before.unfinished(site, other) + (if other == kind { here } else { 0 })
    }
  }
}

pub spec fn Colony.has_same_backlogs(self, before: Colony) -> Bool {
  every site: Site {
    @backlog(site).size == before.backlog(site).size
      and every kind: Kind { @unfinished(site, kind) == before.unfinished(site, kind) }
  }
}

pub spec fn Colony.has_same_workers_but(self, before: Colony, id: Int) -> Bool {
  @workers.size == before.workers.size and every other in 0..@workers.size {
    other == id or identical(@workers[other], before.workers[other])
  }
}

// The chore, just as it was found, has joined the back of its own site's line.
spec fn Colony.has_queued(self, before: Colony, site: Site, chore: Chore) -> Bool {
  identical(@backlog(site).waiting, before.backlog(site).waiting + [chore])
}

// ## Work

pub fn Colony.add_chore(edit self, site: Site, chore: Chore) {
  claim @differs_by(old self, site, chore.kind, 1) and @has_queued(old self, site, chore)
  claim identical(@workers, old @workers)

  edit backlog = @backlogs[site.index()]
  backlog.queue(chore)
  backlog.size += 1
}

// A worker meets a site's need from `distance` away. If she's moved to, she takes the chore at this
// `place` in its line, which begins with the oldest. This is the only way to get a task.
pub fn Colony.offer(edit self, id: Size, site: Site, distance: Paces, place: Size = 0) -> Bool {
  require id < @workers.size
  require place == 0 or place < @backlog(site).waiting.size
  spec worker = old @workers[id]
  spec line = (old self).backlog(site).waiting

  claim result
    == (worker.task is none and (old self).need(site, distance) > worker.habits.threshold(site.job))
  claim if result { @workers[id].task?.site == site } else { identical(self, old self) }

  claim identical(@workers[id].habits, worker.habits)
  claim if result and @workers[id].task is some(task) {
    task.motive.need == (old self).need(site, distance)
      and task.motive.threshold == worker.habits.threshold(site.job)
  }

  // She never sets out for work that isn't there, and what she takes waits for nobody else.
  claim if result { line.size > place }
  claim if result and @workers[id].task is some(task) {
    identical(task.chore, line[place])
      and identical(@backlog(site).waiting, line[..place] + line[place + 1..])
  }

  claim @has_same_backlogs(old self) and @has_same_workers_but(old self, id)

  if @workers[id].task is not none { return false }
  (need, threshold) = (@need(site, distance), @workers[id].habits.threshold(site.job))
  if need <= threshold { return false }
  chore = @backlogs[site.index()].take_out(place)
  @workers[id].task = Task { site, chore, motive: Motive { need, threshold } }
  true
}

// A worker completes her task, and is the readier for it if it counts as practice.
pub fn Colony.finish(edit self, id: Size, is_practice: Bool) {
  require id < @workers.size
  spec worker = old @workers[id]

  claim @workers[id].task is none and @has_same_workers_but(old self, id)
  claim if worker.task is some(task) {
    @differs_by(old self, task.site, task.chore.kind, -1)
      and @workers[id].habits.have_finished(worker.habits, task.site.job, is_practice)
  } else {
    identical(self, old self)
  }

  task = @workers[id].task else return
  @backlogs[task.site.index()].size -= 1
  if is_practice { @workers[id].habits.practice(task.site.job) }
  @workers[id].task = none
}

// A worker is interrupted, and her chore goes back to wait for someone else.
pub fn Colony.abandon(edit self, id: Size) {
  require id < @workers.size

  claim @workers[id].task is none and @has_same_workers_but(old self, id)
  claim identical(@workers[id].habits, old @workers[id].habits)
  claim if old @workers[id].task is some(task) { @has_queued(old self, task.site, task.chore) }
  claim @has_same_backlogs(old self)

  task = @workers[id].task else return
  @backlogs[task.site.index()].queue(task.chore)
  @workers[id].task = none
}

// ## Workers

pub fn Colony.add_worker(edit self, habits: Habits) {
  claim identical(@workers, old @workers + [Worker { habits }])
  claim @has_same_backlogs(old self)

  @workers.push(Worker { habits })
}

// The last worker takes over the id.
pub fn Colony.remove_worker(edit self, id: Size) {
  require id < @workers.size

  claim @workers.size == old @workers.size - 1
  claim every other in 0..@workers.size {
    identical(@workers[other], (old @workers)[if other == id { @workers.size } else { other }])
  }

  claim if old @workers[id].task is some(task) { @has_queued(old self, task.site, task.chore) }
  claim @has_same_backlogs(old self)

  @abandon(id)
  _ = @workers.swap_remove(id)
}

pub fn Colony.fade_habits(edit self, id: Size) {
  require id < @workers.size

  claim @workers[id].habits.are_faded(old @workers[id].habits)
  claim identical(@workers[id].task, old @workers[id].task)
  claim @has_same_backlogs(old self) and @has_same_workers_but(old self, id)

  @workers[id].habits.fade()
}
