// Buried rooms: what can be done in one, how one falls, and how seeds are kept out of it.
part of world

// A chamber can be used again once it has only this much rubble left.
const passable_rubble = 60

pub fn World.is_buried(self, room: RoomId) -> Bool {
  claim result == (@colony.unfinished(Site { room, job: :building }, :rubble) > 60)

  @rubble[room] > passable_rubble
}

// Only digging goes on under rubble.
fn World.can_work_at(self, site: Site) -> Bool {
  claim result == is_open(site, @rubble)

  site.job == :building or not @is_buried(site.room)
}

// The claims' own statement of that rule, which is kept apart so that one slip can't change both.
spec fn is_open(site: Site, rubble: [Int]) -> Bool {
  site.job == :building or rubble[site.room] <= passable_rubble
}

// ## Collapsing

const dust_puffs = 14

// How many clods fall when a chamber's roof comes down.
table roof_of(ring: Ring) -> Size {
  :meadow  => 0
  :nursery => 300
  else     => 220
}

// No other work has been made or lost, and nobody's habits have changed.
spec fn World.has_only_gained_rubble(self, before: World, room: RoomId) -> Bool {
  spec fallen = @rubble[room] - before.rubble[room]
  @colony.differs_by(before.colony, Site { room, job: :building }, :rubble, fallen)
    and @ants.size == before.ants.size
    and every id in 0..@ants.size {
      identical(@colony.workers[id].habits, before.colony.workers[id].habits)
    }
}

// Fills a chamber with rubble. None of its other work is taken up until it has been dug out.
pub fn World.collapse(edit self, room: RoomId) -> ignorable Bool {
  claim result == not identical(self, old self)
  claim @is_buried(room) or nest.ring_of(room) == :meadow
  claim @has_only_gained_rubble(old self, room)

  count = roof_of(nest.ring_of(room))
  if count == 0 or @is_buried(room) { return false }
  @evacuate(room)

  spots = List.filled_by(count, _ => nest.random_spot(edit @rng, room))
  @traces.append(spots[..dust_puffs].map(at => Trace { kind: :dust, at }))

  // The oldest chores are taken first, so in this order the heap is cleared from its edges inward.
  for fallen, spot in spots.sorted_by(spot => -(spot - nest.room_center(room)).length()) {
    invariant @rubble[room] >= fallen and @has_only_gained_rubble(old self, room)

    @colony.add_chore(Site { room, job: :building }, Chore { spot, since: @time, kind: :rubble })
    @rubble[room] += 1
  }

  true
}

// Everyone who has a task in the room drops it.
fn World.evacuate(edit self, room: RoomId) {
  claim every worker in @colony.workers { worker.task?.site.room != room }
  claim identical(@rubble, old @rubble) and @has_only_gained_rubble(old self, room)

  for id in 0..@ants.size {
    if @colony.workers[id].task?.site.room != room { continue }
    @colony.abandon(id)
    routine.startle(edit @ants[id])
  }
}

// ## Keeping seeds out

spec fn World.has_a_standing_granary(self) -> Bool {
  any room: RoomId {
    nest.ring_of(room) == :granary and @rubble[room] <= passable_rubble
  }
}

// If a granary stood, then each room that's still buried has just the stored seeds that it had.
spec fn World.has_stored_nothing_in_rubble(self, before: World) -> Bool {
  every room: RoomId {
    spec store = Site { room, job: :milling }
    @rubble[room] <= before.rubble[room]
      and if before.has_a_standing_granary() and not is_open(store, @rubble) {
        @colony.backlog(store).size == before.colony.backlog(store).size
      }
  }
}

// She's carrying a seed to a buried room.
fn World.is_bound_for_rubble(self, id: Size) -> Bool {
  ant = @ants[id]
  ant.doing == :carrying and ant.occupation == :foraging and @is_buried(nest.room_at(ant.goal))
}

// A forager whose granary is buried heads for the nearest that stands, if any does.
fn World.divert_from_rubble(edit self, id: Size) {
  require id < @ants.size

  claim not (@is_bound_for_rubble(id) and @has_a_standing_granary())

  // She keeps her seed and her task.
  claim identical(@colony, old @colony) and identical(@rubble, old @rubble)
  claim identical(@ants[id], Ant { ..old @ants[id], goal: @ants[id].goal })
  claim (old self).is_bound_for_rubble(id) or identical(self, old self)

  if not @is_bound_for_rubble(id) { return }
  standing = Ring.granary.room_ids().filter(room => not @is_buried(room))
  at = @ants[id].body.at
  nearest = standing.min_by(room => (nest.room_center(room) - at).length()) else return
  @ants[id].goal = nest.random_spot(edit @rng, nearest)
}
