// The whole world, and how it moves on. Nothing here draws. This file has what must always hold of
// a world, and the order of a step. Its parts, in world/, have one subject each.
//
// The viewer's five acts are in scooping.stet, spilling.stet and rubble.stet. Each of them returns
// whether it changed anything.
part world/founding, world/weather, world/generations, world/turns
part world/rubble, world/scooping, world/spilling

import random { Rng }
import shading { Vec2 }
import ../rules/colony { Chore, Colony, RoomId, Site, Task }
import ../rules/habits { Habits }
import ../rules/jobs { Job }
import ../rules/switches { Switches }
import ./ant { Ant }
import ./brood { Cradle }
import ./crowd
import ./dish { Captive }
import ./chance { between, scatter, times }
import ./nest { Ring }
import ./routine { Deed }
import ./traces { Trace }

// No step is longer than this many seconds, so that no ant can stride through a wall.
pub const longest_step: F32 = 0.1

// Each ant has the same index in `ants` as in the colony's workers.
pub type World {
  pub readonly colony: Colony = Colony(),
  pub readonly ants: List<Ant> = [],
  pub readonly cradles: List<Cradle>,
  pub readonly traces: List<Trace> = [],
  pub readonly captives: List<Captive> = [],
  pub readonly time: F64 = 0,
  // The rubble that has yet to be carried out of each room.
  rubble: List<Int> = List.filled(colony.room_count, 0),
  next_serial: Int = 1,
  rng: Rng,
}
  claim @ants.size == @colony.workers.size
  claim every id in 0..@ants.size { routine.is_in_step(@ants[id], @colony.workers[id].task) }
  // The rubble that buries a room is exactly what's left of it in the ledger.
  claim @rubble.size == colony.room_count
  claim every site: Site {
    @colony.unfinished(site, :rubble) == if site.job == :building { @rubble[site.room] } else { 0 }
  }
  // Nobody does anything in a buried room but dig.
  claim every worker in @colony.workers {
    if worker.task is some(task) { is_open(task.site, @rubble) }
  }
  // The nursing backlogs are exactly what the brood have asked for, cradle by cradle.
  claim every site: Site {
    site.job != :nursing or @colony.unfinished(site, :ordinary) == 0
  }
  claim every site: Site {
    every k: Size {
      @colony.unfinished(site, :feed(k))
        == if k < @cradles.size and site == @cradles[k].site() { @cradles[k].hunger } else { 0 }
    }
  }
  // Only a scoop gives an ant a place and a task to go back to, and they don't change in the dish.
  claim every method except [scoop] { dish.all_remember(@captives, old @captives) }

fn World.add_ant(edit self, at: Vec2, age: F32, keen_on: Job) {
  @ants.push(Ant.new(edit @rng, @next_serial, at, age))
  @colony.add_worker(ant.habits_for(edit @rng, keen_on))
  @next_serial += 1
}

// The last ant takes over her id.
fn World.remove_ant(edit self, id: Size) -> Ant {
  @colony.remove_worker(id)
  @ants.swap_remove(id)
}

// Serials are given out in order, so after a copy is made, the same one can go to different ants.
pub fn World.has_hatched(self, serial: Int) -> Bool { serial < @next_serial }

fn World.add_chore(edit self, job: Job, spot: Vec2) {
  proved require job != :nursing

  @colony.add_chore(Site { room: nest.room_at(spot), job }, Chore { spot, since: @time })
}

// ## Time passing

// Lets any length of time pass.
pub fn World.run(edit self, seconds: F32, switches: Switches = Switches {}) {
  claim @has_stored_nothing_in_rubble(old self)

  steps = (seconds / longest_step).ceil()
  for _ in 0..steps.to_int_clamped() { @step(seconds / steps, switches) }
}

fn World.step(edit self, seconds: F32, switches: Switches) {
  claim @has_stored_nothing_in_rubble(old self)

  @time += seconds
  traces.wear_away(edit @traces, seconds)
  @weather(seconds)
  @raise_brood(seconds)
  @move_ants(seconds, switches)
  @jostle(seconds)
  @bury_the_old()
  dish.step(edit @captives, edit @rng, seconds, switches.drift)
}
