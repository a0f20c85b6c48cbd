// Helpers for the tests that count a world's ants and work, or find one ant. They call none of the
// page's own counting, so they can be used to check it.
import ../rules/colony { RoomId, Site, Task, Worker }
import ../rules/jobs { Job }
import ./ant { Ant }
import ./world { World }

// With none for the job, it counts the idle.
pub fn working_at(world: World, job: Job?) -> Int { world.ants.count(ant => ant.occupation == job) }

pub fn young_again(world: World) -> Int { world.ants.count(ant => ant.is_young_again()) }

// What the legend should say, from the top down.
pub fn legend_for(world: World) -> List<Text> {
  Job.all.map(job => "{working_at(world, job)}") + ["{working_at(world, none)}"]
}

pub fn feeds_wanted(world: World) -> Int { world.cradles.sum(cradle => Int(cradle.hunger)) }

pub fn backlog_of(world: World, job: Job) -> Int {
  var total = 0
  for room in 0..colony.room_count { total += world.colony.backlog(Site { room, job }).size }
  total
}

pub fn stored_in(world: World, room: RoomId) -> Int {
  world.colony.backlog(Site { room, job: :milling }).size
}

// ## One ant, by her serial

fn id_of(world: World, serial: Int) -> Size {
  world.ants.find_where(ant => ant.serial == serial) else panic("she isn't in the nest")
}

pub fn ant_of(world: World, serial: Int) -> Ant { world.ants[id_of(world, serial)] }

pub fn worker_of(world: World, serial: Int) -> Worker { world.colony.workers[id_of(world, serial)] }

pub fn task_of(world: World, serial: Int) -> Task? { worker_of(world, serial).task }
