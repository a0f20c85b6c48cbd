// All that there is to know about one ant, for a viewer who's watching her.
import ../rules/habits { Habits }
import ../rules/jobs { Job }
import ./ant { Ant }
import ./world { World }

// The strongest need for a job that reaches her, and her threshold for it. If she has a task of
// that job, they're the ones that she took it at.
pub data Reading { key job: Job, need: Int, threshold: Int, is_motive: Bool = false }

pub data Portrait { ant: Ant, is_captive: Bool, readings: List<Reading> }

// It's none once she has died.
pub fn of(world: World, serial: Int) -> Portrait? {
  // The card never shows her at a job whose bar doesn't pass her mark.
  claim if result is some(seen) and not seen.is_captive and seen.ant.doing != :idling {
    every reading in seen.readings {
      reading.job != seen.ant.occupation or reading.need > reading.threshold
    }
  }

  if world.ants.find_where(ant => ant.serial == serial) is some(id) {
    ant = world.ants[id]
    worker = world.colony.workers[id]
    var readings = readings_of(worker.habits, job => strongest_need(world, ant, job))
    if worker.task is some(task) {
      (job, motive) = (task.site.job, task.motive)
      readings[Int(job)] = Reading {
        job,
        need: motive.need,
        threshold: motive.threshold,
        is_motive: true,
      }
    }

    return Portrait { ant, is_captive: false, readings }
  }

  captive = try world.captives.first_where(captive => captive.ant.serial == serial)
  Portrait { ant: captive.ant, is_captive: true, readings: readings_of(captive.habits, _ => 0) }
}

fn readings_of(habits: Habits, need_for: fn(Job) -> Int) -> List<Reading> {
  Job.all.map(job => Reading { job, need: need_for(job), threshold: habits.threshold(job) })
}

fn strongest_need(world: World, ant: Ant, job: Job) -> Int {
  calls = world.calls().filter(site => site.job == job)
  calls.map(site => world.colony.need(site, world.colony.distance(site, ant.body.at))).max() else 0
}

// The veterans who have grown young again, if there are any, and best of all those with some life
// ahead of them.
pub fn worth_watching(ants: [Ant]) -> List<Ant> {
  claim result.is_empty() == ants.is_empty()
  claim if ants.any(ant => ant.is_young_again()) { result.all(ant => ant.is_young_again()) }

  veterans = ants.filter(ant => ant.is_young_again())
  if veterans.is_empty() { return copy ants }
  hale = veterans.filter(ant => ant.lifespan - ant.age > 5)
  if hale.is_empty() { veterans } else { hale }
}
