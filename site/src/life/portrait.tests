import random
import shading { Vec2, vec2 }
import ../rules/colony { Site }

// Worked out from the backlogs alone, for rooms that aren't buried.
fn expected_need(world: World, ant: Ant, job: Job, buried: Int) -> Int {
  var strongest = 0
  for room in 0..colony.room_count {
    if room == buried and job != :building { continue }
    chores = world.colony.backlog(Site { room, job }).waiting
    waiting = chores.size
    if waiting == 0 { continue }
    from = vec2(chores.sum(chore => chore.spot.x), chores.sum(chore => chore.spot.y)) / F32(waiting)
    paces = (ant.body.at - from).length().floor().to_int_clamped()
    strongest = max(strongest, waiting * 10 * job.reach.pow(2) / (job.reach.pow(2) + paces.pow(2)))
  }

  strongest
}

test "but for her own job, a portrait has the strongest needs where she stands, and her thresholds" {
  var world = World.new(1)
  world.collapse(2)
  for id in 0..world.ants.size by 20 {
    (ant, habits) = (world.ants[id], world.colony.workers[id].habits)
    seen = of(world, ant.serial) else panic("she's missing")
    expect seen.readings == Job.all.map(job => {
      if world.colony.workers[id].task is some(task) and task.site.job == job {
        Reading { job, need: task.motive.need, threshold: task.motive.threshold, is_motive: true }
      } else {
        Reading { job, need: expected_need(world, ant, job, 2), threshold: habits.threshold(job) }
      }
    })
  }
}

// She has foraged, and will live for 60 days.
fn worker(serial: Int, age: F32, occupation: Job) -> Ant {
  var rng = random.new(1)
  Ant { ..Ant.new(edit rng, serial, Vec2.zero(), age), lifespan: 60, occupation, has_foraged: true }
}

test "a veteran who nurses is picked to be watched, even if they're all near their end" {
  (forager, dying, hale) =
    (worker(1, 40, :foraging), worker(2, 58, :nursing), worker(3, 40, :nursing))
  expect worth_watching([forager, dying, hale]) == [hale]
  expect worth_watching([forager, dying]) == [dying]
  expect worth_watching([forager]) == [forager]
}
