// A count of who is doing what, for the panel beside the nest.
import ../rules/colony { Site }
import ../rules/jobs { Job }
import ./rings { Rings }
import ./tally { Tally, count_young_again }
import ./world { World }

pub const band_days = 4
const band_count = 16

// `by_age` runs from the youngest to the oldest. `backlogs` has the units left to do for each job.
pub type Census {
  pub readonly by_age: List<Tally>,
  backlogs: List<Int>,
  pub readonly young_again: Int,
  buried_rooms: Int,
  pub readonly rings: Rings,
}

pub fn Census.of(world: World) -> Census {
  claim result.rings == Rings.of(world.ants)

  var by_age = List.filled(band_count, Tally.of([]))
  for ant in world.ants {
    by_age[(ant.age / band_days).to_int_clamped(0, band_count - 1)].add(ant)
  }

  rooms = List.filled_by(colony.room_count, room => room)
  Census {
    by_age,
    backlogs: Job.all.map(
      job => rooms.sum(room => Int(world.colony.backlog(Site { room, job }).size))
    ),
    young_again: count_young_again(world.ants),
    buried_rooms: rooms.count(room => world.is_buried(room)),
    rings: Rings.of(world.ants),
  }
}

pub fn Census.backlog(self, job: Job) -> Int { @backlogs[Int(job)] }

// The most notable thing that's going on.
pub type News =
  | deserted
  | young_again
  | hungry
  | buried
  | harvest
  | glut
  | stretched
  | broken
  | settled

pub fn Census.news(self) -> News {
  claim if @rings.are_broken() { result != :settled }

  everyone = @rings.tally
  if everyone.total() < 10 { return :deserted }
  if @young_again >= 3 { return :young_again }
  if @backlog(:nursing) > everyone.at(:nursing) + 50 or everyone.at(:nursing) < 50 {
    return :hungry
  }

  if @buried_rooms > 0 { return :buried }
  if @backlog(:foraging) > 330 { return :harvest }
  if @backlog(:milling) > 330 { return :glut }
  if everyone.idle < 40 { return :stretched }
  if @rings.are_broken() { :broken } else { :settled }
}
