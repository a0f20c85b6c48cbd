// Counts of ants, which the census, the rings and a trial's samples are all made from.
import ../rules/jobs { Job }
import ./ant { Ant }

// How many of some ants have each occupation.
pub type Tally { by_job: [Int; 4] = [0; 4], pub readonly idle: Int = 0 }

pub fn Tally.of(ants: [Ant]) -> Tally {
  claim every job: Job { result.at(job) == ants.count(ant => ant.occupation == job) }
  claim result.idle == ants.count(ant => ant.occupation is none)

  var tally = Tally {}
  for ant in ants { tally.add(ant) }
  tally
}

pub fn Tally.add(edit self, ant: Ant) {
  if ant.occupation is some(job) { @by_job[Int(job)] += 1 } else { @idle += 1 }
}

pub fn Tally.at(self, job: Job) -> Int { @by_job[Int(job)] }

pub fn Tally.occupied_as(self, occupation: Job?) -> Int {
  if occupation is some(job) { @at(job) } else { @idle }
}

pub fn Tally.total(self) -> Int { @by_job.sum() + @idle }

pub fn count_young_again(ants: [Ant]) -> Size { ants.count(ant => ant.is_young_again()) }
