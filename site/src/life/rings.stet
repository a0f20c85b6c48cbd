// How well the workers are sorted into their rings.
import ../rules/jobs { Job }
import ./ant { Ant, usual_job }
import ./nest
import ./tally { Tally }

// The rings are broken below this order, or with fewer than this many ants in any job.
pub const least_order_percent = 75
pub const least_crew = 30

// `occupied` ants have an occupation, and `in_place` of those stand in that job's ring. The `tally`
// is frozen so that the page can share a long trial's samples, and needn't copy them all.
pub data Rings { tally: Frozen<Tally>, occupied: Size, in_place: Size }

fn is_in_place(ant: Ant) -> Bool {
  ant.occupation == usual_job(nest.ring_at(ant.body.at.length()))
}

pub fn Rings.of(ants: [Ant]) -> Rings {
  // The figures are written out, so that they don't move if the constants do.
  claim result.are_broken()
    == (ants.count(is_in_place) * 4 < ants.count(ant => ant.occupation is not none) * 3
      or any job: Job { ants.count(ant => ant.occupation == job) < 30 })
  claim result.short_jobs() == Job.all.filter(job => ants.count(ant => ant.occupation == job) < 30)

  tally = Frozen.of(Tally.of(ants))
  Rings { tally, occupied: ants.size - tally.idle, in_place: ants.count(is_in_place) }
}

// From 0.0 to 1.0.
pub fn Rings.order(self) -> F64 {
  if @occupied == 0 { 0 } else { F64(@in_place) / F64(@occupied) }
}

// The jobs that have too few ants.
pub fn Rings.short_jobs(self) -> List<Job> { Job.all.filter(job => @tally.at(job) < least_crew) }

pub fn Rings.are_broken(self) -> Bool {
  @in_place * 100 < @occupied * least_order_percent or not @short_jobs().is_empty()
}
