// An ant's thresholds: how much need it takes to set her to each job.
import ./jobs { Job }

pub const keenest = 27
pub const dullest = 900

// No ant is so keen that she works where there's nothing to do.
pub type Threshold = Int where keenest <= it <= dullest

// Practice lowers a threshold, and disuse lets it creep back up to the `ceiling` that she was born
// with. Ceilings differ from ant to ant, so there's always someone who gives in first.
pub type Habit { pub readonly threshold: Threshold, pub readonly ceiling: Threshold }
  claim @threshold <= @ceiling

pub fn Habit.new(threshold: Threshold, ceiling: Threshold) -> Habit {
  claim result.ceiling == ceiling and if threshold <= ceiling { result.threshold == threshold }

  Habit { threshold: min(threshold, ceiling), ceiling }
}

pub type Habits { by_job: [Habit; 4] }

pub fn Habits.new(habit_for: fn(Job) -> Habit) -> Habits {
  Habits {
    by_job: [habit_for(:nursing), habit_for(:building), habit_for(:milling), habit_for(:foraging)],
  }
}

pub fn Habits.threshold(self, job: Job) -> Threshold { @by_job[Int(job)].threshold }

pub fn Habits.ceiling(self, job: Job) -> Threshold { @by_job[Int(job)].ceiling }

// Her threshold for this job is lower, unless it was as low as thresholds go, and that's all.
pub spec fn Habits.are_practiced(self, before: Habits, practiced: Job) -> Bool {
  every job: Job {
    spec (now, was) = (@threshold(job), before.threshold(job))
    @ceiling(job) == before.ceiling(job)
      and if job == practiced { now < was or now == keenest } else { now == was }
  }
}

// She has finished a unit of this job, which changes nothing unless it counts as practice.
pub spec fn Habits.have_finished(self, before: Habits, job: Job, is_practice: Bool) -> Bool {
  if is_practice { @are_practiced(before, job) } else { identical(self, before) }
}

// Every threshold is higher, unless it was at its ceiling, and none has passed that.
pub spec fn Habits.are_faded(self, before: Habits) -> Bool {
  every job: Job {
    spec (now, was) = (@threshold(job), before.threshold(job))
    @ceiling(job) == before.ceiling(job)
      and (was < now <= @ceiling(job) or now == was == @ceiling(job))
  }
}

// Each unit of work halves her threshold for that job.
pub fn Habits.practice(edit self, job: Job) {
  claim @are_practiced(old self, job)

  edit habit = @by_job[Int(job)]
  habit.threshold = max(habit.threshold / 2, keenest)
}

// A day passes, and every habit fades a little.
pub fn Habits.fade(edit self) {
  claim @are_faded(old self)

  for edit habit in @by_job {
    habit.threshold = min(habit.threshold + habit.threshold / 3, habit.ceiling)
  }
}
