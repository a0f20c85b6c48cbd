// One worker's body and life story. Her thresholds and her task are in the colony's ledger.
import math { tau }
import random { Rng }
import shading { Vec2, mix }
import ../rules/habits { Habit, Habits }
import ../rules/jobs { Job }
import ./chance { between }
import ./nest { Ring }
import ./walking { Body }

pub const day_seconds: F32 = 6
pub const longest_life = 66

// From this day on, an ant who has foraged counts as a veteran.
pub const old_age: F32 = 33

// She keeps a job's color for this many seconds after finishing, in case she takes more of it.
const lingering: F32 = 7

// With a task, she walks to it, handles it, and may then have something to carry.
pub type Doing = idling | approaching | handling | carrying

// From this `day` of her life, she had this occupation. Its color fades in, unless it `is_sudden`.
pub data Stint { day: F32, job: Job?, is_sudden: Bool = false }

pub data Ant {
  serial: Int,
  body: Body,
  // These two are in days.
  age: F32,
  lifespan: F32,
  // How far from the middle of the nest she goes when she has nothing to do.
  haunt: F32,
  doing: Doing = :idling,
  goal: Vec2,
  // The seconds that she has left to stand at her goal, and until she next looks for work.
  pause: F32 = 0,
  next_sniff: F32 = 0,
  occupation: Job? = none,
  career: List<Stint> = [],
  seconds_off_work: F32 = 0,
  has_foraged: Bool = false,
}

pub fn Ant.new(edit rng: Rng, serial: Int, at: Vec2, age: F32) -> Ant {
  Ant {
    serial,
    body: Body { at, heading: between(edit rng, 0, tau) },
    age,
    lifespan: between(edit rng, max(age, 52), longest_life),
    haunt: haunt_at(age),
    goal: at,
  }
}

// The least and the most that a ceiling can be. Few ants go back to nursing gladly.
table reluctance(job: Job) -> (F32, F32) {
  :nursing => (140, 320)
  else     => (40, 80)
}

// She's keen on one job, and has her own degree of reluctance for each of the others.
pub fn habits_for(edit rng: Rng, keen_on: Job) -> Habits {
  Habits.new(job => {
    (least, most) = reluctance(job)
    ceiling = between(edit rng, least, most).to_int_clamped(habits.keenest, habits.dullest)
    Habit(if job == keen_on { habits.keenest } else { ceiling }, ceiling)
  })
}

// Age gives her no job. It only moves the place where she waits, and so the needs that she meets.
pub fn haunt_at(age: F32) -> F32 { min(10 + age * 1.05, 53) }

// The work that turns up in a ring.
pub table usual_job(ring: Ring) -> Job {
  :royal or :nursery => :nursing
  :galleries         => :building
  :granary           => :milling
  :meadow            => :foraging
}

// Gives one of the first ants the life that most ants have.
pub fn Ant.invent_past(edit self) {
  for day in 0..=@age.to_int_clamped() {
    job = usual_job(nest.ring_at(haunt_at(F32(day))))
    if @career.last()?.job != job { @career.push(Stint { day: F32(day), job }) }
    if job == :foraging { @has_foraged = true }
  }

  @occupation = @career.last()?.job
}

pub spec fn Ant.is_on_a_later_day(self, before: Ant) -> Bool { @age.floor() > before.age.floor() }

// She's older by these seconds, which have moved her haunt toward her age's just if she `drifts`.
pub spec fn Ant.has_aged(self, before: Ant, seconds: F32, drifts: Bool) -> Bool {
  identical(@age, before.age + seconds / 6)
    and identical(
      @haunt,
      if drifts { mix(before.haunt, haunt_at(@age), seconds / 20) } else { before.haunt },
    )
}

// Returns whether she has begun a new day.
pub fn Ant.grow_older(edit self, seconds: F32, drifts: Bool) -> Bool {
  claim result == @is_on_a_later_day(old self)
  claim @has_aged(old self, seconds, drifts)

  day = @age.floor()
  @age += seconds / day_seconds
  if drifts { @haunt = mix(@haunt, haunt_at(@age), seconds / 20) }
  @age.floor() > day
}

// She has spent these seconds without a task, and keeps her job's color for just the first seven.
pub spec fn Ant.has_rested(self, before: Ant, seconds: F32) -> Bool {
  spec off_work = before.seconds_off_work + seconds
  identical(@seconds_off_work, off_work)
    and if off_work > 7 { @occupation is none } else { @occupation == before.occupation }
}

pub fn Ant.spend_idle(edit self, seconds: F32) {
  @seconds_off_work += seconds
  if @seconds_off_work > lingering { @set_occupation(none) }
}

pub fn Ant.take_up(edit self, job: Job) {
  @seconds_off_work = 0
  @set_occupation(job)
}

pub fn Ant.show_color_at_once(edit self) {
  if edit @career.last() is some(stint) { stint.is_sudden = true }
}

fn Ant.set_occupation(edit self, job: Job?) {
  if job == @occupation { return }
  @occupation = job
  @career.push(Stint { day: @age, job })
}

pub fn Ant.is_veteran(self) -> Bool { @has_foraged and @age >= old_age }

pub fn Ant.is_young_again(self) -> Bool { @is_veteran() and @occupation == :nursing }
