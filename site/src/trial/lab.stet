// The viewer's nest, and the trial that's being run on it, if any. Other modules can only change
// them through these methods.
import ../rules/switches { Switch, Switches }
import ./record { Act, Record, Sample }
import ./subject { Subject, Tick }
import ../tools { Meddling }

// `previous` has the viewer's nest in the try before this one. `ticks` are this try's frames.
pub type Trial {
  pub readonly start: Subject,
  pub readonly twin: Subject,
  pub readonly record: Record,
  pub readonly previous: List<Sample>?,
  pub readonly switches: Switches = Switches {},
  pub readonly shows_twin: Bool = false,
  ticks: ProofOnly<List<Tick>>,
}
  // The twin is always exactly what the nest would have been if the viewer had left it alone.
  claim identical(@twin, left_alone(@start, @ticks))

// What one frame makes of a nest. Only the claims use this.
fn after(take subject: Subject, tick: Tick, switches: Switches) -> Subject {
  subject.advance(tick, switches)
  subject
}

spec fn left_alone(start: Subject, ticks: [Tick]) -> Subject {
  last = ticks.last() else return start
  after(left_alone(start, ticks[..ticks.size - 1]), last, Switches { practice: true, drift: true })
}

fn Trial.new(start: Subject, take previous: List<Sample>?) -> Trial {
  Trial { start, twin: start, record: Record(start.world.ants), previous, ticks: proof_only([]) }
}

// `tries` counts those that have begun, in all trials.
pub type Lab {
  pub readonly nest: Subject,
  pub readonly trial: Trial? = none,
  pub readonly tries: Int = 0,
}
  // The nest can't part from its twin without a mark on the chart.
  claim if @trial is some(trial) and trial.record.marks.is_empty() {
    identical(@nest, trial.twin) and trial.switches == Switches {}
  }
  // The start is kept just as it was, for as long as the trial lasts.
  claim every method except [end_trial] {
    if old @trial is some(was) { @trial is some(trial) and identical(trial.start, was.start) }
  }
  // Nothing but time, and going back, has any effect on the twin.
  claim every method except [advance, try_again, end_trial] {
    if old @trial is some(was) { @trial is some(trial) and identical(trial.twin, was.twin) }
  }

pub fn Lab.new(take nest: Subject) -> Lab { Lab { nest } }

pub fn Lab.shows_twin(self) -> Bool { @trial is some(trial) and trial.shows_twin }

// The nest that the page shows.
pub fn Lab.shown(self) -> read Subject {
  if @trial is some(trial) and trial.shows_twin { trial.twin } else { @nest }
}

// The nest that it doesn't show, if there are two.
pub fn Lab.hidden(self) -> read Subject? {
  trial = try @trial
  if trial.shows_twin { @nest } else { trial.twin }
}

// She hatched during this try, so she's only in one of the nests.
pub fn Lab.is_newcomer(self, serial: Int) -> Bool {
  @trial is some(trial) and not trial.start.world.has_hatched(serial)
}

// She was alive at the start, in the nest or the dish.
pub fn Lab.has_counterpart(self, serial: Int) -> Bool {
  trial = @trial else return false
  trial.start.world.ants.any(ant => ant.serial == serial)
    or trial.start.world.captives.any(captive => captive.ant.serial == serial)
}

// Outside a trial, they're all on.
fn Lab.switches(self) -> Switches { @trial?.switches else Switches {} }

// ## Each frame

pub fn Lab.advance(edit self, tick: Tick) {
  // The two run in step, and the switches act only on the viewer's nest.
  claim identical(@nest, after(old @nest, tick, (old self).switches()))
  claim if old @trial is some(was) {
    @trial is some(trial) and identical(trial.ticks, was.ticks + [tick])
  }

  @nest.advance(tick, @switches())
  if edit @trial is some(trial) {
    trial.twin.advance(tick, Switches {})
    trial.ticks = proof_only(trial.ticks + [tick])
    trial.record.keep_up(tick.world_seconds, @nest.world.ants, trial.twin.world.ants)
  }
}

// ## The viewer's acts

// The chart has gained just this mark.
spec fn Lab.has_marked(self, before: Lab, act: Act) -> Bool {
  @trial is some(trial)
    and before.trial is some(was)
    and trial.record.marks.size == was.record.marks.size + 1
    and trial.record.marks.last()?.act == act
}

pub fn Lab.meddle(edit self, meddling: Meddling) {
  claim if (old self).shows_twin() or identical(@nest.world, old @nest.world) {
    identical(self, old self)
  } else {
    @trial is none or meddling is :touch(_, _, :dab) or @has_marked(old self, Act.of(meddling))
  }

  if @shows_twin() or not @nest.meddle(meddling) { return }
  if edit @trial is some(trial) {
    match meddling {
      :touch(tool, _, :dab) => trial.record.mark_dab(tool)
      else => trial.record.mark(Act.of(meddling))
    }
  }
}

pub fn Lab.begin_drag(edit self) {
  if edit @trial is some(trial) { trial.record.begin_drag() }
}

pub fn Lab.flip(edit self, switch: Switch) {
  claim identical(@nest, old @nest)
  claim if @trial is not none {
    @has_marked(old self, :flipped(switch, @switches().is_on(switch)))
  }

  if edit @trial is some(trial) {
    trial.switches.flip(switch)
    trial.record.mark(:flipped(switch, trial.switches.is_on(switch)))
  }
}

pub fn Lab.swap_shown(edit self) {
  claim identical(@nest, old @nest)

  if edit @trial is some(trial) { trial.shows_twin = not trial.shows_twin }
}

// ## Beginning and ending

// Both nests are just as this one was, and nothing has been done to them yet.
spec fn Lab.is_at_start(self, start: Subject) -> Bool {
  @trial is some(trial)
    and identical(@nest, start)
    and identical(trial.twin, start)
    and identical(trial.start, start)
    and trial.switches == Switches { practice: true, drift: true }
    and not trial.shows_twin
    and trial.record.marks.is_empty()
    and trial.record.nest.size == 1
}

pub fn Lab.start_trial(edit self) {
  claim if old @trial is none { @is_at_start(old @nest) } else { identical(self, old self) }

  if @trial is not none { return }
  @trial = Trial(@nest, none)
  @tries += 1
}

pub fn Lab.try_again(edit self) {
  claim if old @trial is some(was) {
    @is_at_start(was.start) and @trial?.previous == was.record.nest
  } else {
    identical(self, old self)
  }

  tried = @trial.take() else return
  @trial = Trial(tried.start, tried.record.nest)
  @nest = tried.start
  @tries += 1
}

pub fn Lab.end_trial(edit self) {
  claim identical(@nest, old @nest) and @trial is none

  @trial = none
}
