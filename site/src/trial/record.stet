// What's written down during one try, and what it comes to.
import ../life/ant { Ant }
import ../life/rings { Rings }
import ../life/tally { count_young_again }
import ../rules/switches { Switch }
import ../tools { Meddling, Tool }

pub const samples_a_day = 4
const sample_gap = F64(ant.day_seconds) / samples_a_day

// A nest has healed once this many samples in a row are whole.
const healing_samples = 8

pub data Sample { rings: Rings, young_again: Size }

pub fn Sample.of(ants: [Ant]) -> Sample {
  Sample { rings: Rings.of(ants), young_again: count_young_again(ants) }
}

pub type Act = used(Tool) | put_back | flipped(switch: Switch, is_on: Bool)

pub fn Act.of(meddling: Meddling) -> Act {
  match meddling {
    :touch(tool, _, _) => :used(tool)
    :scoop_nurses => :used(:scoop)
    :pour_all(_) => :used(:pour)
    :put_back => :put_back
  }
}

pub fn Act.in_words(self) -> Text {
  match self {
    :used(tool) => tool.label
    :put_back => "Put back"
    :flipped(switch, is_on) => "{switch.label} {if is_on { "on" } else { "off" }}"
  }
}

// `day` is counted from the start of the try.
pub data Mark { act: Act, day: F64 }

// `seconds` have passed in the nests. The drag that's under way has made a mark for `dragged`.
pub type Record {
  pub readonly nest: List<Sample>,
  pub readonly twin: List<Sample>,
  pub readonly marks: List<Mark> = [],
  seconds: F64 = 0,
  dragged: Tool? = none,
}
  claim @nest.size == @twin.size > 0
  claim @dragged is none or not @marks.is_empty()

pub fn Record.new(ants: [Ant]) -> Record {
  first = Sample.of(ants)
  Record { nest: [first], twin: [first] }
}

// A sample is taken at the end of the frame in which it falls due. To cut that frame in two would
// change the nests' steps, and so what becomes of them.
pub fn Record.keep_up(edit self, seconds: F32, nest: [Ant], twin: [Ant]) {
  @seconds += seconds
  while F64(@nest.size) * sample_gap <= @seconds {
    @nest.push(Sample.of(nest))
    @twin.push(Sample.of(twin))
  }
}

pub fn Record.mark(edit self, act: Act) {
  @marks.push(Mark { act, day: @seconds / F64(ant.day_seconds) })
}

// Of a drag's dabs, only the first makes a mark.
pub fn Record.mark_dab(edit self, tool: Tool) {
  if @dragged != tool { @mark(:used(tool)) }
  @dragged = tool
}

pub fn Record.begin_drag(edit self) { @dragged = none }

// ## Results

// Healing took as long as this many samples do.
pub type Outcome = never_broke | healed(samples: Int) | not_healed

spec fn is_whole(samples: [Sample], from: Int, to: Int) -> Bool {
  every k in 0..samples.size { not (from <= k < to and samples[k].rings.are_broken()) }
}

pub fn outcome(samples: [Sample]) -> Outcome {
  spec end = samples.size
  claim (result == :never_broke) == is_whole(samples, 0, end)
  claim (result == :not_healed) == not is_whole(samples, end - 8, end)

  // That's the shortest span that has every broken sample in it.
  claim if result is :healed(span) {
    any first in 0..end {
      0 < span <= end - first
        and samples[first].rings.are_broken()
        and samples[first + span - 1].rings.are_broken()
        and is_whole(samples, 0, first)
        and is_whole(samples, first + span, end)
    }
  }

  first = samples.find_where(sample => sample.rings.are_broken()) else return :never_broke
  last = samples.find_last_where(sample => sample.rings.are_broken()) else first
  if samples.size - last > healing_samples { :healed(last + 1 - first) } else { :not_healed }
}

pub fn Outcome.in_words(self) -> Text {
  match self {
    :never_broke => "Never broke"
    :not_healed => "Not healed yet"
    :healed(samples) if samples == samples_a_day => "Healed in 1 day"
    :healed(samples) => "Healed in {F64(samples) / samples_a_day} days"
  }
}

// Names the jobs that had too few ants in the latest sample, if any did.
pub fn shortage(samples: [Sample]) -> Text? {
  var names = (try samples.last()).rings.short_jobs().map(job => job.workers.lower_ascii())
  last = try names.pop()
  if names.is_empty() { "Too few {last}" } else { "Too few {names.join(", ")} and {last}" }
}

pub fn most_young_again(samples: [Sample]) -> Size {
  claim every sample in samples { sample.young_again <= result }
  claim samples.is_empty() or any sample in samples { sample.young_again == result }

  samples.map(sample => sample.young_again).max() else 0
}
