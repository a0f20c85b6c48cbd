// Which samples of a curve get a cross, to show that the rings were broken.
import ./record { Sample, outcome }

// A cross also stands for the broken samples that come just after it, and would be drawn on top of
// it. They're within a hundredth of the chart's `width`, and have about the same order.
fn stands_for(samples: [Sample], width: Int, cross: Int, k: Int) -> Bool {
  cross == k
    or (0 < (k - cross) * 100 < width
      and (samples[k].rings.order() - samples[cross].rings.order()).abs() < 0.05)
}

// The chart has room for `width` samples.
pub fn crosses(samples: [Sample], width: Int) -> List<Int> {
  // No break is made up, and none is lost, however long the trial.
  claim every cross in result {
    0 <= cross < samples.size and samples[cross].rings.are_broken()
  }

  claim every k in 0..samples.size {
    if samples[k].rings.are_broken() {
      any cross in result { stands_for(samples, width, cross, k) }
    }
  }

  // A curve never looks unbroken beside a result that says it broke, or the other way round.
  claim result.is_empty() == (outcome(samples) == :never_broke)

  var found = List<Int>()
  for k, sample in samples {
    if not sample.rings.are_broken() { continue }

    // A cross that stands for it is among the latest, so the search starts there.
    if found.find_last_where(cross => stands_for(samples, width, cross, k)) is none {
      found.push(k)
    }
  }

  found
}
