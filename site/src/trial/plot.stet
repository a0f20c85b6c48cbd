// Where a trial's samples and marks go on its chart. The plot is measured in samples across, and in
// points of order down from 100%.
import ./record { Act, Mark, Sample, samples_a_day }

// The chart widens by this many days at a time, so that it isn't always creeping.
const days_a_stretch = 5

// A long curve is drawn in this many columns, which is about as many as can be seen.
const most_columns = 300

// Marks that are within this percentage of the chart's width share a flag.
const flag_width = 7.0

// It spans this many `days`. Its `floor` is the order at its foot, as a percentage.
pub data Plot { days: Int, floor: Int }

// There's room for a mark that comes after the latest sample of this try.
pub fn days_for(this_try: Size, last_try: Size) -> Int {
  max(this_try, last_try - 1).ceil_div(samples_a_day * days_a_stretch) * days_a_stretch
}

pub fn floor_for(samples: [Sample]) -> Int {
  lowest = samples.map(sample => sample.rings.order()).min() else 1
  if lowest >= 0.5 { 50 } else if lowest >= 0.25 { 25 } else { 0 }
}

pub fn Plot.width(self) -> Int { max(@days, 1) * samples_a_day }

pub fn Plot.height(self) -> Int { 100 - @floor }

// How far down the plot an order is. Everything on the chart is placed by this.
pub fn depth_of(order: F64) -> F64 { 100 - order * 100 }

// What lies over the plot, or beside it, is placed by percentages of its size.
pub fn Plot.percent_down(self, order: F64) -> F64 { depth_of(order) * 100 / F64(@height()) }

pub fn Plot.percent_across(self, sample: Int) -> F64 { F64(sample) * 100 / F64(@width()) }

// The points of a curve. Each column keeps its highest and its lowest, so no dip is lost.
pub fn points(samples: [Sample]) -> Text {
  stride = max(samples.size.ceil_div(most_columns), 1)
  var found = List<Text>()
  for first in 0..samples.size by stride {
    orders = samples[first..min(first + stride, samples.size)].map(sample => sample.rings.order())
    (low, high) = (orders.find(orders.min() else continue), orders.find(orders.max() else continue))
    for k, order in orders {
      if k == low or k == high { found.push("{first + k},{depth_of(order).to_fixed(1)}") }
    }
  }

  found.join(" ")
}

// It stands for these `acts`, this `percent` of the way across.
pub data Flag { percent: F64, acts: List<Act> }

pub fn Plot.flags(self, marks: [Mark]) -> List<Flag> {
  var found = List<Flag>()
  for mark in marks {
    percent = mark.day * 100 / F64(@days)
    if found.last() is some(flag) and percent < flag.percent + flag_width {
      found[found.size - 1].acts.push(mark.act)
    } else {
      found.push(Flag { percent, acts: [mark.act] })
    }
  }

  found
}
