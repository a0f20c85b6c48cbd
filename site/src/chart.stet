// A trial's record: a chart of both nests' order, the viewer's marks on it, and the results.
import icons { Icon }
import widgets/dialog
import ./act_icons { icon_of }
import ./commands
import ./life/rings { least_crew, least_order_percent }
import ./session
import ./trial/crosses { crosses }
import ./trial/record { Act, Mark, Sample, most_young_again, outcome, samples_a_day, shortage }

// The chart widens by this many days at a time, so that it isn't always creeping.
const days_a_stretch = 5

// A long curve is drawn in this many columns, which is about as many as can be seen.
const most_columns = 300

// Marks that are within this percentage of the chart's width share a flag.
const flag_width = 7.0

live yours = session.lab.trial?.record.nest else []
live twins = session.lab.trial?.record.twin else []
live previous = session.lab.trial?.previous else []
live marks = session.lab.trial?.record.marks else []

// There's room for a mark that comes after the latest sample.
live days =
  max(@yours.size, @previous.size - 1).ceil_div(samples_a_day * days_a_stretch) * days_a_stretch

pub view Results() {
  <section class="record" aria-label="Results">
    <Chart/>
    <ul class="results">
      <Result kind="yours" name="Your nest" samples={@yours}/>
      <Result kind="twins" name="The twin" samples={@twins}/>
      if not @previous.is_empty() {
        <Result kind="previous" name="Last try" samples={@previous}/>
      }
    </ul>
    <Acts/>
  </section>
}

// A small window has no room for the results beside the nest.
pub view ResultsDialog() {
  <dialog.Dialog class="results-dialog" aria-label="The trial" on.close={commands.run(:results)}>
    <Results/>
    <footer><button autofocus on.click={commands.run(:results)}>"Close"</button></footer>
  </dialog.Dialog>
}

view Result(kind: Literal, name: Str, samples: [Sample]) {
  <li class={kind}>
    <span>{name}</span>
    <b>{outcome(samples).in_words()}</b>
    if shortage(samples) is some(words) { <em>{words}</em> }
    <small>"Most young again: {most_young_again(samples)}"</small>
  </li>
}

view Chart() {
  live floor = min(min(floor_for(@yours), floor_for(@twins)), floor_for(@previous))
  live width = max(@days, 1) * samples_a_day

  <figure class="order">
    <h2>"Order: workers in their own ring"</h2>
    <div class="flags" aria-hidden="true">
      for k, flag in flags(@marks, @days) key k {
        <span style.left="{flag.percent}%" title={flag.acts.map(act => act.in_words()).join(", ")}>
          if flag.acts is [act] { <Icon name={icon_of(act)}/> } else { "×{flag.acts.size}" }
        </span>
      }
    </div>
    <div class="scale" aria-hidden="true">
      for percent in [100, least_order_percent, @floor] {
        <span style.top="{(100 - percent) * 100 / (100 - @floor)}%">"{percent}%"</span>
      }
    </div>
    <svg
      viewBox="0 0 {@width} {100 - @floor}"
      preserveAspectRatio="none"
      role="img"
      aria-label="The order of both nests, over the whole trial"
    >
      <line
        class="limit"
        x1="0"
        x2={@width}
        y1={100 - least_order_percent}
        y2={100 - least_order_percent}
      />
      for k, mark in @marks key k {
        x = mark.day * samples_a_day
        <line class="mark" x1={x} x2={x} y1="0" y2={100 - @floor}/>
      }
      <polyline class="previous" points={curve(@previous)}/>
      <polyline class="twins" points={curve(@twins)}/>
      <polyline class="yours" points={curve(@yours)}/>
    </svg>
    <div class="crosses" aria-hidden="true">
      <Crosses kind="previous" samples={@previous} width={@width} floor={@floor}/>
      <Crosses kind="twins" samples={@twins} width={@width} floor={@floor}/>
      <Crosses kind="yours" samples={@yours} width={@width} floor={@floor}/>
    </div>
    <p class="axis"><span>"start"</span><span>"day {@days}"</span></p>
    <p class="key">
      <Cross/>"Broken: under {least_order_percent}%, or under {least_crew} in a job"
    </p>
  </figure>
}

// They lie over the plot and not in it, since it would stretch them.
view Crosses(kind: Literal, samples: [Sample], width: Int, floor: Int) {
  for k in crosses(samples, width) {
    <Cross
      class={kind}
      style.left="{F64(k) * 100 / F64(width)}%"
      style.top="{(1 - samples[k].rings.order()) * 10_000 / F64(100 - floor)}%"
    />
  }
}

view Cross(...svg) {<svg viewBox="0 0 1 1" ...><path d="M0 0 1 1M0 1 1 0"/></svg>}

// Says what each mark was, since a flag may stand for several.
view Acts() {
  <div class="acts" tabindex="0" role="group" aria-label="What you did" follow={@marks.size}>
    if @marks.is_empty() { <p>"Disturb your nest, and it's marked here."</p> }
    <ol>
      for k, mark in @marks key k {
        <li><Icon name={icon_of(mark.act)}/>"{mark.act.in_words()}, day {mark.day.to_fixed(1)}"</li>
      }
    </ol>
  </div>
}

// The order at the foot of the chart, as a percentage.
fn floor_for(samples: [Sample]) -> Int {
  lowest = samples.map(sample => sample.rings.order()).min() else 1
  if lowest >= 0.5 { 50 } else if lowest >= 0.25 { 25 } else { 0 }
}

// The points of a curve. Each column keeps its highest and its lowest, so no dip is lost.
fn curve(samples: [Sample]) -> Text {
  stride = max(samples.size.ceil_div(most_columns), 1)
  var points = List<Text>()
  for first in 0..samples.size by stride {
    orders = samples[first..min(first + stride, samples.size)].map(sample => sample.rings.order())
    (low, high) = (orders.find(orders.min() else continue), orders.find(orders.max() else continue))
    for k, order in orders {
      if k == low or k == high { points.push("{first + k},{(100 - order * 100).to_fixed(1)}") }
    }
  }

  points.join(" ")
}

data Flag { percent: F64, acts: List<Act> }

fn flags(all: [Mark], span: Int) -> List<Flag> {
  var found = List<Flag>()
  for mark in all {
    percent = mark.day * 100 / F64(span)
    if found.last() is some(flag) and percent < flag.percent + flag_width {
      found[found.size - 1].acts.push(mark.act)
    } else {
      found.push(Flag { percent, acts: [mark.act] })
    }
  }

  found
}
