// A trial's record: a chart of both nests' order, the viewer's marks on it, and the results.
// trial/plot.stet works out where things go.
import icons { Icon }
import widgets/dialog
import ./act_icons { icon_of }
import ./commands
import ./life/rings { least_crew, least_order_percent }
import ./session
import ./trial/crosses { crosses }
import ./trial/plot { Plot, days_for, depth_of, floor_for, points }
import ./trial/record { Sample, most_young_again, outcome, samples_a_day, shortage }

const least_order = F64(least_order_percent) / 100

// `kind` is its class in the style sheet.
data Curve { key kind: Literal, label: Str, samples: List<Sample> }

live yours = session.lab.trial?.record.nest else []
live twins = session.lab.trial?.record.twin else []
live previous = session.lab.trial?.previous else []
live marks = session.lab.trial?.record.marks else []

// The results are listed in this order, and the first is drawn on top.
live curves = [
  Curve { kind: "yours", label: "Your nest", samples: @yours },
  Curve { kind: "twins", label: "The twin", samples: @twins },
  Curve { kind: "previous", label: "Last try", samples: @previous },
]

pub view Results() {
  <section class="record" aria-label="Results">
    <Chart/>
    <ul class="results">
      for curve in @curves if not curve.samples.is_empty() {
        <Result curve={curve}/>
      }
    </ul>
    <Acts/>
  </section>
}

// A small window has no room for the results beside the nest.
pub view ResultsDialog() {
  <dialog.Dialog class="results-dialog" aria-label="The trial" on.close={commands.run(:results)}>
    <Results/>
    <footer><button autofocus on.click={commands.run(:results)}>"Close"</button></footer>
  </dialog.Dialog>
}

view Result(curve: Curve) {
  <li class={curve.kind}>
    <span>{curve.label}</span>
    <b>{outcome(curve.samples).in_words()}</b>
    if shortage(curve.samples) is some(words) { <em>{words}</em> }
    <small>"Most young again: {most_young_again(curve.samples)}"</small>
  </li>
}

view Chart() {
  live plot = Plot {
    days: days_for(@yours.size, @previous.size),
    floor: @curves.map(curve => floor_for(curve.samples)).min() else panic("there are no curves"),
  }

  <figure class="order">
    <h2>"Order: workers in their own ring"</h2>
    <div class="flags" aria-hidden="true">
      for k, flag in @plot.flags(@marks) key k {
        <span style.left="{flag.percent}%" title={flag.acts.map(act => act.in_words()).join(", ")}>
          if flag.acts is [act] { <Icon name={icon_of(act)}/> } else { "×{flag.acts.size}" }
        </span>
      }
    </div>
    // The labels stand at whole percentages of the plot's height.
    <div class="scale" aria-hidden="true">
      for percent in [100, least_order_percent, @plot.floor] {
        <span style.top="{@plot.percent_down(F64(percent) / 100).floor()}%">"{percent}%"</span>
      }
    </div>
    <svg
      viewBox="0 0 {@plot.width()} {@plot.height()}"
      preserveAspectRatio="none"
      role="img"
      aria-label="The order of both nests, over the whole trial"
    >
      <line
        class="limit"
        x1="0"
        x2={@plot.width()}
        y1={depth_of(least_order)}
        y2={depth_of(least_order)}
      />
      for k, mark in @marks key k {
        x = mark.day * samples_a_day
        <line class="mark" x1={x} x2={x} y1="0" y2={@plot.height()}/>
      }
      for curve in @curves.reversed() {
        <polyline class={curve.kind} points={points(curve.samples)}/>
      }
    </svg>
    <div class="crosses" aria-hidden="true">
      for curve in @curves.reversed() {
        <Crosses curve={curve} plot={@plot}/>
      }
    </div>
    <p class="axis"><span>"start"</span><span>"day {@plot.days}"</span></p>
    <p class="key">
      <Cross/>"Broken: under {least_order_percent}%, or under {least_crew} in a job"
    </p>
  </figure>
}

// They lie over the plot and not in it, since it would stretch them.
view Crosses(curve: Curve, plot: Plot) {
  for k in crosses(curve.samples, plot.width()) {
    <Cross
      class={curve.kind}
      style.left="{plot.percent_across(k)}%"
      style.top="{plot.percent_down(curve.samples[k].rings.order())}%"
    />
  }
}

view Cross(...svg) {<svg viewBox="0 0 1 1" ...><path d="M0 0 1 1M0 1 1 0"/></svg>}

// Says what each mark was, since a flag may stand for several.
view Acts() {
  <div class="acts" tabindex="0" role="group" aria-label="What you did" follow={@marks.size}>
    if @marks.is_empty() { <p>"Disturb your nest, and it's marked here."</p> }
    <ol>
      for k, mark in @marks key k {
        <li><Icon name={icon_of(mark.act)}/>"{mark.act.in_words()}, day {mark.day.to_fixed(1)}"</li>
      }
    </ol>
  </div>
}
