// The card about the ant who's being watched.
import icons { Icon }
import ./life/ant { Doing, longest_life }
import ./life/portrait { Portrait, Reading }
import ./rules/jobs { Job }
import ./session
import ./trial/lab { Lab }
import ./viewing

table activity(job: Job, doing: Doing) -> Str {
  _         | :idling      => "Between chores"
  :nursing  | :approaching => "Going to a hungry larva"
  :nursing  | _            => "Feeding a larva"
  :building | :approaching => "Going to a fall of earth"
  :building | :handling    => "Digging"
  :building | :carrying    => "Carrying earth"
  :milling  | :approaching => "Going to a stored seed"
  :milling  | :handling    => "Chewing a seed into bread"
  :milling  | :carrying    => "Stacking bread"
  :foraging | :approaching => "Going out for a seed"
  :foraging | :handling    => "Getting a grip on a seed"
  :foraging | :carrying    => "Bringing a seed home"
}

fn caption(portrait: Portrait) -> Str {
  if portrait.is_captive { return "In the dish" }
  job = portrait.ant.occupation else return "Idle"
  activity(job, portrait.ant.doing)
}

// What she's doing in the other nest. It's none outside a trial, or if she died before it.
fn elsewhere(lab: Lab, serial: Int) -> Text? {
  if lab.is_newcomer(serial) {
    return "She hatched during the trial, and has no counterpart."
  }

  if not lab.has_counterpart(serial) { return none }
  other = try lab.hidden()
  state = portrait.of(other.world, serial).map(seen => caption(seen).lower_ascii()) else "dead"
  "In {if lab.shows_twin() { "your nest" } else { "the twin" }}, she's {state}."
}

fn key_to_meters(portrait: Portrait) -> Text {
  taken = portrait.readings.first_where(reading => reading.is_motive)
    else return "She takes a job only if its bar passes her mark."
  "Her {taken.job.name} bar and mark are from when she took the job: {taken.need} over {taken.threshold}."
}

pub view Card(serial: Int) {
  live found = portrait.of(session.lab.shown().world, serial)
  live counterpart = elsewhere(session.lab, serial)

  <section class="portrait" aria-label="The ant you're watching">
    <div class="title">
      <h2>
        "Ant {serial}" if session.shows_twin { <small>" in the twin"</small> }
      </h2>
      <button
        class="ghost icon small"
        aria-label="Stop watching"
        on.click={viewing.stop_watching()}
      >
        <Icon name={icons.x}/>
      </button>
    </div>
    if @found is some(seen) {
      <p class="caption">
        "{seen.ant.age.to_int_clamped().with_noun("day", "days")} old. {caption(seen)}."
      </p>
      if @counterpart is some(words) { <p class="counterpart">{words}</p> }
      for reading in seen.readings { <Meter reading={reading}/> }
      <p class="axis meter-key">{key_to_meters(seen)}</p>
      <Career seen={seen}/>
    } else {
      <p class="caption">"She has died of old age."</p>
      if @counterpart is some(words) { <p class="counterpart">{words}</p> }
    }
  </section>
}

// Needs range widely, so a meter gives the small ones more room.
fn percent(level: Int) -> F32 { min((F32(level) / 400).sqrt(), 1) * 100 }

view Meter(reading: Reading) {
  <div class="meter job-{reading.job.name}">
    <span>{reading.job.name}</span>
    <div role="img" aria-label="A need of {reading.need}, and a threshold of {reading.threshold}">
      <i style.width="{percent(reading.need)}%"></i>
      <b style.left="{percent(reading.threshold)}%"></b>
    </div>
  </div>
}

// Each stint is drawn up to the present, and the next one covers the rest of it.
view Career(seen: Portrait) {
  <div class="career" role="img" aria-label="Her jobs, from hatching until now">
    <i class="job-idle" style.width="{seen.ant.age * 100 / longest_life}%"></i>
    for k, stint in seen.ant.career key k {
      <i
        class={if stint.job is some(job) { "job-{job.name}" } else { "job-idle" }}
        style.left="{stint.day * 100 / longest_life}%"
        style.width="{(seen.ant.age - stint.day) * 100 / longest_life}%"
      ></i>
    }
  </div>
  <p class="axis">"Her life so far"</p>
}
