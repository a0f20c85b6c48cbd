// The panel that says who is doing what.
import ./commands
import ./life/tally { Tally }
import ./rules/jobs { Job }
import ./session
import ./trial/subject { tallies_a_day }

pub view Panel() {
  <aside class="census" aria-label="Census">
    <Bulletin/>
    <Legend/>
    <AgeChart/>
    <Timeline/>
  </aside>
}

view Bulletin() {
  live news = session.census.news()

  <p class="news" class.headline={@news == :young_again}>
    match @news {
      :deserted => "The nest is deserted, but its brood will still hatch."
      :young_again => {
        "{session.census.young_again} old foragers have grown young again. "
        <button class="link" on.click={commands.run(:watch)}>"Follow one"</button>
      }
      :hungry => "The brood are crying, and it carries a long way."
      :buried => "Whoever is near drops in to dig out the rubble."
      :harvest => "Seeds lie thick, and draw ants out of the nest."
      :glut => "The granary is heaped, and needs more millers."
      :stretched => "The reserves are spent. Nearly everyone is at work."
      :broken => "The rings are broken. Too few ants are at work in their own."
      :settled => "The rings are whole. See what happens when they aren't."
    }
  </p>
}

view Legend() {
  if session.is_in_trial {
    <p class="legend-key"><span class="yours">"Yours"</span><span class="twins">"Twin"</span></p>
  }
  <ul class="legend">
    for job in Job.all {
      <li class="job-{job.name}">
        <span>{job.workers}</span>
        <small>"{session.census.backlog(job)} to do"</small>
        <Counts job={job}/>
      </li>
    }
    <li class="job-idle">
      <span>"Idle"</span>
      <Counts job={none}/>
    </li>
  </ul>
}

// The two nests keep their columns, whichever is shown.
view Counts(job: Job?) {
  <b class="yours">{session.your_tally.occupied_as(job)}</b>
  if session.twin_tally is some(tally) { <b class="twins">{tally.occupied_as(job)}</b> }
}

// A column for each few days of age. Pink at the right-hand end is the old, nursing again.
view AgeChart() {
  live tallest = max(session.census.by_age.map(band => band.total()).max() else 0, 60)

  <figure class="ages">
    <h2>"Jobs by age"</h2>
    <div
      class="bars"
      role="img"
      aria-label="The share of each job, from the youngest ants to the oldest"
    >
      for k, band in session.census.by_age key k {
        <div>
          for job in Job.all {
            <i class="job-{job.name}" style.height="{band.at(job) * 100 / @tallest}%"></i>
          }
          <i class="job-idle" style.height="{band.idle * 100 / @tallest}%"></i>
        </div>
      }
    </div>
    <p class="axis"><span>"newly hatched"</span><span>"60 days old"</span></p>
  </figure>
}

// Each layer is drawn from the floor up to the sum of the jobs so far, and the next covers its
// foot.
view Timeline() {
  live tallest = max(session.history.map(tally => tally.total()).max() else 0, 800)
  live days = session.history.size / tallies_a_day

  <figure class="timeline">
    <h2>"Jobs over time"</h2>
    <svg
      viewBox="0 0 {max(session.history.size - 1, 1)} {@tallest}"
      preserveAspectRatio="none"
      role="img"
      aria-label="The number of ants in each job, over time"
    >
      <polygon
        class="job-idle"
        points={outline(session.history, @tallest, tally => tally.total())}
      />
      for job in Job.all.reversed() {
        <polygon
          class="job-{job.name}"
          points={outline(session.history, @tallest, tally => up_to(tally, job))}
        />
      }
    </svg>
    <p class="axis"><span>"{@days.with_noun("day", "days")} ago"</span><span>"now"</span></p>
  </figure>
}

fn up_to(tally: Tally, last: Job) -> Int { Job.all[..Int(last) + 1].sum(job => tally.at(job)) }

// The points of a layer.
fn outline(history: [Tally], floor: Int, height_of: fn(Tally) -> Int) -> Text {
  var points = "0,{floor}"
  for k, tally in history { points.add(" {k},{floor - height_of(tally)}") }
  points + " {history.size - 1},{floor}"
}
