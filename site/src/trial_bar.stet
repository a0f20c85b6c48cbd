// The controls of a trial, and the label that says which nest is shown.
import ./commands
import ./rules/switches { Switch, Switches }
import ./session

pub view TrialButton() {
  if session.is_in_trial {
    <button
      data-tip="Keep your nest as it is"
      data-tip-keys="X"
      on.click={commands.run(:end_trial)}
    >
      "End the trial"
    </button>
  } else {
    <button
      data-tip="Compare the nest with a twin"
      data-tip-keys="T"
      on.click={commands.run(:start_trial)}
    >
      "Start a trial"
    </button>
  }
}

pub view TrialBar(switches: Switches) {
  <section class="trial-bar" aria-label="Trial">
    <h2 class="shown" aria-live="polite">
      if session.shows_twin { "The twin" } else { "Your nest" }
    </h2>
    <button class="small swap" on.click={commands.run(:swap)}>
      if session.shows_twin { "Show your nest" } else { "Show the twin" }
    </button>
    <button class="small" on.click={commands.run(:try_again)}>"Try again"</button>
    <button class="small open-results" on.click={commands.run(:results)}>"Results"</button>
    <div class="switches" role="group" aria-label="Switches for your nest">
      <small aria-hidden="true">"Yours:"</small>
      for switch in Switch.all {
        <label>
          <input
            type="checkbox"
            role="switch"
            checked={switches.is_on(switch)}
            on.change={commands.run(:flip(switch))}
          />
          {switch.label}
        </label>
      }
    </div>
  </section>
}
