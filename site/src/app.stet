// The page: a canvas that fills the window, and the panels that lie over it.
import browser
import gpu
import graphics
import shading { vec2 }
import widgets/shortcuts
import widgets/toasts
import widgets/tooltips
import ./art/overlay { Overlay }
import ./art/scene { Scene }
import ./card { Card }
import ./chart { Results, ResultsDialog }
import ./commands
import ./controls { Dish, Playback, Toolbox, Zoom }
import ./help { Help }
import ./panel { Panel }
import ./pointer
import ./session
import ./trial_bar { TrialBar, TrialButton }
import ./viewing

var screen: HTMLCanvasElement? = none
var has_gpu: Bool? = none

// A browser may take its GPU away, as after a long sleep, and then have none for a while.
task find_gpu {
  loop {
    @has_gpu = await gpu.start()
    if @has_gpu == true {
      await gpu.lost()
      @has_gpu = none
    }

    await sleep(2s)
  }
}

task play {
  run while @has_gpu == true and @screen is some(canvas)

  var scene = Scene(), last_frame = await Window.next_frame()
  loop {
    now = await Window.next_frame()

    // A hidden tab gets no frames, so the gap is limited.
    seconds = F32(min(now - last_frame, 250.0) / 1000.0)
    last_frame = now
    session.advance(seconds)
    viewing.glide(seconds)
    graphics.resize_to_display(canvas)
    viewing.resize(vec2(F32(canvas.client_width), F32(canvas.client_height)))
    scene.draw(canvas, session.lab, viewing.lens, current_overlay())
  }
}

fn current_overlay() -> Overlay {
  Overlay {
    dish: viewing.patch_of("#dish"),
    cursor: pointer.cursor(),
    watched: viewing.watched_ant(),
  }
}

view Page() {
  var keys = shortcuts.Listener()

  <main
    class="dark"
    class.in-trial={session.is_in_trial}
    class.shows-twin={session.shows_twin}
    on.keydown={
      if @keys.press(event, commands.all) is some(command) and not event.repeat {
        commands.run(command)
      }
    }
  >
    <canvas
      role="img"
      aria-label="An ant nest, seen from above. Nurses, builders, millers and foragers form four rings around the queen."
      on.mount={@screen = element}
      on.pointerdown={pointer.press(event)}
      on.pointermove={pointer.move(event)}
      on.pointerup={pointer.lift(event)}
      on.pointercancel={pointer.cancel(event)}
      on.pointerleave={pointer.leave()}
      on.wheel.prevent={pointer.turn_wheel(event)}
      on.contextmenu.prevent={}
    ></canvas>
    <header>
      <h1>"Growing Young Again"</h1>
      <p>
        "Nobody assigns the work here. Each ant answers the needs that she meets, and drifts outward as she ages."
      </p>
      <div class="openers">
        <button class="primary" on.click={commands.run(:scoop_nurses)}>"Scoop every nurse"</button>
        <TrialButton/>
      </div>
    </header>
    <Panel/>
    <div class="middle">
      if session.switches is some(switches) { <TrialBar switches={switches}/> }
      <div id="stage">
        <Zoom/>
        if @has_gpu == false { <p class="alert">"This page needs WebGPU."</p> }
      </div>
      if session.is_in_trial { <Results/> }
    </div>
    <aside class="controls">
      <Toolbox/>
      <Playback/>
      if viewing.watched is some(serial) { <Card serial={serial}/> }
    </aside>
    <Dish/>
    <tooltips.Tooltips/>
    <toasts.ToastList/>
    if commands.shows_help { <Help/> }
    if commands.shows_results { <ResultsDialog/> }
  </main>
}
