// The page: a canvas that fills the window, and the panels that lie over it.
import browser
import gpu
import graphics
import shading { vec2 }
import widgets/shortcuts
import widgets/tooltips
import ./art/scene { Scene }
import ./commands
import ./controls { Dish, Playback, Toolbox }
import ./help { Help }
import ./panel { Panel }
import ./session

var screen: HTMLCanvasElement? = none
var has_gpu: Bool? = none

// A browser may take its GPU away, as after a long sleep, and then have none for a while.
task find_gpu {
  loop {
    @has_gpu = await gpu.start()
    if @has_gpu == true {
      await gpu.lost()
      @has_gpu = none
    }

    await sleep(2s)
  }
}

task play {
  run while @has_gpu == true and @screen is some(canvas)

  var scene = Scene(), last_frame = await Window.next_frame()
  loop {
    now = await Window.next_frame()

    // A hidden tab gets no frames, so the gap is limited.
    session.advance(F32(min(now - last_frame, 250.0) / 1000.0))
    last_frame = now
    graphics.resize_to_display(canvas)
    session.resize(vec2(F32(canvas.client_width), F32(canvas.client_height)))
    scene.draw(canvas, session.world, session.lens, session.current_overlay())
  }
}

view Page() {
  var keys = shortcuts.Listener()

  <main
    class="dark"
    on.keydown={if @keys.press(event, commands.all) is some(order) { commands.run(order) }}
  >
    <canvas
      role="img"
      aria-label="An ant nest, seen from above. Nurses, builders, millers and foragers form four rings around the queen."
      on.mount={@screen = element}
      on.pointerdown={session.press(event)}
      on.pointermove={session.move(event)}
      on.pointerup={session.lift(event)}
      on.pointercancel={session.cancel(event)}
      on.pointerleave={session.leave()}
    ></canvas>
    <header>
      <h1>"Growing Young Again"</h1>
      <p>
        "Nobody assigns the work here. Each ant answers the needs that she meets, and drifts outward as she ages."
      </p>
      <button class="primary" on.click={commands.run(:scoop_nurses)}>"Scoop every nurse"</button>
    </header>
    <Panel/>
    <div id="stage">
      if @has_gpu == false { <p class="alert">"This page needs WebGPU."</p> }
    </div>
    <aside class="controls">
      <Toolbox/>
      <Playback/>
    </aside>
    <Dish/>
    <tooltips.Tooltips/>
    if commands.shows_help { <Help/> }
  </main>
}
