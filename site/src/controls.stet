// The buttons, and the dish that scooped ants go to.
import icons { Icon }
import extra/zoomable/buttons
import ./act_icons { icon_of }
import ./art/lens { most_zoom }
import ./commands
import ./session
import ./tools { Tool }
import ./viewing

pub view Toolbox() {
  <div class="toolbox" role="group" aria-label="Tools">
    for tool in Tool.all {
      <button aria-pressed={session.tool == tool} on.click={session.choose(tool)}>
        <Icon name={icon_of(:used(tool))}/>
        {tool.label}
      </button>
    }
  </div>
  <p class="hint">{session.tool.hint}</p>
}

pub view Playback() {
  live verb = if session.is_paused { "Play" } else { "Pause" }

  <div class="playback">
    <button
      class="ghost icon"
      aria-label={@verb}
      data-tip={@verb}
      data-tip-keys="P"
      on.click={commands.run(:pause)}
    >
      <Icon name={if session.is_paused { icons.play } else { icons.pause }}/>
    </button>
    <button
      class="ghost icon"
      aria-label="Fast forward"
      data-tip="Fast forward"
      data-tip-keys="F"
      aria-pressed={session.is_fast}
      on.click={commands.run(:hurry)}
    >
      <Icon name={icons.fast_forward}/>
    </button>
    <button
      class="ghost icon"
      aria-label="Help"
      data-tip="How the nest works"
      data-tip-keys="?"
      on.click={commands.run(:help)}
    >
      <Icon name={icons.circle_question_mark}/>
    </button>
  </div>
}

pub view Zoom() {
  <buttons.Buttons
    can_zoom_in={viewing.lens.zoom < most_zoom}
    can_zoom_out={viewing.lens.zoom > 1 or viewing.lens.center.length() > 0}
    on.zoom={
      if value == 0.0 {
        viewing.show_whole()
      } else {
        viewing.zoom(viewing.lens.stage.center, F32(value))
      }
    }
  />
}

// The GPU draws the ants that are in it.
pub view Dish() {
  live count = session.captive_count

  <figure class="dish">
    // Without a handler, the browser would give a tap near its edge to the nearest button.
    <div id="dish" role="presentation" on.click={}></div>
    <button on.click={commands.run(:put_back)}>
      <Icon name={icon_of(:put_back)}/>
      "Put them back"
    </button>
    <figcaption>
      if session.shows_twin {
        "Twin's dish: {@count}"
      } else if @count == 0 {
        "The dish is empty"
      } else {
        "{@count} in the dish"
      }
    </figcaption>
  </figure>
}
