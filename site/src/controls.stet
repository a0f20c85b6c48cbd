// The buttons, and the dish that scooped ants go to.
import icons { Icon }
import ./session
import ./tools { Tool }

table icon_for(tool: Tool) -> icons.Drawing {
  :scoop    => icons.shovel
  :pour     => icons.undo_2
  :spill    => icons.wheat
  :collapse => icons.hammer
}

pub view Toolbox() {
  <div class="toolbox" role="group" aria-label="Tools">
    for tool in Tool.all {
      <button aria-pressed={session.tool == tool} on.click={session.choose(tool)}>
        <Icon name={icon_for(tool)}/>
        {tool.label}
      </button>
    }
  </div>
  <p class="hint">{session.tool.hint}</p>
}

// The GPU draws the ants that are in it.
pub view Dish() {
  live count = session.world.captives.size

  <figure class="dish">
    <div id="dish"></div>
    <figcaption>
      if @count == 0 { "The dish is empty" } else { "{@count} in the dish" }
    </figcaption>
  </figure>
}
