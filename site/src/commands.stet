// Everything that a key can do. The buttons run the same commands.
import widgets/shortcuts { Command }
import ./rules/switches { Switch }
import ./session
import ./tools { Tool }
import ./viewing

pub type CommandId =
  | choose(Tool)
  | scoop_nurses
  | spill
  | collapse
  | pour_all
  | put_back
  | watch
  | pause
  | hurry
  | start_trial
  | swap
  | flip(Switch)
  | results
  | try_again
  | end_trial
  | help

pub var shows_help = false
pub var shows_results = false

pub live all = Tool.all.map(tool => Command {
  id: CommandId.choose(tool),
  label: tool.label,
  keys: tool.key,
})
  + [
    Command { id: CommandId.scoop_nurses, label: "Scoop every nurse", keys: "n" },
    Command { id: CommandId.put_back, label: "Put them back", keys: "b" },
    Command { id: CommandId.pour_all, label: "Empty the dish outside", keys: "e" },
    Command { id: CommandId.spill, label: "Spill seeds somewhere", keys: "s" },
    Command { id: CommandId.collapse, label: "Collapse some chamber", keys: "c" },
    Command { id: CommandId.watch, label: "Watch some ant", keys: "w" },
    Command { id: CommandId.pause, label: "Pause or play", keys: "p" },
    Command { id: CommandId.hurry, label: "Fast forward", keys: "f" },
    Command { id: CommandId.start_trial, label: "Start a trial", keys: "t" },
    Command { id: CommandId.swap, label: "Show the twin, or your nest", keys: "v" },
    Command { id: CommandId.flip(:practice), label: "Practice off or on", keys: "h" },
    Command { id: CommandId.flip(:drift), label: "Drift off or on", keys: "d" },
    Command { id: CommandId.results, label: "The trial's results", keys: "r" },
    Command { id: CommandId.try_again, label: "Try again", keys: "a" },
    Command { id: CommandId.end_trial, label: "End the trial", keys: "x" },
    Command { id: CommandId.help, label: "Help", keys: "?" },
  ]

pub fn run(command: CommandId) {
  match command {
    :choose(tool) => session.choose(tool)
    :scoop_nurses => session.scoop_nurses()
    :pour_all => session.pour_all()
    :put_back => session.put_back()
    :spill => session.spill_somewhere()
    :collapse => session.collapse_somewhere()
    :watch => viewing.watch_someone()
    :pause => session.toggle_pause()
    :hurry => session.toggle_speed()
    :start_trial => session.start_trial()
    :swap => session.swap_shown()
    :flip(switch) => session.flip(switch)
    :results => {
      session.stop_explaining()
      @shows_results = session.is_in_trial and not @shows_results
    }
    :try_again => session.try_again()
    :end_trial => session.end_trial()
    :help => @shows_help = not @shows_help
  }
}
