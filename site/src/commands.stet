// Everything that a key can do. The buttons run the same commands.
import widgets/shortcuts { Command }
import ./rules/switches { Switch }
import ./session
import ./tools { Tool }
import ./viewing

pub type Order =
  | choose(Tool)
  | scoop_nurses
  | spill
  | collapse
  | pour_all
  | put_back
  | watch
  | pause
  | hurry
  | start_trial
  | swap
  | flip(Switch)
  | results
  | try_again
  | end_trial
  | help

pub var shows_help = false
pub var shows_results = false

pub live all = Tool.all.map(tool => Command {
  id: Order.choose(tool),
  label: tool.label,
  keys: tool.key,
})
  + [
    Command { id: Order.scoop_nurses, label: "Scoop every nurse", keys: "n" },
    Command { id: Order.put_back, label: "Put them back", keys: "b" },
    Command { id: Order.pour_all, label: "Empty the dish outside", keys: "e" },
    Command { id: Order.spill, label: "Spill seeds somewhere", keys: "s" },
    Command { id: Order.collapse, label: "Collapse some chamber", keys: "c" },
    Command { id: Order.watch, label: "Watch some ant", keys: "w" },
    Command { id: Order.pause, label: "Pause or play", keys: "p" },
    Command { id: Order.hurry, label: "Fast forward", keys: "f" },
    Command { id: Order.start_trial, label: "Start a trial", keys: "t" },
    Command { id: Order.swap, label: "Show the twin, or your nest", keys: "v" },
    Command { id: Order.flip(:practice), label: "Practice off or on", keys: "h" },
    Command { id: Order.flip(:drift), label: "Drift off or on", keys: "d" },
    Command { id: Order.results, label: "The trial's results", keys: "r" },
    Command { id: Order.try_again, label: "Try again", keys: "a" },
    Command { id: Order.end_trial, label: "End the trial", keys: "x" },
    Command { id: Order.help, label: "Help", keys: "?" },
  ]

pub fn run(order: Order) {
  match order {
    :choose(tool) => session.choose(tool)
    :scoop_nurses => session.scoop_nurses()
    :pour_all => session.pour_all()
    :put_back => session.put_back()
    :spill => session.spill_somewhere()
    :collapse => session.collapse_somewhere()
    :watch => viewing.watch_someone()
    :pause => session.toggle_pause()
    :hurry => session.toggle_speed()
    :start_trial => session.start_trial()
    :swap => session.swap_shown()
    :flip(switch) => session.flip(switch)
    :results => {
      session.stop_explaining()
      @shows_results = session.is_in_trial and not @shows_results
    }
    :try_again => session.try_again()
    :end_trial => session.end_trial()
    :help => @shows_help = not @shows_help
  }
}
