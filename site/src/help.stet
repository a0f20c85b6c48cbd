// The dialog that explains the nest.
import widgets/dialog
import widgets/shortcuts
import ./commands

pub view Help() {
  <dialog.Dialog class="help" aria-label="How the nest works" on.close={commands.run(:help)}>
    <h2 tabindex="-1" autofocus>"How the nest works"</h2>
    <p>
      "Work piles up by itself. Larvae get hungry, walls crumble, seeds fall, and seeds that are brought in need milling. Each pile makes a need that's felt less from farther away, and a large one sends out ripples."
    </p>
    <p>
      "An ant takes a job only when the need where she stands is over her own threshold for it. Practice lowers that threshold, and disuse lets it rise again."
    </p>
    <p>
      "Age gives her no job. It only moves her resting place outward, to where she meets other needs. Veterans have gray heads, and wear a blue ring when they go back to nursing."
    </p>
    <p>
      "Put them back returns each ant in the dish to the spot that she was lifted from. She goes back to the chore that she had, if it still waits, isn't cut off by rubble, and makes a need that's over her threshold."
    </p>
    <h3>"Trials"</h3>
    <p>
      "A trial makes a twin: an exact copy of the nest, with the same luck, that runs in step and is left alone. So any difference between the two is your doing. You can show the twin and watch its ants, but not disturb it."
    </p>
    <p>
      "Two switches act on your nest alone. With Practice off, finishing a task lowers no threshold. With Drift off, age no longer moves where an ant waits."
    </p>
    <p>
      "The chart shows each nest's order: the share of its working ants who stand in their own job's ring. The rings are broken if that's under 75%, or any job has fewer than 30 ants. They have healed once eight samples in a row, at four a day, are whole."
    </p>
    <p>
      "Crosses on a curve show where the rings were broken, whatever broke them, so even a high curve can have them. A result names any jobs that had too few ants in its latest sample."
    </p>
    <p>
      "Try again puts both nests back as they were at the start, and keeps the last try's curve and result. End the trial drops the twin, and leaves your nest as it is."
    </p>
    <shortcuts.Sheet commands={commands.all}/>
    <footer><button on.click={commands.run(:help)}>"Close"</button></footer>
  </dialog.Dialog>
}
