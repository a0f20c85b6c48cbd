# Growing Young Again

This is an ant nest to watch and to meddle with, which shows how work can get done when nobody assigns it. Each of some 700 ants answers the needs that she meets, gets readier for what she practices, and rests farther out as she ages. That sorts them into rings of pink nurses, green builders, amber millers and blue foragers, with the idle in gray. Take the nurses away, and the idle step in, and then old foragers go back to the nursery. They have *grown young again*.

It's a web page, written in Stet and drawn by WebGPU.

## Running it

You need Stet, and a browser that has WebGPU. Run this in the project's folder, and open http://127.0.0.1:8080.

    stet run

### An example: take away the nurses

A day in the nest lasts six seconds. The figures below vary with your timing and your screen.

1. Reload the page, and do the next two steps within 15 seconds. If your system prefers reduced motion, the page starts paused, so press P after step 3.
2. Press T, or "Start a trial". This makes a *twin* of the nest, which is left alone so that you can compare the two.
3. Press N, or "Scoop every nurse". The pink ants fly to the dish, which then holds from 180 to 220.
4. Watch for 15 seconds. Ants from the outer rings turn pink and walk in to the nursery, and the old foragers among them wear a blue ring. The news, above the legend, then says that from 90 to 170 "old foragers have grown young again".
5. Wait 25 seconds more, and read the result beside the chart. If there's no chart below the nest, press R, or "Results". Your nest's curve has dipped under the dashed line and come back. It has "Healed in" 2 to 3.5 days, and its "Most young again" is from 90 to 170. The twin "Never broke", and had 2 at most.

A minute and a half after the scoop, fewer than 15 of the old foragers are still nursing. If you begin when the page has been open for 40 seconds or more, far fewer go back, usually from 20 to 70, and the rings may never break.

### Other things to try

- **Scoop** ants into the dish, and **pour** them out anywhere, or **put them back** where they were.
- **Spill** seeds, and a wave of work runs from the foragers to the millers.
- **Collapse** a chamber, and builders stream through the other rings to carry it out.
- **Watch** one ant, and her card shows the needs that reach her, her thresholds and the jobs that she has had.

The wheel or a pinch zooms, and `?` lists the keys.

## What's proved and what's only tested

The brief, in SPEC.md, has three rules, and all three are proved.

1. An ant takes a job only when the need where she stands is over her own threshold for that job.
2. She does one job at a time.
3. Each unit of work that she finishes takes exactly one unit from the matching backlog, and none from any other.

It's also proved that practice lowers a threshold and disuse raises it, that moving ants about makes and loses no ant and no work, that only digging goes on under rubble, and that the twin is exactly the nest left alone.

It's only tested that the rings form and heal, that a whole step adds up, and that the page shows and does the right things. What an ant does is proved for one turn at a time, wherever she happens to stand. The proofs take on trust how an average is worked out, which room and ring a place is in, and which job each ring is for, and those are only tested too. The code isn't proved free of panics, so indexes and ranges that aren't proved are checked as it runs.

These commands check it all. The tests need Chromium, and the scripts need Python 3.10 too. The page has only been run on Chromium's software GPU, with touches, fonts and themes emulated.

    stet prove
    stet test --scripts

## The rules, subject by subject

Each subject says what's proved, what's only tested, and what was chosen where the brief is silent.

Each room has a backlog for each job. One unit of a backlog is a *chore*, and it's an ant's *task* once she has taken it. Her *habits* are her four thresholds, and her *occupation* is the job whose color she wears. The world moves in short steps, in which each ant has one *turn*. A nest's *luck* is the random numbers that it will draw. Distance is in whole *paces*, rounded down.

### Taking a job

**Proved**

- When she looks for work, she takes some if any need is over her threshold, apart from the work that's under rubble.
- A need spreads from the average position of the chores that nobody has taken yet, and there's none where no work is waiting. More work, or nearer work, is never felt less.
- A need is weaker from the first pace on, and falls to half at a distance that's set for each job. At 40 paces it's a tenth at most, except for the brood's, which still has half its strength at 60.
- A task records the need that moved her and her threshold at that moment, and a turn doesn't change them. While she has a task, her card's figures for that job have the need over the threshold.

**Only tested**

- Of several strong needs, she answers the one that's farthest over her threshold.
- The longer she has been idle, the less often she looks for work, down to once in about four seconds.
- Her card shows the figures that her task recorded, and the present ones otherwise.

**Where the brief is silent**

- A need spreads through walls, and a room has one for each job. So two heaps in one room make one need between them, and a heap that lies across two rooms makes two.
- Scraps don't rot. The last few clods or seeds in a room may make too small a need to move anyone, and then stay for ever.

### Doing the work

**Proved**

- A task is finished just when she has reached the chore, handled it for over a second and, unless it's a feed, carried its load to where she was heading.
- A seed that's brought home becomes one unit of milling, and one that's milled becomes one loaf.
- Every unfinished unit is either waiting or in the hands of one ant. Taking a task, dropping it or dying changes no backlog's size, and a dropped chore waits again just where and as it was found.
- She's busy just when she has a task, and her occupation is then that task's job. Without a task, in the nest or the dish, she keeps that occupation for just seven seconds. So the ants in the dish soon turn gray.

**Only tested**

- Whole steps add up. In a running nest, each ant has one turn, moves no more than a stride and dies only of old age. Thresholds move by the right amounts, and every finished unit, stored seed and loaf is accounted for.
- Each kind of load is put down where it belongs, and each chore takes about its set time.
- An ant can walk between any two places, and never enters a wall or gets stuck.

### Habits, age and the brood

**Proved**

- Finishing a task lowers her threshold for that job, until it's as low as thresholds go, and moves no other. With a trial's Practice switch off, it moves none. Taking a task or dropping it moves none.
- Apart from practice, her habits change only when she begins a new day. Then they fade, which means that each threshold rises toward the ceiling that she was born with, and never past it.
- She grows older, and the place where she waits moves with her age unless a trial's Drift switch is off.
- The nursing backlogs are exactly what the brood have asked for, cradle by cradle.

Fading and aging hold in the dish too. They're proved for the turns in which she finishes no task, and the fading also for every turn with Practice off.

**Only tested**

- Left alone for generations, the young nurse and the old forage. Without nurses, old foragers go back to the nursery, and later leave it.
- An ant hatches keen on nursing and lives for about six minutes, and the first ants start keen on the job of their ring.
- The brood grow and the queen lays, faster when there's bread, so a nest that loses every worker comes back.

**Where the brief is silent**

- Age picks no job. It only moves where an ant waits.
- An "old forager" may have fetched only seeds that were spilled indoors.
- Neglected brood grow slowly but never die. A feed isn't canceled when its cradle empties, and an egg that's laid there inherits the hunger.

### Scooping and pouring

**Proved**

- A scoop takes every ant within its reach, and no others.
- Scooping, pouring and putting back make and lose no ant and no work, and each ant keeps her own habits.
- An ant in the dish remembers just where the scoop found her and what task she had, and nothing changes that while she's there.

**Only tested**

- Ants in the dish age and forget as the world runs, and none is lost until she dies of old age. The page doesn't announce that, so fewer may come back than were scooped.

**Where the brief is silent**

- The queen can't be scooped.
- A poured ant lands idle, and keeps her old color for what's left of its seven seconds.
- Poured ants and spilled seeds land at most about 100 paces from the queen, even if the pointer is farther out.

### Putting back

The button by the dish, or B, returns the ants one at a time, the last lifted first. It can be pressed when the dish is empty.

**Proved**

- It empties the dish, and each ant lands exactly where she was last lifted from, with the age and habits that she had in the dish. Every ant who was in the nest stays just as she was, with the same task.
- She lands with no task, or else sets out afresh for the very chore that she dropped. She takes it just if it's still waiting, its need where she lands is over the threshold that she has now, and either it's digging or its room isn't buried. That choice is proved for one ant's landing.

**Only tested**

- Every ant is given that choice.
- One who goes back to her chore is drawn in its color at once. Any other is dazed for a moment, and idle as a poured ant is.

**Where the brief is silent**

- It isn't an undo, and even at once, under Pause, some ants may land without their chores. A chore isn't kept for her, and one who had carried a load far from a small heap no longer feels its need. Each ant also meets only the need that those before her have left, so the last few to land in a room may find too little to move them.

### Seeds and rubble

**Proved**

- A room is buried just when more than 60 clods of rubble have yet to be carried out, and then nobody does any of its work but digging.
- A collapse buries any room but the meadow's, adds only rubble, and changes nobody's habits.
- While any granary stands, no seed is stored in a buried room, and those that were stored there stay. A forager who's turned aside from one keeps her seed and her task.

**Only tested**

- A forager whose granary is buried goes to the standing one whose middle is nearest in a straight line, or to her own if none stands, and she gets there.
- A far heap is gathered, while ordinary seeds go on falling in its room and being fetched.

**Where the brief is silent**

- Seeds and clods stop falling in a room that has 25 waiting within 12 paces of its middle. A seed that lies farther out doesn't count, and makes room for one more. So seeds go on falling beside a far heap, and draw its need in toward the foragers. The oldest are fetched first, so the new ones wait for a minute or so until the heap has been taken.
- A room holds at most 500 spilled seeds, and a spill there then adds none.
- Ants clamber over rubble, brood hatch under it, and the viewer may spill there.
- A collapse startles everyone whose task came from that room, so a forager drops a seed that she found there.

### Trials

The twin is an exact copy of the nest, and runs in step with it. All of the rules above hold in both. The legend counts both, and "Show the twin" swaps the picture, dish, census and card. The Practice and Drift switches act on the viewer's nest and its dish, whichever nest is shown, for as long as the trial lasts.

**Proved**

- The twin is always exactly what the nest was at the start, run through the same frames as the viewer's with both switches on and nothing done to it. That covers its dish, its timeline and its luck.
- While the twin is shown, a scoop, pour, put back, spill or collapse changes nothing.
- "Try again" makes both nests exact copies of the one at the start, with the switches on, the viewer's nest shown and no marks on the chart. It keeps the viewer's samples from the try just ended, however short that was.
- Starting, swapping, flipping a switch and "End the trial" leave the viewer's nest as it is.
- While the chart has no marks, the two nests are the same. A switch, or a tap, button or key that changes the nest, makes just one mark. An act that leaves the nest exactly as it was, luck included, makes none.

**Only tested**

- A whole step obeys the switches, and work still moves where an ant waits with Drift off.
- An act with nothing to do, such as a spill in a full room, uses none of the nest's luck, and so makes no mark. A drag makes just one mark, and each act makes its own kind.
- A swap shows the other nest, and each picture has only its own nest's stain. The legend and the card say the right things of the other nest.
- A watched ant who hatched during the trial is let go at a swap or a new try, and the view stays where it is. Ending a trial while the twin is shown counts as a swap.

**Where the brief is silent**

- A small difference from the twin may be chance, since any act changes which ant gets which luck.
- The legend's two columns stay put, and the shown nest's is bold.

### A trial's chart and results

Both nests are sampled four times a day, and the chart shows each one's *order*. That's the share of its ants with an occupation who stand in that job's ring.

**Proved**

- The rings count as *broken* just when the order is under 75%, or any job has fewer than 30 ants. The news of either nest never calls them whole then.
- A result is "Never broke" if no sample is broken. Otherwise it's "Healed in N days" once the latest eight samples are whole, and "Not healed yet" until then. N runs from the first broken sample to the one after the last. "Most young again" is the highest count in any sample.
- A sample's short jobs are just those with fewer than 30 ants, in the legend's order.
- Every cross on a curve is at a broken sample, and every broken sample has a cross or is close to one, however long the trial. So a curve has no crosses just when its result is "Never broke".

**Only tested**

- A sample is taken at the end of the frame in which it falls due, and counts the right ants.
- Results, curves, crosses and marks are written out and drawn correctly. The time to heal is given to the quarter day, and a result names the latest sample's short jobs, as in "Too few millers and foragers".
- Broken samples share a cross if they're within a hundredth of the chart's width, and their orders are within five points.
- Marks that are close together share a flag, and a list names each of them. The first flag is clear of the chart's labels.

**Where the brief is silent**

- The viewer's curve and result are kept from the last try, but its marks aren't.

### The picture and the controls

**Only tested**

- The picture has the walls, plants and queen, the color of each occupation, the stain that ants leave, larvae, hatchings, the dead, seeds, clods, bread, rubble, dust, ripples, rings and the dish. The panels have the right figures, and the legend counts each ant by her color.
- The keys, buttons, switches, pointer and zoom each do their own act, and any meddling is done to the viewer's nest.
- A tap or a drag that begins on the dish or a panel uses no tool.

**Where the brief is silent**

- The keys don't aim. They pour, spill, collapse and watch at random, and only a pointer can pan or pick a place or an ant.
- "Follow one" and the W key pick an old forager who has grown young again, if there is one. The view follows her until it's dragged or pinched, and waits while she's in the dish.
- If a finger drags before a second one makes it a pinch, it uses the tool.

### Windows, fonts and themes

The text and the panels grow with the browser's font size, and these are the least windows for each size.

| Font size | Upright | Wide |
|-|-|-|
| 12 to 16, the usual size | 320 by 550 | 800 by 420 |
| Up to 20 | 390 by 690 | 1000 by 525 |
| Up to 24 | 470 by 825 | 1200 by 630 |

**Only tested**

- In those windows and larger ones, with a mouse or a touch screen, the nest has at least 180 pixels each way, nothing overlaps, and every control can be reached. A trial's chart is on the page, or opens by "Results". The census or the card scrolls if it has to.
- At 1280 by 800, 390 by 800 and 800 by 420, with the usual font and scroll bars that take no room, every control and line of text is in sight without scrolling, and "Put them back" is large enough for a finger.
- In a high-contrast theme, light or dark, the text and the panels take the theme's colors. The legend's dots, the charts and the card's bars keep their own, on a dark ground. This is tried at 1280 by 800.

**Where the brief is silent**

- A trial's panels take room from the nest, which is drawn smaller. A small upright window drops the title and the hint.
- On a phone the card takes the census's place, and in a trial it does so in any short window.
- Below the least sizes, an upright page may scroll as a whole, and a wide one may lose most of its nest. The panels don't fold, so they may scroll on a short phone on its side, and they cover most of the nest in a wide window that's under about 500 pixels across.

## The code

| Where | What it is |
|-|-|
| site/src/rules/ | This is the ledger of backlogs, tasks and thresholds, which no other code can write. |
| site/src/life/ | This is the simulation. Start at world.stet, whose parts in world/ have one subject each, and at routine.stet, which is one ant's turn. Only that file may offer a task or finish one, which package.stet enforces. |
| site/src/trial/ | These are the twin, its record and the chart's arithmetic. Start at lab.stet. |
| site/src/art/ | This draws the nest, with no images or meshes. Start at scene.stet. |
| site/src/*.stet | These are the page's state and views. Start at app.stet. |
| site/style.css | This has the wide and the upright layouts, and begins with a guide to itself. |
| test/ | These scripts drive Chromium themselves, since Stet's tabs can't set a font size, force colors or drag with the right button. layout.js has the layout's rules, and layout.py tries them in the least windows and in others at random. |

Most other tests are beside the code that they test. They share driving.tests to work the page, looking.tests to read the picture, and life/counting.tests to count ants or find one. life/audit.tests checks whole steps from outside. A spec function or a test's model may look like a copy of the code that it checks, and is kept apart on purpose.

The page uses Stet's look, icons, dialog, toasts, tooltips, shortcuts, gestures and zoom buttons. It leaves out extra/zoomable's frame, which enlarges a finished picture where this one is drawn afresh at each zoom. It also leaves out extra/data_table, since the legend and the results are keys to colors, with nothing to sort or select. The news isn't a toast, since it's a state that lasts and not an event.
