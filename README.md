# Growing Young Again

An ant nest seen from above, written in Stet and drawn by WebGPU. Nobody assigns the work. Each of some 700 ants answers the needs that she meets, gets readier for what she practices, and rests farther out as she ages. That sorts them into rings: pink nurses, green builders, amber millers and blue foragers, with the idle in gray. An ant lives for about six minutes.

- **Scoop** ants into a dish, and **pour** them back anywhere. Take the nurses, and the reserves step in, and then old foragers, who wear a blue ring while they nurse.
- **Put them back,** with the button by the dish or B, and each ant lands on the spot that she was last lifted from. She goes straight back to the chore that she had, if it's still waiting, she can get at it, and the need where she lands is over her threshold. Otherwise she's idle there, as a poured ant is.
- **Spill** seeds, and a wave of work runs from the foragers to the millers.
- **Collapse** a chamber, and builders stream through the other rings to carry it out.
- **Watch** one ant, to see the needs that reach her, her thresholds and the jobs that she has had. While she has a task, that job's meter shows the need and the threshold that she took it at.

A tap or a drag that begins on the dish or a panel uses no tool. The wheel or a pinch zooms, and `?` lists the keys. The page starts paused for someone who prefers reduced motion.

    stet run     # serves it at http://127.0.0.1:8080
    stet prove   # proves the rules
    stet test    # runs the tests, some of them in Chromium. --scripts adds those in test/, which need Python 3.10

## Windows, fonts and themes

The text and the panels grow with the browser's font size. In any window from these sizes up, the nest has at least 180 pixels each way, nothing overlaps, and every control can be reached. A trial's chart is on the page, or opens by "Results".

| Font size | Upright | Wide |
|-|-|-|
| 12 to 16, the usual size | 320 by 550 | 800 by 420 |
| Up to 20 | 390 by 690 | 1000 by 525 |
| Up to 24 | 470 by 825 | 1200 by 630 |

The census or the card scrolls if it has to, and a small upright window drops the title and the hint. Past these limits, an upright page may scroll as a whole, and a wide one may lose most of its nest. Panels may scroll on a short phone on its side.

In a high-contrast theme, light or dark, the text and the panels take the theme's colors. The legend's dots, the charts and the card's bars keep their own, on a dark ground.

## Trials

"Start a trial" makes a twin, an exact copy of the nest that runs in step with it and is left alone. The legend counts both, and "Show the twin" swaps the picture, dish, census and card. Nothing can be scooped, poured, put back, spilled or collapsed while it's shown.

- **Two switches** act on the viewer's nest and its dish, for as long as the trial lasts. With Practice off, finishing a task lowers no threshold. With Drift off, age doesn't move where an ant waits.
- **The record** samples both nests four times a day. A nest's *order* is the share of its ants with an occupation who stand in that job's ring. The rings are *broken* if that's under 75%, or any job has fewer than 30 ants, and then the news never calls them whole. A chart shows the order, crosses each curve where its rings were broken, and marks each act that changed something.
- **A result** is "Never broke", "Healed in N days" once the latest eight samples are whole, or "Not healed yet". N runs from the first broken sample to the one after the last. If the latest sample has jobs with fewer than 30 ants, it names those too, as in "Too few millers and foragers".
- **"Try again"** puts both nests back as they were at the start, and keeps the curve and result of the try just ended, however short. **"End the trial"** leaves the viewer's nest as it is.

## The rules

Each room has a backlog for each job. One unit of a backlog is a *chore*, and it's an ant's *task* once she has taken it. Her *habits* are her four thresholds. The world moves in short steps, in which each ant has one *turn*, and a nest's *luck* is the random numbers that it will draw.

The backlogs, and every ant's task and thresholds, are in a ledger that only the code in site/src/rules can write. Only life/routine.stet may offer a task or finish one, which package.stet enforces.

**Proved,** about taking a job:

- An ant does one job at a time, and takes one only when the need where she stands is over her own threshold for it. A need spreads from the average position of its waiting chores.
- When she looks for work, she takes some if any need is over her threshold, apart from the work that's under rubble.
- A task records the need that moved her and her threshold at that moment, and a turn doesn't change them. While she has a task, her card's figures for that job have the need over the threshold.
- There's no need where no work is waiting. More work, or nearer work, is never felt less.
- A need is local. It's weaker from the first pace on, and falls to half at a distance that's set for each job. At 40 paces it's a tenth at most, except for the brood's, which still has half its strength at 60.

About doing it:

- A task is finished just when she has reached the chore, handled it for over a second and, unless it's a feed, carried its load to where she was heading.
- She's busy just when she has a task, and her occupation is then that task's job. Without a task, in the nest or the dish, she keeps that occupation for just seven seconds.
- Finishing takes exactly one unit from the task's own backlog, and none from any other. A seed that's brought home becomes one unit of milling, and one that's milled becomes one loaf.
- Every unfinished unit is either waiting or in the hands of one ant. Taking a task, dropping it or dying changes no backlog's size, and a dropped chore waits again just as it was found.
- The nursing backlogs are exactly what the brood have asked for, cradle by cradle.

About habits:

- Finishing a task lowers her threshold for that job, until it's as low as thresholds go, and moves no other. With Practice off it moves none. Taking a task or dropping it moves none.
- Apart from practice, her habits change only when she begins a new day. Then they fade: each threshold rises toward the ceiling that she was born with, and never past it.
- She grows older, and the place where she waits moves with her age just if Drift is on.

The last two hold in the dish too. They're proved for the turns in which she finishes no task, and the fading also for every turn with Practice off.

About meddling:

- A room is buried just when more than 60 clods of rubble have yet to be carried out, and then nobody does any of its work but digging. A collapse buries any room but the meadow's, adds only rubble, and changes nobody's habits.
- While any granary stands, no seed is stored in a buried room, and those that were stored there stay. A forager who's turned aside from one keeps her seed and her task.
- Scooping, pouring and putting back make and lose no ant and no work, and each ant keeps her own habits. A scoop takes every ant within its reach, and no others.
- An ant in the dish remembers just where the scoop found her and what task she had, and nothing changes that while she's there. She can die there of old age, and it's only tested that none is lost sooner.
- Putting back empties the dish, and each ant lands exactly on that spot, with the age and habits that she had in the dish. Every ant who was in the nest stays just as she was, with the same task.
- She lands with no task, or else sets out afresh for the very chore that she dropped. She takes it just if it's still waiting, its need is over her threshold, and either it's digging or its room isn't buried. That choice is proved for one ant's landing, and it's only tested that putting back gives it to every ant.

About trials, where all of the above holds in both nests:

- The twin is always exactly what the nest was at the start, run through the same frames as the viewer's with both switches on and nothing done to it. That covers its dish, its timeline and its luck.
- "Try again" makes both nests exact copies of the one at the start, with the switches on, the viewer's nest shown and no marks, and keeps the last try's samples of the viewer's nest. Starting, swapping, flipping a switch and ending leave the viewer's nest as it is.
- While the chart has no marks, the two nests are the same. A switch, or a tap, button or key that changes the nest, makes just one mark. An act that leaves the nest exactly as it was, luck included, makes none.
- While the twin is shown, a scoop, pour, put back, spill or collapse changes nothing.
- The rings count as broken just when "Trials" says, and the news of either nest never calls them whole then.
- Every cross is at a broken sample, and every broken sample has a cross or is close to one, however long the trial. So a curve has no crosses just when its result is "Never broke". How close that is, and the drawing, are only tested.
- A sample's short jobs are just those with fewer than 30 ants, in the legend's order. Putting them into words is only tested.
- A result follows from its samples as "Trials" says, and "Most young again" is the highest count in any of them. Taking the samples is only tested.

What an ant does is proved for one turn at a time, wherever she happens to stand. The proofs take three things on trust, which are only tested: how an average is worked out, which room and ring a place is in, and which job each ring is for. The code isn't proved free of panics, and indexes and ranges that aren't proved are checked at run time.

**Only tested:**

- That whole steps add up. life/audit.tests watches a running nest, and checks that each ant has one turn, moves no more than a stride and dies only of old age, that thresholds move by the right amounts, and that every finished unit, stored seed and loaf is accounted for. Other tests check that captives age and forget as the world runs.
- How often she looks for work, and which of several strong needs she answers.
- Where each kind of load is put down, and about how long each chore takes.
- A forager whose granary is buried goes to the nearest that stands, or to her own if none does, and gets there.
- A far heap is gathered, while ordinary seeds go on falling in its room and being fetched.
- An ant can walk between any two places, and never enters a wall or gets stuck.
- Left alone for generations, the young nurse and the old forage. Without nurses, old foragers go back to the nursery, and later leave it.
- A nest that loses every worker comes back. How long an ant lives, what she starts keen on, and how the brood grow and the queen lays.
- That an ant who's put back to her chore is drawn in its color at once, and that any other is dazed for a moment.
- That the card shows the figures which her task recorded, and the present ones otherwise.
- That a whole step obeys the switches, and that work still moves where an ant waits with Drift off.
- That each button, key and switch does its own act, to the viewer's nest, and that a swap shows the other one.
- That an act with nothing to do, such as a spill in a full room, uses none of the nest's luck, and so makes no mark.
- When the samples are taken and what's counted in them, that a drag makes just one mark, which kind of mark each act makes, and how results, curves, crosses and marks are written out and drawn.
- What the legend and the card say of the other nest, who's let go at a swap, and that each picture has only its own nest's stain.
- That nothing overlaps or is cut off in a trial, at five sizes of window, with a mouse or a touch screen. At three of them, that the same holds with a card open outside a trial, that "Put them back" can be pressed, and that the chart's first flag is clear of its labels.
- What "Windows, fonts and themes" says. test/layout.py tries each set of panels in the least windows, and in others at random. test/contrast.py reads screenshots at 1280 by 800. Both drive Chromium themselves, since Stet's tabs can't set a font size or force colors.
- The keys, the pointer and the zoom, and that a tap on the dish changes nothing.
- The picture. Tests look in it for the walls, plants, queen, the color of each occupation, the stain that ants leave, larvae, hatchings, the dead, seeds, clods, bread, rubble, dust, ripples, rings and the dish, and they read the panels.

It has only been run on Chromium's software GPU, with touches, fonts and themes emulated.

## Where the brief is silent

- A need comes from the work that nobody has taken yet, and spreads through walls from the average position of that work. The brood are felt much farther away than anything else.
- Distance is in whole paces, rounded down.
- A room has one need for each job. So two heaps in one room make one need between them, and a heap that lies across two rooms makes two.
- Seeds and clods stop falling in a room that has 25 waiting within 12 paces of its middle. A seed that lies farther out doesn't count, and makes room for one more. So seeds go on falling beside a far heap, and draw its need in toward the foragers. The oldest are fetched first, so they wait for a minute or so until the heap has been taken.
- Ants clamber over rubble, brood hatch under it, and the viewer may spill there. A forager whose granary is buried goes to the standing one whose middle is nearest to her, in a straight line. But a collapse startles everyone whose task came from that room, so she drops a seed that she found there.
- Age picks no job. It only moves where an ant waits. She hatches keen on nursing, and the first ants start keen on the job of their ring.
- An ant keeps a job's color for seven seconds after her last task, and the legend counts her by that color. So the ants in the dish soon turn gray. The longer an ant has been idle, the less often she looks for work, down to once in about four seconds.
- A room holds at most 500 spilled seeds, and a spill there then adds none. Seeds and poured ants land at most about 100 paces from the queen, even if the pointer is farther out.
- "Follow one" and the W key pick a veteran who has grown young again, if there is one. The view follows her until it's dragged or pinched, and waits while she's in the dish.
- A feed isn't canceled when its cradle empties, and an egg that's laid there inherits the hunger.
- Scraps don't rot. The last few clods or seeds in a room may make too small a need to move anyone, and then stay for ever.
- A dropped load returns to where it was found.
- An ant who's put back takes her old chore by the same rule as any job, with the thresholds that she has now. So one who had carried a load far from a small heap is left idle. Her chore isn't kept for her, and in a buried room she only goes back to digging.
- The ants are put back one at a time, the last lifted first, and each meets the need that those before her have left. So the last few to land in a room may find too little to move them.
- Putting back isn't an undo. Even at once, under Pause, some ants may land without their chores.
- Ants die of old age in the dish unannounced, so fewer may come back than were scooped.
- "Put them back" can be pressed with an empty dish. An ant who's put back idle keeps her old color for what's left of its seven seconds, as a poured one does.
- An "old forager" may have fetched only seeds that were spilled indoors.
- A finger that drags before a second one makes it a pinch uses the tool.
- The keys don't aim. They pour, spill, collapse and watch at random, and only a pointer can pan or pick a place or an ant.
- The panels don't fold, so they cover most of the nest in a window that's wider than it's tall and under about 500 pixels across.
- A small difference from the twin may be chance, since any act changes which ant gets which luck.
- A sample is taken at the end of the frame in which it falls due, and the time to heal is given to the quarter day.
- The switches work while the twin is shown, and still act on the viewer's nest. The legend's two columns stay put, and the shown nest's is bold.
- Only the viewer's curve and result are kept from the last try, and not its marks. Marks that are close together share a flag, and a list names each of them.
- Broken samples share a cross if they're within a hundredth of the chart's width, and their orders are within five points.
- A trial's panels take room from the nest, which is drawn smaller. In a short window a trial's card takes the census's place, as any card does on a phone. On one that's smaller than 390 by 800 or 800 by 420, it may scroll.
- Ending a trial while the twin is shown counts as a swap. When a swap or a new try lets an ant go, the view stays where it is.
- Neglected brood grow slowly but never die. The queen can't be scooped. Bread makes her lay faster.

## The code

It's in site/src. rules/ is the ledger. life/ is the simulation, and starts at world.stet and routine.stet. trial/ has the twin and its record, and starts at lab.stet. art/ draws it, starting at scene.stet, with no images or meshes. The files beside them are the page. test/, at the top, has the scripts that check it under a browser's settings.

The page uses Stet's look, icons, dialog, toasts, tooltips, shortcuts, gestures and zoom buttons. It leaves out extra/zoomable's frame, which enlarges a finished picture where this one is drawn afresh at each zoom, and extra/data_table, since the legend and the results are keys to colors, with nothing to sort or select. The news isn't a toast, since it's a state that lasts and not an event.
