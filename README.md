# Growing Young Again

An ant nest seen from above, written in Stet and drawn by WebGPU. Nobody assigns the work. Each of some 700 ants answers the needs that she meets, gets readier for what she practices, and rests farther out as she ages. That sorts them into rings: pink nurses, green builders, amber millers and blue foragers, with the idle in gray. An ant lives for about six minutes.

- **Scoop** ants into a dish, and **pour** them back anywhere. Take the nurses, and the reserves step in, and then old foragers, who wear a blue ring while they nurse.
- **Spill** seeds, and a wave of work runs from the foragers to the millers.
- **Collapse** a chamber, and builders stream through the other rings to carry it out.
- **Watch** one ant, to see the needs that reach her, her thresholds and the jobs that she has had.

The wheel or a pinch zooms, and `?` lists the keys. The page starts paused for someone who prefers reduced motion.

    stet run     # serves it at http://127.0.0.1:8080
    stet prove   # proves the rules
    stet test    # runs the tests, some of them in Chromium

## The rules

Each room has a backlog for each job. The backlogs, and every ant's task and thresholds, are in a ledger that only the code in site/src/rules can write.

**Proved,** of that ledger:

- An ant who's offered a job takes it exactly when she has none, and the need is over her own threshold for it. Nothing else gives her a task, and she can hold only one.
- There's no need where no work is waiting. More work, or nearer work, is never felt less.
- Finishing a task takes exactly one unit from its own backlog, and none from any other. Taking a task, dropping it or dying changes no backlog's size.
- Every unfinished unit is either waiting or in the hands of one ant.
- Finishing a task lowers her threshold for that job, until it's as low as thresholds go. Disuse never lowers one, or raises it past the ceiling that she was born with.

**Only tested:**

- That the world uses the ledger rightly. It measures the distance to each need, picks which one to offer her, and says when a task is finished. An ant is busy on screen just when the ledger says so, and the nursing backlog is exactly what the brood have asked for.
- An ant can walk between any two places, and never enters a wall or gets stuck.
- Left alone for generations, the young nurse and the old forage. Without nurses, old foragers go back to the nursery, and later leave it.
- Scooping and pouring neither make nor lose an ant, and a nest that loses every worker comes back.
- The picture. Tests look in it for the walls, plants, queen, each color of ant, the stain that they leave, larvae, seeds, clods, bread, rubble, ripples, rings and the dish, and they read the panels.

Dust, hatching and the dead are drawn but not tested. It has only been run on Chromium's software GPU.

## Where the brief is silent

- A need comes from the work that nobody has taken yet, and weakens with distance from the middle of its room. The brood are felt much farther away than anything else.
- Age picks no job. It only moves where an ant waits. She hatches keen on nursing, and the first ants start keen on the job of their ring.
- An ant keeps a job's color for seven seconds after finishing, and the legend counts her by that color.
- A chore that's dropped goes back to where it was found. A few clods or seeds may lie for ever, if they make too small a need to move anyone.
- Neglected brood grow slowly but never die, and the queen can't be scooped. Bread makes her lay faster.

## The code

It's in site/src. rules/ is the ledger. life/ is the simulation, and starts at world.stet and routine.stet. art/ draws it, starting at scene.stet, with no images or meshes. The files beside them are the page.

The page uses Stet's look, icons, dialog, tooltips, shortcuts, gestures and zoom buttons. It leaves out extra/zoomable's frame, which enlarges a finished picture where this one is drawn afresh at each zoom; extra/data_table, since the legend is a key to five colors with nothing to sort or select; and toasts, since the news is a state that lasts and not an event.
