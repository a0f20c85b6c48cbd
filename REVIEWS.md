# Reviews

## 2027-01-09, at 97325ee

I found two bugs, both in the page, and none in the colony's rules, the twin or putting back.

**What I tried.** In Chromium: 26 sizes of window, by mouse and by touch, with and without a card and a trial; keys under dialogs; pressing things twice; and 14 mixed acts in a trial, after which the twin's legend matched an untouched page's, and "Try again" restored the start's. In the simulation: the scoop's and the collapse's trials at 10 to 144 frames a second; 40 minutes left alone; random meddling at up to 240 frames a second, looking for stuck ants; and half an hour after each of collapsing every chamber, filling every room with seeds, scooping everyone, and turning each switch off. I had no real GPU or phone.

### Bugs

**1. On a small upright phone, a trial or a card leaves almost none of the nest to see.**

- Input: open the page with a touch screen at 375 by 553, which is about what a small phone has left under the browser's bars. Tap "Start a trial". Do the same at 320 by 568.
- Right answer: the rings can be seen, a room can be tapped, and every control works. The trials' ticket (7e5bcf7) says "All of this must be readable and usable on a phone, either way up". README.md allows only that the nest is "drawn smaller", and that the card may scroll.
- What it did: at 375 by 553 the whole nest is 38 pixels across, which is smaller than a button. At 360 by 560 it's 44. At 320 by 568 no nest shows, the trial's bar overlaps the news, and the zoom buttons cover the Drift switch, so a tap on that lands on "Zoom out". Outside a trial, watching an ant leaves the nest a strip 53 pixels high at 375 by 553, and none at 320 by 568.

**2. A tap on the dish scoops or collapses the part of the nest that's hidden behind it.**

- Input: on a fresh, paused page at 390 by 800, tap "Zoom in" once, and then the middle of the dish. Or start a trial, zoom in twice, choose Collapse, and tap the dish.
- Right answer: the nest is left alone, as it is by a tap on a panel. The dish is opaque, so the viewer can't see what's hit. It's also just above "Put them back", which is there to undo stray taps.
- What it did: the first went from "The dish is empty" to "13 in the dish". The second buried a chamber, and marked "Collapse, day 0.0".

### For the owner to decide

These follow README.md or the tickets, but could hurt a viewer.

1. **Should a second "Try again" wipe out the last try?** Scoop every nurse in a trial, wait for "Healed in 3 days" with 142 young again, and double-click "Try again". "Last try" then says "Never broke", with 0 young again, and the real curve and result are gone for good. The try that's kept is the empty one between the two clicks.
2. **Should putting back at once undo a stray scoop?** It doesn't, even under Pause, since each ant has to be moved afresh by her chore's need. With the whole fresh nest scooped and put straight back, 38 of 94 busy foragers and 7 of 98 busy millers land without their chores. Nor is a chore kept for her: of 140 busy nurses, 109 go back to theirs after a second in the dish, 54 after four, and 7 after eight.
3. **Should the page say when ants die in the dish?** Scoop at (0, 52) on a fresh page, and wait a minute. "11 in the dish" becomes "7 in the dish", with no word or remains, so putting back seems to lose ants. They die of old age, as they would in the nest.
4. **Should a short phone on its side have to scroll?** With a touch screen at 844 by 340 or 667 by 331, and no card or trial, the legend's Foragers and Idle are out of sight, and Pause, Fast forward and Help are clipped. README.md warns only of a card that scrolls, and of windows under about 500 pixels across.
