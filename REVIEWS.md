# Reviews

## 2027-01-09, at 97325ee

I found two bugs, both in the page, and none in the colony's rules, the twin or putting back.

**What I tried.** In Chromium: 26 sizes of window, by mouse and by touch, with and without a card and a trial; keys under dialogs; pressing things twice; and 14 mixed acts in a trial, after which the twin's legend matched an untouched page's, and "Try again" restored the start's. In the simulation: the scoop's and the collapse's trials at 10 to 144 frames a second; 40 minutes left alone; random meddling at up to 240 frames a second, looking for stuck ants; and half an hour after each of collapsing every chamber, filling every room with seeds, scooping everyone, and turning each switch off. I had no real GPU or phone.

### Bugs

**1. On a small upright phone, a trial or a card leaves almost none of the nest to see.**

- Input: open the page with a touch screen at 375 by 553, which is about what a small phone has left under the browser's bars. Tap "Start a trial". Do the same at 320 by 568.
- Right answer: the rings can be seen, a room can be tapped, and every control works. The trials' ticket (7e5bcf7) says "All of this must be readable and usable on a phone, either way up". README.md allows only that the nest is "drawn smaller", and that the card may scroll.
- What it did: at 375 by 553 the whole nest is 38 pixels across, which is smaller than a button. At 360 by 560 it's 44. At 320 by 568 no nest shows, the trial's bar overlaps the news, and the zoom buttons cover the Drift switch, so a tap on that lands on "Zoom out". Outside a trial, watching an ant leaves the nest a strip 53 pixels high at 375 by 553, and none at 320 by 568.

**2. A tap on the dish scoops or collapses the part of the nest that's hidden behind it.**

- Input: on a fresh, paused page at 390 by 800, tap "Zoom in" once, and then the middle of the dish. Or start a trial, zoom in twice, choose Collapse, and tap the dish.
- Right answer: the nest is left alone, as it is by a tap on a panel. The dish is opaque, so the viewer can't see what's hit. It's also just above "Put them back", which is there to undo stray taps.
- What it did: the first went from "The dish is empty" to "13 in the dish". The second buried a chamber, and marked "Collapse, day 0.0".

### For the owner to decide

These follow README.md or the tickets, but could hurt a viewer.

1. **Should a second "Try again" wipe out the last try?** Scoop every nurse in a trial, wait for "Healed in 3 days" with 142 young again, and double-click "Try again". "Last try" then says "Never broke", with 0 young again, and the real curve and result are gone for good. The try that's kept is the empty one between the two clicks.
2. **Should putting back at once undo a stray scoop?** It doesn't, even under Pause, since each ant has to be moved afresh by her chore's need. With the whole fresh nest scooped and put straight back, 38 of 94 busy foragers and 7 of 98 busy millers land without their chores. Nor is a chore kept for her: of 140 busy nurses, 109 go back to theirs after a second in the dish, 54 after four, and 7 after eight.
3. **Should the page say when ants die in the dish?** Scoop at (0, 52) on a fresh page, and wait a minute. "11 in the dish" becomes "7 in the dish", with no word or remains, so putting back seems to lose ants. They die of old age, as they would in the nest.
4. **Should a short phone on its side have to scroll?** With a touch screen at 844 by 340 or 667 by 331, and no card or trial, the legend's Foragers and Idle are out of sight, and Pause, Fast forward and Help are clipped. README.md warns only of a card that scrolls, and of windows under about 500 pixels across.

## 2027-01-09, a second review, at 06a054a

I looked where the first review didn't, and found two more bugs. Both are in the page, and need a browser setting that people with poor sight use. I found none in the colony, the twin or putting back. The code hasn't changed, so the first review's bugs still stand.

**What I tried.** In Chromium: larger fonts, forced colors and a light scheme; windows of 1 by 1 and 3840 by 1080; shaky taps, late pinches, a right click, and drags that end on a panel or under Help; keys with modifiers or Caps Lock; losing the GPU in a trial; and 300 random steps. Memory and the script's time for a frame stayed modest over 100 tries, a trial of 2,400 days, and one with 5,900 seeds and 30 buried chambers. In the simulation: collapsing each of the 37 chambers alone, which all opened within 46 seconds; heaps and a full circle of seeds at 100 paces, after which the nest settled; seeds in the nursery; and, with Drift off, spilling on the queen or burying her daily for 120 days. I had no real GPU, phone or screen reader, and the settings and touches were emulated.

### Bugs

**1. With a larger font set in the browser, a trial loses its chart or its nest.**

- Input: set Chromium's font size to 24, which is "Very large". Open the page at 1280 by 800, and start a trial. Then set it to 20, which is "Large", and do the same at 1100 by 700, and with a touch screen at 390 by 800.
- Right answer: the nest can be seen, and the chart is drawn or is a tap away. The trials' ticket (7e5bcf7) says that at 1280 by 800 and 390 by 800 "every control can be reached and nothing overlaps or is cut off", and README.md gives no limit on fonts.
- What it did: in the first two, the chart's plot is 0 by 0 pixels, and there's no "Results" button, so only the key R is left to show it. At 1280 by 800 the chart's title also runs into the results, and its three percentages lie on top of each other. At 390 by 800 the nest is 11 pixels across, against 288 with the usual font, and the zoom buttons cover the label "Drift".

**2. In a high-contrast theme, the legend has no colors, and the meters and "Jobs by age" are blank.**

- Input: turn on forced colors with a dark scheme, as a Windows contrast theme does. At 1280 by 800, press T and N, wait ten seconds, and press W. Do the same with a light scheme.
- Right answer: the legend says which color is which job, and the charts and the card can be read. SPEC.md has workers "colored by occupation", and the legend is the page's only key to that.
- What it did: the ants keep their colors, but the legend's dots, the bars of "Jobs by age", the card's four meters, "Her life so far" and the key to the chart's curves are all black on black. With the light scheme they're white on nearly white, and so is the curve of "Your nest", which leaves only the twin's to be seen.

### For the owner to decide

These follow README.md or the tickets, but could mislead or hurt a viewer.

1. **Should the chart show rings that are broken by a small crew?** On a fresh page, start a trial, turn Drift off, and wait 50 days. The nest is down to 2 millers and 2 foragers, and is "Not healed yet". But its curve has never been under 87%, and ends at 98%, against the twin's 90%. So the chart suggests that the rings are better without drift, and nothing on it says when or why they broke.
2. **Should Help say that small differences from the twin are chance?** It says that "any difference between the two is your doing". In the simulation, I scooped one idle ant from a fresh nest and put her straight back. Five days later it had 132 foragers, against 153 in an untouched copy, and after ten it had 143 against 124. A viewer could take either for an effect.
3. **Should a pinch that starts unevenly use the tool?** On a fresh, paused page at 390 by 800, start a trial. Put a finger at (155, 347), move it 12 pixels left, and then add a second and spread them. That scoops 35 ants, and marks the chart. A lead of 10 pixels does no harm.
4. **Is a nurse who once carried spilled seeds an "old forager"?** In the simulation, with Drift off, I spilled 480 seeds in the nursery at (-14.2, 0). After 25 days the news had 3 old foragers grown young again, and two of them had never been outside. One who was counted on day 35 was 44 days old, and had done nothing but nurse since she was 13.
