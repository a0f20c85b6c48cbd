#!/usr/bin/env python3
"""A drag with the right button moves the view, and leaves the nest alone."""
from chromium import open_tab

STATE = """({
  moved: !document.querySelector("[aria-label='Show all']").matches(":disabled, [aria-disabled=true]"),
  dish: document.querySelector(".dish figcaption").textContent,
  marks: document.querySelectorAll(".acts li").length,
})"""

with open_tab(is_paused=True) as tab:
    tab.press("t")
    tab.wait(1)
    assert tab.run(STATE) == {"moved": False, "dish": "The dish is empty", "marks": 0}

    # The nursery reaches some 90 pixels from the middle of the stage.
    x, y = tab.middle_of("#stage")
    across_nursery = [(x - 60, y), (x, y + 60), (x + 60, y)]
    tab.drag("right", across_nursery)
    assert tab.run(STATE) == {"moved": True, "dish": "The dish is empty", "marks": 0}

    # The main button does scoop there.
    tab.drag("left", across_nursery)
    state = tab.run(STATE)
    assert state["dish"].endswith(" in the dish") and state["marks"] == 1, state
