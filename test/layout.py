#!/usr/bin/env python3
"""In every window that README.md allows, the page meets the rules in layout.js."""
import pathlib
import random
import sys

from chromium import open_tab

RULES = pathlib.Path(__file__).with_suffix(".js").read_text()


# The least windows that README.md allows, upright and wide, for fonts up to each size.
LEAST = {16: [(320, 550), (800, 420)], 20: [(390, 690), (1000, 525)], 24: [(470, 825), (1200, 630)]}


def windows(rng):
    """Each has a font size, a width and a height."""
    yield from [(16, 320, 568), (16, 360, 560), (16, 375, 553), (16, 390, 800), (16, 550, 550)]
    yield from [(24, 1280, 800), (20, 1100, 700), (20, 390, 800)]
    yield from [(font_size, *size) for font_size, sizes in LEAST.items() for size in sizes]

    # The rest are at random, and mostly small.
    for k in range(48):
        font_size = rng.choice([16, 20, 24, rng.randint(12, 24)])
        upright, wide = next(sizes for most, sizes in LEAST.items() if font_size <= most)
        width, height = upright if k % 3 else wide
        width += int(rng.random() ** 3 * 900)
        if k % 3:
            height = max(height, width)

        yield font_size, width, height + int(rng.random() ** 2 * 500)


def scenes(tab):
    """Takes the page through each set of panels that it can show, and names each."""
    yield "a fresh page"
    tab.press("w")
    yield "a card"
    tab.press("tnscd")
    tab.wait(10)
    tab.press("anscd")
    tab.wait(10)
    yield "a card in a trial"
    tab.press("vn")
    yield "the twin's card, and a refusal"
    tab.press("v")
    tab.run("""document.querySelector("[aria-label='Stop watching']").click()""")
    yield "a trial"


def faults(is_touch):
    rng = random.Random(is_touch)
    with open_tab(is_touch=is_touch) as tab:
        tab.run(RULES)
        for scene in scenes(tab):
            for font_size, width, height in windows(rng):
                tab.set_font_size(font_size)
                tab.resize(width, height)
                if found := tab.run("layoutFaults()"):
                    device = "touch" if is_touch else "mouse"
                    yield f"{width} by {height}, font {font_size}, {device}, {scene}: {'; '.join(found)}"

            tab.resize(1280, 800)


sys.exit("\n".join([*faults(is_touch=False), *faults(is_touch=True)]) or 0)
