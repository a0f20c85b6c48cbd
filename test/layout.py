#!/usr/bin/env python3
"""In every window that README.md allows, the page meets the rules in layout.js."""
import pathlib
import random
import sys

from chromium import open_tab

RULES = pathlib.Path(__file__).with_suffix(".js").read_text()


def upright_windows(rng):
    """The smallest, some phones, a square, and others at random, most of them small."""
    yield from [(320, 550), (320, 568), (360, 560), (375, 553), (390, 800), (550, 550)]
    for _ in range(24):
        width = 320 + int(rng.random() ** 3 * 700)
        yield width, max(width, 550) + int(rng.random() ** 2 * 400)


def windows(rng):
    """Each has a font size, a width and a height."""
    yield from [(24, 1280, 800), (20, 1100, 700), (20, 390, 800)]
    for width, height in upright_windows(rng):
        yield 16, width, height


def scenes(tab):
    """Takes the page through each set of panels that it can show, and names each."""
    yield "a fresh page"
    tab.press("w")
    yield "a card"
    tab.press("tnscd")
    tab.wait(10)
    tab.press("anscd")
    tab.wait(10)
    yield "a card in a trial"
    tab.press("vn")
    yield "the twin's card, and a refusal"
    tab.press("v")
    tab.run("""document.querySelector("[aria-label='Stop watching']").click()""")
    yield "a trial"


def faults(is_touch):
    rng = random.Random(is_touch)
    with open_tab(is_touch=is_touch) as tab:
        tab.run(RULES)
        for scene in scenes(tab):
            for font_size, width, height in windows(rng):
                tab.set_font_size(font_size)
                tab.resize(width, height)
                if found := tab.run("layoutFaults()"):
                    device = "touch" if is_touch else "mouse"
                    yield f"{width} by {height}, font {font_size}, {device}, {scene}: {'; '.join(found)}"

            tab.resize(1280, 800)


sys.exit("\n".join([*faults(is_touch=False), *faults(is_touch=True)]) or 0)
