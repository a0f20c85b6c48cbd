#!/usr/bin/env python3
"""Takes the page through its scenes and windows, and holds it to the rules in layout.js."""
import concurrent.futures
import itertools
import pathlib
import random
import sys

from chromium import open_tab

RULES = pathlib.Path(__file__).with_suffix(".js").read_text()

# The least windows that README.md allows, upright and wide, for fonts up to each size.
LEAST = {16: [(320, 550), (800, 420)], 20: [(390, 690), (1000, 525)], 24: [(470, 825), (1200, 630)]}

# From here on, a window is a font size, a width and a height.
PHONE = (16, 390, 800)
ROOMY = [(16, 1280, 800), PHONE, (16, 800, 420)]
SHORT = [(16, 1200, 700), (16, 1366, 650)]
SMALL = [(16, 320, 568), (16, 360, 560), (16, 375, 553), (16, 360, 660), (16, 550, 550)]
LARGE_FONTS = [(24, 1280, 800), (20, 1100, 700), (20, 390, 800)]

# It's under README.md's limits, so its panels may be cut off, but it still has room for the nest.
PHONE_ON_ITS_SIDE = (16, 667, 375)

FRESH, CARD = "a fresh page", "a card"


def random_window(rng, is_upright):
    """It's within README.md's limits, and most likely small."""
    font_size = rng.choice([16, 20, 24, rng.randint(12, 24)])
    upright, wide = next(sizes for most, sizes in LEAST.items() if font_size <= most)
    width, height = upright if is_upright else wide
    width += int(rng.random() ** 3 * 900)
    if is_upright:
        height = max(height, width)

    return font_size, width, height + int(rng.random() ** 2 * 500)


def checks(scene, rng, random_count):
    """Pairs each window with the function of layout.js that has its rules."""
    least = [(font_size, *size) for font_size, sizes in LEAST.items() for size in sizes]
    at_random = [random_window(rng, is_upright=k % 3 != 0) for k in range(random_count)]
    for window in [*ROOMY, *SHORT, *SMALL, *LARGE_FONTS, *least, *at_random]:
        yield window, "layoutFaults"

    # Outside a trial, a short window keeps the card below the tools, where it may have to scroll.
    for window in ROOMY if scene == CARD else ROOMY + SHORT:
        yield window, "roomyFaults"

    yield PHONE_ON_ITS_SIDE, "stageFaults"
    if scene == FRESH:
        yield PHONE, "phoneFaults"


def stop_watching(tab):
    tab.run("""document.querySelector("[aria-label='Stop watching']").click()""")


def scenes_with_gpu(tab):
    """Takes the page through each set of panels that it can show, and names each."""
    yield FRESH
    tab.press("w")
    yield CARD
    tab.press("t")
    yield "a card in a new trial"
    stop_watching(tab)
    yield "a new trial"
    tab.press("wnscd")
    tab.wait(10)
    tab.press("anscd")
    tab.wait(10)
    yield "a card in a busy trial"
    tab.press("vn")
    yield "the twin's card, and a refusal"
    tab.press("v")
    stop_watching(tab)
    yield "a busy trial"


def scenes_without_gpu(tab):
    """No time passes in these, and the stage has a notice in place of the nest."""
    yield FRESH
    tab.press("wn")
    yield CARD
    tab.press("btn")
    yield "a card in a trial"
    stop_watching(tab)
    tab.press("bxtnan")
    yield "a second try"
    tab.press("schw")
    yield "a card on a second try"
    tab.press("vnsc")
    yield "the twin's card, and a refusal"


def faults(is_touch, has_gpu):
    rng = random.Random(is_touch)
    device = f"{'touch' if is_touch else 'mouse'}{'' if has_gpu else ', no GPU'}"
    with open_tab(is_touch=is_touch, has_gpu=has_gpu) as tab:
        tab.run(RULES)
        for scene in scenes_with_gpu(tab) if has_gpu else scenes_without_gpu(tab):
            for (font_size, width, height), rules in checks(scene, rng, random_count=48 if has_gpu else 0):
                # A roomy window is measured with scroll bars that take no room, as on a phone.
                tab.hide_scrollbars(rules == "roomyFaults")
                tab.set_font_size(font_size)
                tab.resize(width, height)
                if found := tab.run(f"(async () => [...await {rules}()])()"):
                    yield f"{width} by {height}, font {font_size}, {device}, {scene}: {'; '.join(found)}"

            tab.resize(1280, 800)


with concurrent.futures.ThreadPoolExecutor() as pool:
    found = pool.map(lambda device: [*faults(*device)], itertools.product([False, True], repeat=2))
    sys.exit("\n".join(itertools.chain(*found)) or 0)
