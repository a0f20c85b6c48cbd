#!/usr/bin/env python3
"""In a high-contrast theme, light or dark, the page meets the rules in contrast.js."""
import json
import pathlib
import sys

from chromium import open_tab

RULES = pathlib.Path(__file__).with_suffix(".js").read_text()

# These are the ants' own colors, as in site/src/art/colors.stet.
JOBS = {
    "nursing": "#ff6b9d",
    "building": "#45e8ae",
    "milling": "#ffb52b",
    "foraging": "#66a8ff",
    "idle": "#8f8782",
}

# Each of these has to show its color somewhere.
COLORS = [
    *[(f"{part} .job-{job}", color) for part in [".legend", ".bars"] for job, color in JOBS.items()],
    *[(f".meter.job-{job} div", color) for job, color in JOBS.items() if job != "idle"],
    (".career", JOBS["nursing"]),
    (".results .yours", "#f4eee8"),
    (".results .twins", "#c9a7ff"),
]


def color_faults(tab):
    picture = json.dumps(tab.screenshot())
    for selector, color in COLORS:
        if not tab.run(f"showsColor({picture}, '{selector}', '{color}')"):
            yield f"{selector} has no {color}"

    for group in [".toolbox", ".playback"]:
        pair = f"'{group} [aria-pressed=true]', '{group} button:not([aria-pressed=true])'"
        if tab.run(f"groundContrast({picture}, {pair})") < 3:
            yield f"what's chosen in {group} looks like the rest"


def mark_faults(tab, kinds):
    tab.run("showOnly(null)")
    ground = json.dumps(tab.screenshot())
    for k, kind in enumerate(kinds):
        tab.run(f"showOnly({k})")
        if not tab.run(f"standsOut({json.dumps(tab.screenshot())}, {ground}, {k})"):
            yield f"{kind} can't be made out"

    tab.run("document.adoptedStyleSheets[1].replaceSync('')")


with open_tab() as tab:
    tab.run(RULES)
    for keys in ["tn", "an"]:
        tab.press(keys)
        tab.wait(10)

    tab.press("wf")
    kinds = tab.run("findMarks()")
    assert len(kinds) > 30, kinds
    found = []
    for scheme in ["light", "dark"]:
        tab.force_colors(scheme)
        found += [f"{scheme}: {fault}" for fault in [*color_faults(tab), *mark_faults(tab, kinds)]]

sys.exit("\n".join(found) or 0)
