#!/usr/bin/env python3
"""What the page says by color or by shape can be seen, in a high-contrast theme too."""
import json
import pathlib
import sys

from chromium import open_tab

RULES = pathlib.Path(__file__).with_suffix(".js").read_text()

# These are the ants' own colors, as in site/src/art/colors.stet.
JOBS = {
    "nursing": "#ff6b9d",
    "building": "#45e8ae",
    "milling": "#ffb52b",
    "foraging": "#66a8ff",
    "idle": "#8f8782",
}

# Each of these has to show its color somewhere.
COLORS = [
    *[(f"{part} .job-{job}", color) for part in [".legend", ".bars"] for job, color in JOBS.items()],
    *[(f".meter.job-{job} div", color) for job, color in JOBS.items() if job != "idle"],
    (".career", JOBS["nursing"]),
    (".results .yours", "#f4eee8"),
    (".results .twins", "#c9a7ff"),
]


def color_faults(tab):
    tab.run("restyle('')")
    picture = json.dumps(tab.screenshot())
    for selector, color in COLORS:
        if not tab.run(f"showsColor({picture}, '{selector}', '{color}')"):
            yield f"{selector} has no {color}"

    for group in [".toolbox", ".playback"]:
        pair = f"'{group} [aria-pressed=true]', '{group} button:not([aria-pressed=true])'"
        if tab.run(f"groundContrast({picture}, {pair})") < 3:
            yield f"what's chosen in {group} looks like the rest"


def mark_faults(tab, kinds):
    tab.run("showOnly(null)")
    ground = json.dumps(tab.screenshot())
    for k, kind in enumerate(kinds):
        tab.run(f"showOnly({k})")
        if not tab.run(f"standsOut({json.dumps(tab.screenshot())}, {ground}, {k})"):
            yield f"{kind} can't be made out"


def cross_faults(tab, kinds):
    """In a long trial a curve's wobbles run together into a band, and a cross has to show on it."""
    band = ".order polyline { stroke-width: 60 !important; stroke-linecap: square }"
    tab.run(f"restyle('{band} .crosses {{ visibility: hidden }}')")
    ground = json.dumps(tab.screenshot())
    tab.run(f"restyle('{band}')")
    yours = next(k for k, kind in enumerate(kinds) if "crosses svg.yours" in kind)
    if not tab.run(f"standsOut({json.dumps(tab.screenshot())}, {ground}, {yours})"):
        yield "a cross is lost in its own curve"


with open_tab() as tab:
    tab.run(RULES)
    for keys in ["tn", "an"]:
        tab.press(keys)
        tab.wait(10)

    tab.press("wf")
    kinds = tab.run("findMarks()")
    assert len(kinds) > 30, kinds
    found = [*cross_faults(tab, kinds)]
    for scheme in ["light", "dark"]:
        tab.force_colors(scheme)
        for faults in [color_faults(tab), mark_faults(tab, kinds), cross_faults(tab, kinds)]:
            found += [f"{scheme}: {fault}" for fault in faults]

sys.exit("\n".join(found) or 0)
