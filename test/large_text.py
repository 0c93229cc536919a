#!/usr/bin/env python3
"""Checks each screen's layout at many sizes and fonts in Chromium. Page tests can't set the font."""
import sys

from helpers.chromium import open_page
from helpers.screens import open_calendar, open_night, prepare, screens, set_date

# With one font or another, these fall on each side of each width at which the layout changes.
UPRIGHT = [(320, 640), (360, 640), (400, 700), (490, 700), (660, 900), (970, 900)]
SIDEWAYS = [(568, 320), (610, 340), (780, 360), (920, 420), (1280, 720)]
FONTS = [16, 20, 24]

find_faults = open("test/helpers/layout_faults.js").read()

# Today's edge and the line inside it are 6 pixels thick in high contrast.
find_crowded = """[...document.querySelectorAll(".date :is(small, strong)")]
  .filter(line => line.parentElement.offsetWidth - line.offsetWidth < (line.closest("#today") ? 12 : 2))
  .map(line => `"${line.textContent}" runs into its date's edge`)"""


def measure(page, screen, sizes, *scripts):
    for font in FONTS:
        page.call("Page.setFontSizes", fontSizes={"standard": font})
        for width, height in sizes:
            page.resize(width, height)
            assert page.run("getComputedStyle(document.documentElement).fontSize") == f"{font}px"
            if faults := [fault for script in scripts for fault in page.run(script)]:
                yield f"{screen}, {width} by {height}, font {font}: {'; '.join(faults[:4])}"


def faults_on_screens(page):
    prepare(page)
    for screen in screens(page):
        yield from measure(page, screen, UPRIGHT + SIDEWAYS, find_faults)


def faults_in_high_contrast_calendar(page):
    """The dates' edges take room there. MOMMY is the widest word of any listed puzzle."""
    prepare(page, "light")
    set_date(page, "2032-12-30")
    open_night(page, "mommy-y", {"carried": ["MOMMY"]}, kept_dates=["2032-12-29", "2032-12-30"])
    open_calendar(page)
    assert page.run("document.querySelector('#today').textContent") == "Dec 30MOMMYunfinishedkept"
    sizes = [(width, 640) for width in range(320, 1200, 16)]
    yield from measure(page, "Daily puzzles in high contrast", sizes, find_faults, find_crowded)


faults = []
for check in [faults_on_screens, faults_in_high_contrast_calendar]:
    with open_page() as page:
        faults += check(page)

sys.exit("\n".join(faults) or 0)
