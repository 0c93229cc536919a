#!/usr/bin/env python3
"""Checks each screen's layout at many sizes and fonts in Chromium. Page tests can't set the font."""
import sys

from chromium import open_page
from screens import prepare, screens

# With one font or another, these fall on each side of each width at which the layout changes.
UPRIGHT = [(320, 640), (360, 640), (400, 700), (490, 700), (660, 900), (970, 900)]
SIDEWAYS = [(568, 320), (610, 340), (780, 360), (920, 420), (1280, 720)]
FONTS = [16, 20, 24]

find_faults = open("test/layout_faults.js").read()
is_whole = True
with open_page() as page:
    prepare(page)
    for screen in screens(page):
        for font in FONTS:
            page.call("Page.setFontSizes", fontSizes={"standard": font})
            for width, height in UPRIGHT + SIDEWAYS:
                page.resize(width, height)
                assert page.run("getComputedStyle(document.documentElement).fontSize") == f"{font}px"
                if faults := page.run(find_faults):
                    is_whole = False
                    print(f"{screen}, {width} by {height}, font {font}: {'; '.join(faults[:4])}")

sys.exit(0 if is_whole else 1)
