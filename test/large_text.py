#!/usr/bin/env python3
"""Checks each screen's layout with a large font in Chromium. Page tests can't set the browser's."""
import sys

from chromium import open_page
from screens import prepare, screens

SIZES = [(320, 640), (360, 640)]
FONTS = [24]

find_faults = open("test/layout_faults.js").read()
is_whole = True
with open_page() as page:
    prepare(page)
    for screen in screens(page):
        for font in FONTS:
            page.call("Page.setFontSizes", fontSizes={"standard": font})
            for width, height in SIZES:
                page.resize(width, height)
                assert page.run("getComputedStyle(document.documentElement).fontSize") == f"{font}px"
                if faults := page.run(find_faults):
                    is_whole = False
                    print(f"{screen}, {width} by {height}, font {font}: {'; '.join(faults[:4])}")

sys.exit(0 if is_whole else 1)
