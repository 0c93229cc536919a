#!/usr/bin/env python3
"""Checks every screen's contrast and marks with forced colors in Chromium. Page tests can't force them."""
import collections, itertools

from helpers.chromium import open_page
from helpers.colors import contrast
from helpers.screens import FOUR_DIVES, open_night, prepare, screens
from helpers.themes import check_both_themes

read_looks = open("test/helpers/looks.js").read()


def look(element):
    return repr([element[part] for part in ("ink", "fill", "edge", "lines", "font")])


def stands_out(button):
    return any(contrast(color, button["around"]) >= 3 for color in (button["fill"], button["edge"]) if color)


def faults_on_frost(page):
    open_night(page, "frost-r", {"carried": ["FROST"] * 3})
    named = {it["name"]: it for it in page.run(read_looks) if it["is_button"]}
    if len({look(named[key]) for key in ["R, found", "E, ruled out", "S, under her shadow", "Q"]}) < 4:
        yield "the four kinds of key don't have four looks"
    for name in ["Sound", "How to play", "Logbook", "New night"]:
        if not stands_out(named[name]):
            yield f"{name} is lost in the sky"

    open_night(page, "frost-r", FOUR_DIVES)
    named = {it["name"]: look(it) for it in page.run(read_looks) if it["place"].endswith(("> b", "> li"))}
    if {named["O"], named["S"]} & {named["E"], named["A"]}:
        yield "a hit looks like a miss"
    if named["FROST"] in (named["FROGS"], named["FROWN"]):
        yield "FROST isn't marked among the hiding places"


def every_element(page):
    """The header's buttons only have their names at the wider size."""
    elements = []
    for screen in screens(page):
        for size in [(1000, 800), (400, 700)]:
            page.resize(*size)
            elements += [{**it, "screen": screen, "size": size} for it in page.run(read_looks)]
    return elements


def describe(element):
    return f"{element['place'].split()[-1]}{''.join('.' + it for it in element['classes'])} in {element['screen']}"


def faults_anywhere(ordinary, forced):
    for element in forced:
        if element["ink"] and contrast(element["ink"], element["fill"]) < 4.5:
            yield f"{describe(element)} is hard to read"
        if element["is_button"] and not stands_out(element):
            yield f"{describe(element)} is hard to see"

    # Two elements in the same place, such as two keys, that look different have to go on doing so.
    alike = collections.defaultdict(dict)
    for before, after in zip(ordinary, forced, strict=True):
        if before["ink"] or before["is_button"]:
            alike[after["place"], after["size"], look(after)].setdefault(look(before), before)
    for merged in alike.values():
        for one, other in itertools.pairwise(merged.values()):
            yield f"{describe(one)} looks like {describe(other)}"


with open_page() as page:
    prepare(page)
    ordinary = every_element(page)

check_both_themes(lambda page: [*faults_anywhere(ordinary, every_element(page)), *faults_on_frost(page)])
