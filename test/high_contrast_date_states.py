#!/usr/bin/env python3
"""Reads a date in each state that it can be in, with forced colors in Chromium."""
import itertools

from helpers.dates import faults_in_date
from helpers.screens import open_calendar, open_night
from helpers.themes import check_both_themes

# Each has its day, its date, its night, the dives that staying lasts there, and whether it's today.
DATES = [("Jan 8", "2027-01-08", "gator-o", 5, False), ("Jan 9", "2027-01-09", "risky-y", 10, True)]
PROGRESS = ["unplayed", "unfinished", "finished", "finished in an old save"]


def saved_and_shown(progress, word, dives):
    return {
        "unplayed": ({}, "unplayed"),
        "unfinished": ({"carried": [word]}, "_unfinished_"),
        "finished": ({"first_game": {"carried": [word] * dives}}, f"{dives} dives"),
        "finished in an old save": ({"carried": [word] * dives, "best": dives}, "–"),
    }[progress]


def faults_in_state(page, progress, is_kept):
    """A date stays kept if its night's save is lost, so it can be kept with any progress."""
    nights, expected = {}, []
    for day, _, code, dives, is_today in DATES:
        word = code[:5].upper()
        nights[code], shown = saved_and_shown(progress, word, dives)
        expected.append(f"{day} {word} {shown}" + ", gold, moon" * is_kept + ", thick edge" * is_today)

    open_night(page, "frost-r", {}, nights, kept_dates=[date for _, date, *_ in DATES if is_kept])
    open_calendar(page)
    for text, has_pointer, has_focus in itertools.product(expected, [False, True], [False, True]):
        yield from faults_in_date(page, text, has_pointer=has_pointer, has_focus=has_focus)


def faults_in_every_state(page):
    for progress, is_kept in itertools.product(PROGRESS, [False, True]):
        yield from faults_in_state(page, progress, is_kept)


check_both_themes(faults_in_every_state)
