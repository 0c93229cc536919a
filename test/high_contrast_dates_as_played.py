#!/usr/bin/env python3
"""Plays daily puzzles over a few days with forced colors in Chromium, and reads the calendar."""
from helpers.dates import faults_in_date
from helpers.screens import open_calendar, set_date
from helpers.themes import check_both_themes

# A dive takes 1.6 seconds, so the page's timers run 20 times as fast.
HURRY = """{
  const [now, later] = [performance.now.bind(performance), setTimeout];
  performance.now = () => 20 * now();
  setTimeout = (resume, ms = 0, ...rest) => later(resume, ms / 20, ...rest);
}"""


def text_of(page, selector):
    return page.run(f"document.querySelector('{selector}').textContent")


def visit_on(page, day, address="/"):
    set_date(page, f"2027-01-{day:02}")
    page.run("document.body.replaceChildren()")
    page.visit(address)


def pick_tonight(page):
    page.click("[aria-label='New night']")
    page.click(".choice")


def stay_for(page, dives):
    for dive in range(1, dives + 1):
        page.click(".actions .primary:enabled")
        page.wait_for(".actions .primary:enabled, .review")
        assert text_of(page, "#dives") == str(dive)


def today_is_unplayed(page):
    visit_on(page, 9)
    open_calendar(page)
    for state in [{}, {"has_pointer": True}, {"has_focus": True}]:
        yield from faults_in_date(page, "Jan 9 RISKY unplayed, thick edge", **state)
    *others, _ = page.run("[...document.querySelectorAll('.date')].map(it => getComputedStyle(it).borderWidth)")
    assert others == ["1px"] * 27


def today_is_unfinished(page):
    visit_on(page, 9)
    pick_tonight(page)
    stay_for(page, 1)
    assert text_of(page, "#suspects") == "323"
    open_calendar(page)
    yield from faults_in_date(page, "Jan 9 RISKY _unfinished_, thick edge")


def today_was_finished_yesterday(page):
    visit_on(page, 8, "/?night=risky-y")
    stay_for(page, 10)
    visit_on(page, 9)
    open_calendar(page)
    yield from faults_in_date(page, "Jan 9 RISKY 10 dives, thick edge")
    assert text_of(page, "#streak") == "0"


def today_is_kept_and_becomes_yesterday(page):
    visit_on(page, 9)
    pick_tonight(page)
    stay_for(page, 10)
    open_calendar(page)
    yield from faults_in_date(page, "Jan 9 RISKY 10 dives, gold, moon, thick edge")
    assert text_of(page, "#streak") == "1"

    visit_on(page, 10)
    open_calendar(page)
    yield from faults_in_date(page, "Jan 9 RISKY 10 dives, gold, moon")
    yield from faults_in_date(page, "Jan 10 CHEST unplayed, thick edge")
    assert text_of(page, "#streak") == "1"


def earlier_dates_are_played_late(page):
    visit_on(page, 9, "/?night=gator-o")
    stay_for(page, 5)
    visit_on(page, 9, "/?night=miner-i")
    stay_for(page, 1)
    open_calendar(page)
    yield from faults_in_date(page, "Jan 8 GATOR 5 dives")
    yield from faults_in_date(page, "Jan 7 MINER _unfinished_")


CASES = [
    today_is_unplayed,
    today_is_unfinished,
    today_was_finished_yesterday,
    today_is_kept_and_becomes_yesterday,
    earlier_dates_are_played_late,
]


def faults_in_every_case(page):
    page.call("Page.addScriptToEvaluateOnNewDocument", source=HURRY)
    for case in CASES:
        page.run("localStorage.clear()")
        yield from (f"{case.__name__}, {fault}" for fault in case(page))


check_both_themes(faults_in_every_case)
