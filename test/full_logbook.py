#!/usr/bin/env python3
"""Times the built page in Chromium, with 500 finished nights. Page tests have no real clock."""
import collections, functools, json

from helpers.chromium import open_page

WORDS = tuple(open("site/src/rules/words.txt").read().split())
SNIFFED = ["snowy", "frost", "track", "chest", "miner"]


def places(word, letter):
    return tuple(each == letter for each in word)


@functools.cache
def her_letter(suspects):
    def words_left(letter):
        return sum(n * n for n in collections.Counter(places(w, letter) for w in suspects).values())

    return min("abcdefghijklmnopqrstuvwxyz", key=words_left)


def finished_by_staying(word):
    suspects, carried = WORDS, []
    while len(suspects) > 1:
        letter = her_letter(suspects)
        suspects = tuple(w for w in suspects if places(w, letter) == places(word, letter))
        carried.append(word.upper())
    return {"carried": carried, "first_game": {"carried": carried}, "best_game": {"carried": carried}}


def time_click(page, target, until):
    """The milliseconds from a click until there's a match for `until`, and it has been laid out."""
    return page.run(f"""(async () => {{
        const start = performance.now();
        document.querySelector({json.dumps(target)}).click();
        await null;
        while (!document.querySelector({json.dumps(until)})?.offsetHeight) {{
          if (performance.now() - start > 30000) throw new Error("it never came");
          await new Promise(resume => setTimeout(resume));
        }}
        return performance.now() - start;
    }})()""")


def time_save(page):
    """The quickest of a few sniffs, each of which saves the journal as a dive does."""
    times = []
    for word in SNIFFED:
        page.visit(f"/?night={word}")
        times.append(time_click(page, ".actions button", until=".scent"))
    return min(times)


def check(page):
    with_none = time_save(page)

    # A dark night's search is the slowest.
    starts = [word for word in WORDS[::8] if word not in SNIFFED][:500]
    nights = {word: finished_by_staying(word) for word in starts}
    journal = json.dumps({"nights": nights, "dived": starts})
    page.run(f"localStorage.setItem('journal', {json.dumps(journal)})")
    with_all = time_save(page)
    opening = time_click(page, "[aria-label=Logbook]", until="button.figure")
    scores = page.run("document.querySelectorAll('button.figure').length")
    last_page = time_click(page, "[aria-label='Page 50']", until=f"[aria-label^={starts[-1].upper()}]")
    calendar = time_click(page, ".parts [role=tab]:last-child", until=".date")
    time_click(page, ".parts [role=tab]:first-child", until="button.figure")
    time_click(page, "button.figure", until=".play-on")
    playing_on = time_click(page, ".play-on", until="main:not(:has(dialog)) .keyboard")
    dives = page.run("document.querySelector('#dives').textContent")

    print(f"Logbook {opening:.0f} ms, its last page {last_page:.0f} ms, calendar {calendar:.0f} ms")
    print(f"A sniff: {with_none:.0f} ms with no nights, and {with_all:.0f} ms with 500")
    print(f"Playing on after {dives} dives: {playing_on:.0f} ms")
    assert int(dives) == len(nights[starts[0]]["carried"]) - 1
    assert scores == 20, "each of the ten rows has two games"
    assert max(opening, last_page, calendar, playing_on) < 2000
    assert with_all < with_none + 100


with open_page() as opened:
    check(opened)
