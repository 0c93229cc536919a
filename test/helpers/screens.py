"""Takes the built page through each of its screens, with the longest text that each can have."""
import datetime, json

FOUR_DIVES = {"carried": ["FROST"] * 4}
PERFECT = {"carried": "FROST FROST CRUST BRUNT BRING BRING BRINY BRINY DRILY DRILL DRILL".split()}

# The page's calendar is stopped at this date. Its puzzle is RISKY, and the two before are GATOR and
# MINER.
TODAY = datetime.date(2027, 1, 9)


def prepare(page, theme=None):
    """With a theme of "light" or "dark", colors are forced, as they are in high contrast."""
    media = {"prefers-reduced-motion": "reduce"}
    if theme:
        media |= {"forced-colors": "active", "prefers-color-scheme": theme}
    page.call("Page.enable")
    page.call("Emulation.setEmulatedMedia", features=[{"name": n, "value": v} for n, v in media.items()])
    set_date(page, TODAY)
    page.visit("/")


def set_date(page, date):
    """This takes effect at the next visit."""
    page.call("Page.addScriptToEvaluateOnNewDocument", source=f"Date.now = () => +new Date('{date}T12:00')")


def open_night(page, code, entry, nights={}, **journal):
    saved = json.dumps({"nights": {**nights, code: entry}, "dived": [code], **journal})
    page.run(f"localStorage.setItem('journal', {json.dumps(saved)}); document.body.replaceChildren()")
    page.visit(f"/?night={code}")


def spell(page, word):
    for letter in word:
        page.click(f".key:not(.erase)[aria-label^={letter}]")


def open_with_many_nights(page):
    """FROST has two stored games and a try under way, among three daily puzzles and 80 other nights."""
    words = open("site/src/rules/words.txt").read().split()
    nights = {word: {"carried": [word]} for word in words[:80]}
    nights["risky-y"] = {"first_game": {"carried": ["RISKY"] * 10}}
    nights["gator-o"] = {"carried": ["GATOR"]}
    nights["miner-i"] = {"first_game": {"carried": ["MINER"] * 8}}
    frost = {"carried": PERFECT["carried"][:10], "first_game": FOUR_DIVES, "best_game": PERFECT}
    open_night(page, "frost-r", frost, nights, kept_dates=[str(TODAY), "2027-01-06"])


def open_logbook(page):
    page.click("[aria-label=Logbook]")


def open_calendar(page):
    open_logbook(page)
    page.click(".parts [role=tab]:last-child")
    page.wait_for(".date")


def screens(page):
    """Yields the name of each screen while it's on show."""
    open_night(page, "frost-r", {})
    yield "frost-r"
    open_night(page, "frost-r", {"carried": ["FROST"] * 3})
    yield "three dives"
    open_night(page, "mummy", {})
    page.click("[aria-label=Sound]")
    yield "mummy"
    open_night(page, "geese", {})
    yield "a hit in three places"
    open_night(page, "mummy", {"sniffs": [0]})
    spell(page, "WW")
    yield "a sniff and a refused word"
    page.click("[aria-label='New night']")
    page.click("form button")
    yield "New night"
    page.click("[aria-label=Close]")
    page.click("[aria-label='How to play']")
    yield "How to play"
    page.visit("/?night=qqqqq")
    yield "a toast"

    open_night(page, "frost-r", FOUR_DIVES)
    page.click("summary")
    page.wait_for(".route")
    yield "the review"
    page.run("navigator.clipboard.writeText = navigator.clipboard.write = () => Promise.reject()")
    page.click(".summary button")
    page.wait_for(".toasts button")
    yield "a link that couldn't be copied"

    open_with_many_nights(page)
    open_logbook(page)
    page.wait_for("button.figure")
    yield "Nights"
    page.click("button.figure")
    yield "a stored game"
    page.click(".play-on")
    page.wait_for("[role=alertdialog]")
    yield "the question"
    open_with_many_nights(page)
    open_calendar(page)
    yield "Daily puzzles"
    open_night(page, "frost-r", {})
    open_calendar(page)
    yield "Daily puzzles with nothing played"
