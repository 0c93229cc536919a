#!/usr/bin/env python3
"""Times the built page in Chromium, with 500 finished nights. Page tests have no real clock."""
import collections, functools, http.server, json, os, shutil, subprocess, sys, tempfile, threading, time

WORDS = tuple(open("site/src/rules/words.txt").read().split())
SNIFFED = ["snowy", "frost", "track", "chest", "miner"]


def places(word, letter):
    return tuple(each == letter for each in word)


@functools.cache
def her_letter(suspects):
    def words_left(letter):
        return sum(n * n for n in collections.Counter(places(w, letter) for w in suspects).values())

    return min("abcdefghijklmnopqrstuvwxyz", key=words_left)


def finished_by_staying(word):
    suspects, carried = WORDS, []
    while len(suspects) > 1:
        letter = her_letter(suspects)
        suspects = tuple(w for w in suspects if places(w, letter) == places(word, letter))
        carried.append(word.upper())
    return {"carried": carried, "first_game": {"carried": carried}, "best_game": {"carried": carried}}


class Files(http.server.SimpleHTTPRequestHandler):
    def log_message(self, *_):
        pass


class Page:
    """One tab, driven over Chromium's debugging pipes, which are its files 3 and 4."""

    def __init__(self, chromium, profile):
        (its_input, requests), (replies, its_output) = os.pipe(), os.pipe()
        flags = ["--headless", "--remote-debugging-pipe", f"--user-data-dir={profile}"]
        flags += ["--no-sandbox"] if os.geteuid() == 0 else []
        self.process = subprocess.Popen(
            ["bash", "-c", f'exec "$@" 3<&{its_input} 4>&{its_output}', "-", chromium, *flags],
            pass_fds=(its_input, its_output),
            stderr=subprocess.DEVNULL,
        )
        os.close(its_output)
        self.requests, self.replies = open(requests, "wb"), open(replies, "rb")
        self.session = {}
        target = self.call("Target.createTarget", url="about:blank")
        self.session = self.call("Target.attachToTarget", flatten=True, **target)

    def call(self, method, **params):
        request = {"id": 1, "method": method, "params": params, **self.session}
        self.requests.write(json.dumps(request).encode() + b"\0")
        self.requests.flush()
        while True:
            message = bytearray()
            while (byte := self.replies.read(1)) != b"\0":
                assert byte, "Chromium has gone"
                message += byte
            if "id" in (reply := json.loads(message)):
                return reply["result"]

    def run(self, script):
        reply = self.call("Runtime.evaluate", expression=script, awaitPromise=True, returnByValue=True)
        assert "exceptionDetails" not in reply, reply
        return reply["result"].get("value")

    def visit(self, address):
        self.call("Page.navigate", url=address)
        deadline = time.monotonic() + 30
        while not self.run("location.search == '' && !!document.querySelector('canvas[width]')"):
            assert time.monotonic() < deadline, "the page didn't start"
            time.sleep(0.1)

    def time_click(self, target, until):
        """The milliseconds from a click until there's a match for `until`, and it has been laid out."""
        return self.run(f"""(async () => {{
            const start = performance.now();
            document.querySelector({json.dumps(target)}).click();
            await null;
            while (!document.querySelector({json.dumps(until)})?.offsetHeight) {{
              if (performance.now() - start > 30000) throw new Error("it never came");
              await new Promise(resume => setTimeout(resume));
            }}
            return performance.now() - start;
        }})()""")

    def time_save(self, site):
        """The quickest of a few sniffs, each of which saves the journal as a dive does."""
        times = []
        for word in SNIFFED:
            self.visit(f"{site}/?night={word}")
            times.append(self.time_click(".actions button", until=".scent"))
        return min(times)


def check(page, site):
    with_none = page.time_save(site)

    # A dark night's search is the slowest.
    starts = [word for word in WORDS[::8] if word not in SNIFFED][:500]
    nights = {word: finished_by_staying(word) for word in starts}
    journal = json.dumps({"nights": nights, "dived": starts})
    page.run(f"localStorage.setItem('journal', {json.dumps(journal)})")
    with_all = page.time_save(site)
    opening = page.time_click("[aria-label=Logbook]", until="button.figure")
    scores = page.run("document.querySelectorAll('button.figure').length")
    last_page = page.time_click("[aria-label='Page 50']", until=f"[aria-label^={starts[-1].upper()}]")
    calendar = page.time_click(".parts [role=tab]:last-child", until=".date")
    page.time_click(".parts [role=tab]:first-child", until="button.figure")
    page.time_click("button.figure", until=".play-on")
    playing_on = page.time_click(".play-on", until="main:not(:has(dialog)) .keyboard")
    dives = page.run("document.querySelector('#dives').textContent")

    print(f"Logbook {opening:.0f} ms, its last page {last_page:.0f} ms, calendar {calendar:.0f} ms")
    print(f"A sniff: {with_none:.0f} ms with no nights, and {with_all:.0f} ms with 500")
    print(f"Playing on after {dives} dives: {playing_on:.0f} ms")
    assert int(dives) == len(nights[starts[0]]["carried"]) - 1
    assert scores == 20, "each of the ten rows has two games"
    assert max(opening, last_page, calendar, playing_on) < 2000
    assert with_all < with_none + 100


def main():
    chromium = os.environ.get("CHROME_PATH") or shutil.which("chromium") or sys.exit("no Chromium")
    files = functools.partial(Files, directory=os.environ["SITE"])
    server = http.server.ThreadingHTTPServer(("127.0.0.1", 0), files)
    threading.Thread(target=server.serve_forever, daemon=True).start()
    with tempfile.TemporaryDirectory(ignore_cleanup_errors=True) as profile:
        page = Page(chromium, profile)
        try:
            check(page, f"http://127.0.0.1:{server.server_port}")
        finally:
            page.process.terminate()
            page.process.wait()


main()
