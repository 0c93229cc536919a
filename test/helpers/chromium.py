"""Opens the built page in Chromium, for the scripts in test/."""
import contextlib, functools, http.server, json, os, shutil, subprocess, sys, tempfile, threading, time


class Files(http.server.SimpleHTTPRequestHandler):
    def log_message(self, *_):
        pass


class Page:
    """One tab, driven over Chromium's debugging pipes, which are its files 3 and 4."""

    def __init__(self, chromium, profile, site):
        self.site = site
        (its_input, requests), (replies, its_output) = os.pipe(), os.pipe()
        flags = ["--headless", "--remote-debugging-pipe", f"--user-data-dir={profile}"]
        flags += ["--no-sandbox"] if os.geteuid() == 0 else []
        self.process = subprocess.Popen(
            ["bash", "-c", f'exec "$@" 3<&{its_input} 4>&{its_output}', "-", chromium, *flags],
            pass_fds=(its_input, its_output),
            stderr=subprocess.DEVNULL,
        )
        os.close(its_output)
        self.requests, self.replies = open(requests, "wb"), open(replies, "rb")
        self.session = {}
        target = self.call("Target.createTarget", url="about:blank")
        self.session = self.call("Target.attachToTarget", flatten=True, **target)

    def call(self, method, **params):
        request = {"id": 1, "method": method, "params": params, **self.session}
        self.requests.write(json.dumps(request).encode() + b"\0")
        self.requests.flush()
        while True:
            message = bytearray()
            while (byte := self.replies.read(1)) != b"\0":
                assert byte, "Chromium has gone"
                message += byte
            if "id" in (reply := json.loads(message)):
                return reply["result"]

    def run(self, script):
        reply = self.call("Runtime.evaluate", expression=script, awaitPromise=True, returnByValue=True)
        assert "exceptionDetails" not in reply, reply
        return reply["result"].get("value")

    def resize(self, width, height):
        size = {"width": width, "height": height, "deviceScaleFactor": 1, "mobile": False}
        self.call("Emulation.setDeviceMetricsOverride", **size)

    def wait_for(self, selector):
        deadline = time.monotonic() + 30
        while not self.run(f"!!document.querySelector({json.dumps(selector)})"):
            assert time.monotonic() < deadline, f"{selector} never came"
            time.sleep(0.05)

    def click(self, selector):
        self.wait_for(selector)
        self.run(f"document.querySelector({json.dumps(selector)}).click()")

    def visit(self, address):
        self.call("Page.navigate", url=self.site + address)
        deadline = time.monotonic() + 30
        while not self.run("location.search == '' && !!document.querySelector('canvas[width]')"):
            assert time.monotonic() < deadline, "the page didn't start"
            time.sleep(0.1)


@contextlib.contextmanager
def open_page():
    chromium = os.environ.get("CHROME_PATH") or shutil.which("chromium") or sys.exit("no Chromium")
    files = functools.partial(Files, directory=os.environ["SITE"])
    server = http.server.ThreadingHTTPServer(("127.0.0.1", 0), files)
    threading.Thread(target=server.serve_forever, daemon=True).start()
    with tempfile.TemporaryDirectory(ignore_cleanup_errors=True) as profile:
        page = Page(chromium, profile, f"http://127.0.0.1:{server.server_port}")
        try:
            yield page
        finally:
            page.process.terminate()
            page.process.wait()
