"""Opens the built site in Chromium, over its DevTools pipe."""
import contextlib
import fcntl
import functools
import http.server
import json
import os
import pathlib
import shutil
import subprocess
import tempfile
import threading


class Files(http.server.SimpleHTTPRequestHandler):
    def log_message(self, *_):
        pass


class Tab:
    def __init__(self, requests, replies, address):
        self.requests, self.replies, self.address = requests, replies, address
        self.unread, self.sent, self.session = b"", 0, {}
        target = self.call("Target.createTarget", url="about:blank")
        self.session = self.call("Target.attachToTarget", flatten=True, **target)
        self.call("Page.enable")
        probe = pathlib.Path(__file__).with_name("probe.js").read_text()
        self.call("Page.addScriptToEvaluateOnNewDocument", source=probe)

    def receive(self):
        while b"\0" not in self.unread:
            more = self.replies.read(65536)
            if not more:
                raise EOFError("Chromium has stopped")
            self.unread += more
        message, self.unread = self.unread.split(b"\0", 1)
        return json.loads(message)

    def call(self, method, **params):
        self.sent += 1
        request = {"id": self.sent, "method": method, "params": params, **self.session}
        self.requests.write(json.dumps(request).encode() + b"\0")
        self.requests.flush()
        while (reply := self.receive()).get("id") != self.sent:
            pass
        if "error" in reply or "exceptionDetails" in reply["result"]:
            raise RuntimeError(reply)
        return reply["result"]

    def run(self, code):
        reply = self.call("Runtime.evaluate", expression=code, awaitPromise=True, returnByValue=True)
        return reply["result"].get("value")

    def ask(self, function, *values):
        """Calls a function of probe.js."""
        return self.run(f"{function}(...{json.dumps(values)})")

    def visit(self):
        self.call("Page.navigate", url=self.address)
        while self.receive().get("method") != "Page.loadEventFired":
            pass
        self.ask("passFrames", 2)

    def set_view(self, font_size, width, height):
        """Sets the browser's own font size, as a person would in its settings."""
        self.view = f"{width}×{height} at font size {font_size}"
        self.call("Page.setFontSizes", fontSizes={"standard": font_size})
        self.call(
            "Emulation.setDeviceMetricsOverride",
            width=width, height=height, deviceScaleFactor=1, mobile=False,
        )

    def click(self, name):
        spot = self.ask("spotOfButton", name)
        if spot is None:
            raise AssertionError(f"{self.view}: [{name}] can't be clicked")
        for kind in ["mousePressed", "mouseReleased"]:
            self.call(
                "Input.dispatchMouseEvent",
                type=kind, x=spot[0], y=spot[1], button="left", clickCount=1,
            )
        self.ask("passFrames", 1)


@contextlib.contextmanager
def open_tab():
    files = functools.partial(Files, directory=os.environ["SITE"])
    server = http.server.ThreadingHTTPServer(("127.0.0.1", 0), files)
    threading.Thread(target=server.serve_forever, daemon=True).start()
    program = os.environ.get("CHROME_PATH") or os.environ.get("CHROME") or shutil.which("chromium")

    # Chromium reads its requests from file 3, and writes its replies to file 4.
    (its_input, requests), (replies, its_output) = os.pipe(), os.pipe()
    its_ends = [fcntl.fcntl(end, fcntl.F_DUPFD, 5) for end in (its_input, its_output)]
    with tempfile.TemporaryDirectory(ignore_cleanup_errors=True) as profile:
        flags = ["--headless", "--remote-debugging-pipe", f"--user-data-dir={profile}"]
        if os.geteuid() == 0:
            flags.append("--no-sandbox")  # It won't start as root with one.
        browser = subprocess.Popen(
            ["bash", "-c", 'exec "$@" 3<&{} 4>&{}'.format(*its_ends), "-", program, *flags],
            pass_fds=its_ends, stderr=subprocess.DEVNULL,
        )
        for end in [its_input, its_output, *its_ends]:
            os.close(end)
        try:
            address = f"http://127.0.0.1:{server.server_port}/"
            yield Tab(open(requests, "wb"), open(replies, "rb", buffering=0), address)
        finally:
            browser.terminate()
            browser.wait()
