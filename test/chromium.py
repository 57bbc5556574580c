"""Drives the built site in Chromium, for the scripts that need what a page test can't set up."""
import contextlib
import functools
import http.server
import json
import os
import shutil
import subprocess
import tempfile
import threading
import time

# The page gets a frame only when a script asks for one, so a slow machine sails the same race.
# Each is a quarter of a minute on the evening's clock.
FRAMES_ON_REQUEST = """{
  let now = 0, count = 0
  const waiting = new Map()
  window.requestAnimationFrame = callback => (waiting.set(++count, callback), count)
  window.cancelAnimationFrame = id => waiting.delete(id)
  window.nextFrame = () => {
    const due = [...waiting.values()]
    waiting.clear()
    now += 250
    for (const callback of due) callback(now)
    return new Promise(done => setTimeout(done))
  }
}"""


class QuietFiles(http.server.SimpleHTTPRequestHandler):
    def log_message(self, *_):
        pass


@contextlib.contextmanager
def open_tab():
    """Serves $SITE, and gives a blank tab in a browser of its own."""
    program = os.environ.get("CHROME_PATH") or os.environ.get("CHROME") or shutil.which("chromium")
    assert program, "this needs Chromium, on PATH or at CHROME_PATH"
    files = functools.partial(QuietFiles, directory=os.environ["SITE"])
    with (
        http.server.ThreadingHTTPServer(("127.0.0.1", 0), files) as server,
        tempfile.TemporaryDirectory(ignore_cleanup_errors=True) as profile,
    ):
        threading.Thread(target=server.serve_forever, daemon=True).start()

        # Chromium reads its orders from descriptor 3, and answers on 4. Its sandbox can't start as root.
        browser = subprocess.Popen(
            ["sh", "-c", 'exec "$@" 3<&0 4>&1 </dev/null >/dev/null 2>&1', "sh", program]
            + ["--headless", "--remote-debugging-pipe", f"--user-data-dir={profile}"]
            + (["--no-sandbox"] if os.geteuid() == 0 else []),
            stdin=subprocess.PIPE,
            stdout=subprocess.PIPE,
        )
        try:
            yield Tab(browser, f"http://127.0.0.1:{server.server_port}/")
        finally:
            browser.terminate()
            browser.wait()
            server.shutdown()


class Tab:
    def __init__(self, browser, address):
        self.browser, self.address = browser, address
        self.calls, self.unread, self.session = 0, b"", {}
        target = self.call("Target.createTarget", url="about:blank")
        self.session = self.call("Target.attachToTarget", flatten=True, **target)
        self.call("Page.enable")
        self.call("Page.addScriptToEvaluateOnNewDocument", source=FRAMES_ON_REQUEST)
        self.call("Emulation.setFocusEmulationEnabled", enabled=True)

    def call(self, method, **params):
        """Calls a method of the DevTools protocol."""
        self.calls += 1
        order = {"id": self.calls, "method": method, "params": params, **self.session}
        self.browser.stdin.write(json.dumps(order).encode() + b"\0")
        self.browser.stdin.flush()
        while True:
            while b"\0" not in self.unread:
                more = self.browser.stdout.read1()
                assert more, "Chromium has gone"
                self.unread += more
            message, self.unread = self.unread.split(b"\0", 1)
            answer = json.loads(message)
            if answer.get("id") == self.calls:
                assert "error" not in answer, answer
                return answer["result"]

    def ask(self, script):
        answer = self.call("Runtime.evaluate", expression=script, returnByValue=True, awaitPromise=True)
        assert "exceptionDetails" not in answer, answer
        return answer["result"].get("value")

    def wait_for(self, condition):
        deadline = time.monotonic() + 60
        while not self.ask(f"Boolean({condition})"):
            assert time.monotonic() < deadline, f"this never came true: {condition}"
            time.sleep(0.05)

    def visit(self, width, height):
        self.call(
            "Emulation.setDeviceMetricsOverride", width=width, height=height, deviceScaleFactor=1, mobile=False
        )
        self.ask("window.isLeft = true")
        self.call("Page.navigate", url=self.address)
        self.wait_for("!window.isLeft && document.querySelector('.title')")

    def frames(self, count):
        for _ in range(count):
            self.ask("nextFrame()")

    def click(self, *labels):
        for label in labels:
            buttons = "[...document.querySelectorAll('button:enabled')]"
            button = f"{buttons}.find(it => (it.ariaLabel ?? it.innerText) == {json.dumps(label)})"
            self.wait_for(button)
            self.ask(f"{button}.click()")

    def text(self, selector):
        return self.ask(f"document.querySelector({json.dumps(selector)})?.innerText")

    def key(self, kind, code, typed, **more):
        """Sends a keyDown or a keyUp, of the key in one place, which types `typed`."""
        self.call("Input.dispatchKeyEvent", type=kind, code=code, key=typed, **more)

    def press(self, code, typed, frames=0, **more):
        self.key("keyDown", code, typed, **more)
        self.frames(frames)
        self.key("keyUp", code, typed, **more)

    def take_picture(self):
        """Keeps the window as it's now painted, for `pixels` to read."""
        self.ask("document.getAnimations().forEach(it => it.finish())")
        png = self.call("Page.captureScreenshot")["data"]
        self.ask(f"""(async () => {{
          const image = await createImageBitmap(new Blob([Uint8Array.from(atob("{png}"), c => c.charCodeAt(0))]))
          window.picture = new OffscreenCanvas(image.width, image.height).getContext("2d")
          picture.drawImage(image, 0, 0)
        }})()""")

    def pixels(self, x, y, width=1, height=1):
        """The red, green and blue of each pixel in a box, row by row."""
        parts = self.ask(f"[...picture.getImageData({x}, {y}, {width}, {height}).data]")
        return [tuple(parts[at : at + 3]) for at in range(0, len(parts), 4)]


def expect(found, wanted, case):
    assert found == wanted, f"{case}: found {found!r}, wanted {wanted!r}"
