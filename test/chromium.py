"""Drives the built page in Chromium, for what a test's tab can't do: run in real time, have larger
text, or crash its GPU."""
import contextlib
import functools
import http.server
import json
import os
import shutil
import subprocess
import tempfile
import threading
import time

FLAGS = [
    "--headless",
    "--remote-debugging-pipe",
    "--disable-background-networking",
    "--disable-gpu-process-crash-limit",
    "--disable-domain-blocking-for-3d-apis",
    "--enable-unsafe-webgpu",
    "--enable-features=Vulkan",
    "--use-vulkan=swiftshader",
    "--use-angle=swiftshader",
    "--use-webgpu-adapter=swiftshader",
]

# A software GPU can run the flock in real time only if it draws nothing.
DRAW_NOTHING = """
  for (const draw of ["draw", "drawIndexed", "drawIndirect", "drawIndexedIndirect"]) {
    GPURenderPassEncoder.prototype[draw] = () => {};
  }
"""

# While `isGpuLate` is true the GPU's answers are kept back, as a busy one's would be.
LET_GPU_BE_LATE = """
  var isGpuLate = false;
  const mapAsync = GPUBuffer.prototype.mapAsync;
  GPUBuffer.prototype.mapAsync = async function (...options) {
    while (isGpuLate) await new Promise(wake => setTimeout(wake, 20));
    return mapAsync.apply(this, options);
  };
"""

# The page gives no frame more than a fifteenth of a second, however long it took.
COUNT_SECONDS_PLAYED = """
  var secondsPlayed = 0;
  (function follow(before) {
    requestAnimationFrame(now => {
      secondsPlayed += Math.min((now - before) / 1000, 1 / 15);
      follow(now);
    });
  })(0);
"""

# This is only reached by a page that's stuck, so it's long enough for a very busy machine.
PATIENCE_SECONDS = 150


class QuietHandler(http.server.SimpleHTTPRequestHandler):
    def log_message(self, *_):
        pass


class Tab:
    def __init__(self, browser, origin):
        self.browser, self.origin = browser, origin
        self.unread, self.calls, self.session = b"", 0, None
        target = self.call("Target.createTarget", url="about:blank")["targetId"]
        self.session = self.call("Target.attachToTarget", targetId=target, flatten=True)["sessionId"]
        self.call("Page.enable")
        source = DRAW_NOTHING + LET_GPU_BE_LATE + COUNT_SECONDS_PLAYED
        self.call("Page.addScriptToEvaluateOnNewDocument", source=source)

    def call(self, method, **params):
        """Sends a DevTools command, and returns its result."""
        self.calls += 1
        command = {"id": self.calls, "method": method, "params": params}
        if self.session and not method.startswith("Browser."):
            command["sessionId"] = self.session
        self.browser.stdin.write(json.dumps(command).encode() + b"\0")
        self.browser.stdin.flush()

        while (reply := self.next_message()).get("id") != self.calls:
            pass
        assert "error" not in reply, f"{method}: {reply}"
        return reply["result"]

    def next_message(self):
        while b"\0" not in self.unread:
            more = self.browser.stdout.read1()
            assert more, "Chromium has gone"
            self.unread += more
        message, self.unread = self.unread.split(b"\0", 1)
        return json.loads(message)

    def evaluate(self, expression):
        reply = self.call("Runtime.evaluate", expression=expression, returnByValue=True)
        assert "exceptionDetails" not in reply, reply
        return reply["result"].get("value")

    def visit(self, address):
        self.call("Page.navigate", url=self.origin + address)

    def resize(self, width, height):
        self.call(
            "Emulation.setDeviceMetricsOverride",
            width=width, height=height, deviceScaleFactor=1, mobile=False,
        )

    def press(self, key):
        for event in ["keyDown", "keyUp"]:
            self.call("Input.dispatchKeyEvent", type=event, key=key)

    def dive_at(self, x, y):
        mouse = {"x": x, "y": y, "button": "left", "clickCount": 1}
        self.call("Input.dispatchMouseEvent", type="mousePressed", **mouse)
        self.play_for(0.5)
        self.call("Input.dispatchMouseEvent", type="mouseReleased", **mouse)

    def texts(self, selector):
        return self.evaluate(f"[...document.querySelectorAll({selector!r})].map(it => it.innerText)")

    def counts(self):
        """The birds that are flying, roosting and in a roll, or nothing while the GPU is away."""
        return [int(text.replace(",", "")) for text in self.texts(".captions dd")]

    def set_gpu_late(self, is_late):
        self.evaluate(f"isGpuLate = {json.dumps(is_late)}")

    def crash_gpu(self):
        """Returns when the page has a GPU again."""
        self.call("Browser.crashGpuProcess")
        self.wait_until("the GPU to go", lambda: not self.counts())
        self.wait_until("the GPU to come back", self.counts)

    def play_for(self, seconds):
        end = self.evaluate("secondsPlayed") + seconds
        self.wait_until("frames", lambda: self.evaluate("secondsPlayed") >= end)

    def wait_until(self, what, condition):
        deadline = time.monotonic() + PATIENCE_SECONDS
        while not condition():
            assert time.monotonic() < deadline, f"waited in vain for {what}: {self.texts('main')}"
            time.sleep(0.03)


@contextlib.contextmanager
def open_tab():
    """A blank tab, in a browser of its own, that can visit the site in the folder SITE."""
    chromium = os.environ.get("CHROME_PATH") or shutil.which("chromium")
    assert chromium, "this needs Chromium, on the PATH or in CHROME_PATH"

    handler = functools.partial(QuietHandler, directory=os.environ["SITE"])
    server = http.server.ThreadingHTTPServer(("127.0.0.1", 0), handler)
    threading.Thread(target=server.serve_forever, daemon=True).start()

    # Chromium can't have its sandbox as root.
    flags = FLAGS + (["--no-sandbox"] if os.geteuid() == 0 else [])
    with tempfile.TemporaryDirectory(ignore_cleanup_errors=True) as profile:
        # It reads commands from descriptor 3, answers on 4, and quits when they're closed.
        redirect = ["sh", "-c", 'exec "$@" 3<&0 4>&1 >/dev/null 2>&1', "sh"]
        command = redirect + [chromium, f"--user-data-dir={profile}"] + flags
        with subprocess.Popen(command, stdin=subprocess.PIPE, stdout=subprocess.PIPE) as browser:
            yield Tab(browser, f"http://127.0.0.1:{server.server_port}")
