"""Opens the built site in Chromium, for the scripts in this folder."""
import contextlib
import functools
import http.server
import json
import os
import shutil
import subprocess
import tempfile
import threading

# The page gets a frame only when a test waits, four to the second, and the same random numbers on
# every run. The GPU is slow, and these tests look only at the panels, so it draws nothing.
STEPPED_FRAMES = """{
  let waiting = [], clock = 0, seed = 1;
  crypto.getRandomValues = array => {
    const bytes = new Uint8Array(array.buffer, array.byteOffset, array.byteLength);
    for (const k of bytes.keys()) bytes[k] = seed = seed * 48271 % 2147483647;
    return array;
  };
  window.requestAnimationFrame = callback => waiting.push(callback);
  window.nextFrame = async () => {
    clock += 250;
    for (const callback of waiting.splice(0)) callback(clock);
    await new Promise(resolve => setTimeout(resolve));
  };
  GPURenderPassEncoder.prototype.draw = GPURenderPassEncoder.prototype.drawIndexed = () => {};
}"""

NO_GPU = "delete Navigator.prototype.gpu"

# The page sizes its canvas in its first frame, or else says that it has no GPU.
FIRST_FRAME = """(async () => {
  const hasStarted = () => navigator.gpu
    ? document.querySelector("canvas")?.width == innerWidth
    : document.querySelector("#stage .alert");
  for (let tries = 0; !hasStarted(); tries++) {
    if (tries > 2400) throw new Error("the page didn't start");
    await new Promise(resolve => setTimeout(resolve, 50));
    await nextFrame();
  }
})()"""


class QuietHandler(http.server.SimpleHTTPRequestHandler):
    def log_message(self, *_):
        pass


@contextlib.contextmanager
def open_tab(is_touch=False, is_paused=False, has_gpu=True):
    handler = functools.partial(QuietHandler, directory=os.environ["SITE"])
    with (
        http.server.ThreadingHTTPServer(("127.0.0.1", 0), handler) as server,
        tempfile.TemporaryDirectory(ignore_cleanup_errors=True) as profile,
        start_chromium(profile) as process,
    ):
        threading.Thread(target=server.serve_forever, daemon=True).start()
        tab = Tab(process)
        try:
            tab.send("Emulation.setTouchEmulationEnabled", enabled=is_touch)
            if is_paused:
                tab.emulate_media({"prefers-reduced-motion": "reduce"})

            tab.resize(1280, 800)
            tab.send("Page.enable")
            tab.send("Page.addScriptToEvaluateOnNewDocument", source=STEPPED_FRAMES)
            if not has_gpu:
                tab.send("Page.addScriptToEvaluateOnNewDocument", source=NO_GPU)

            tab.send("Page.navigate", url=f"http://127.0.0.1:{server.server_port}/")
            tab.run(FIRST_FRAME)
            yield tab
        finally:
            # Chromium ends when its commands do.
            process.stdin.close()
            process.stdout.read()
            server.shutdown()


def start_chromium(profile):
    program = os.environ.get("CHROME_PATH") or os.environ.get("CHROME") or shutil.which("chromium")
    assert program, "Chromium isn't on the PATH, and CHROME_PATH isn't set"
    flags = [
        "--headless",
        "--disable-background-networking",
        f"--user-data-dir={profile}",
        "--remote-debugging-pipe",
        "--enable-unsafe-webgpu",
        "--enable-features=Vulkan",
        "--use-webgpu-adapter=swiftshader",
        "--use-vulkan=swiftshader",
        "--use-angle=swiftshader",
    ]

    # This is the setting that Stet's own tabs go by, for a user who can't have the sandbox.
    if os.environ.get("STET_NO_BROWSER_SANDBOX") == "1":
        flags.append("--no-sandbox")

    # It takes commands on descriptor 3, and answers on 4.
    command = ["sh", "-c", 'exec "$@" 3<&0 4>&1 </dev/null >/dev/null 2>&1', "sh", program, *flags]
    return subprocess.Popen(command, stdin=subprocess.PIPE, stdout=subprocess.PIPE)


class Tab:
    def __init__(self, process):
        self.process, self.session, self.sent, self.unread = process, {}, 0, b""
        target = self.send("Target.createTarget", url="about:blank")
        self.session = self.send("Target.attachToTarget", **target, flatten=True)

    def send(self, method, **params):
        """Sends a command of the DevTools protocol, and returns its result."""
        self.sent += 1
        command = {"id": self.sent, "method": method, "params": params, **self.session}
        self.process.stdin.write(json.dumps(command).encode() + b"\0")
        self.process.stdin.flush()
        while True:
            reply = self.next_message()
            if reply.get("id") == self.sent:
                assert "error" not in reply, (method, reply["error"])
                return reply["result"]

    def next_message(self):
        while b"\0" not in self.unread:
            more = self.process.stdout.read1()
            assert more, "Chromium has gone"
            self.unread += more

        message, self.unread = self.unread.split(b"\0", 1)
        return json.loads(message)

    def run(self, script):
        reply = self.send("Runtime.evaluate", expression=script, awaitPromise=True, returnByValue=True)
        assert "exceptionDetails" not in reply, reply["exceptionDetails"]
        return reply["result"].get("value")

    def wait(self, seconds):
        self.run(f"(async () => {{ for (let k = 0; k < {seconds * 4}; k++) await nextFrame() }})()")

    def resize(self, width, height):
        self.send(
            "Emulation.setDeviceMetricsOverride",
            width=width, height=height, deviceScaleFactor=1, mobile=False,
        )

    def hide_scrollbars(self, are_hidden):
        self.send("Emulation.setScrollbarsHidden", hidden=are_hidden)

    def set_font_size(self, pixels):
        """This is the size in the browser's settings, which is usually 16."""
        self.send("Page.setFontSizes", fontSizes={"standard": pixels})

    def force_colors(self, scheme):
        """Turns on a high-contrast theme, which is "light" or "dark"."""
        self.emulate_media({"forced-colors": "active", "prefers-color-scheme": scheme})

    def emulate_media(self, features):
        self.send("Emulation.setEmulatedMedia", features=[{"name": k, "value": v} for k, v in features.items()])

    def screenshot(self):
        """It's a PNG, in base 64."""
        return self.send("Page.captureScreenshot")["data"]

    def press(self, keys):
        for key in keys:
            for kind in ["keyDown", "keyUp"]:
                self.send("Input.dispatchKeyEvent", type=kind, key=key)

    def middle_of(self, selector):
        box = self.run(f"document.querySelector({json.dumps(selector)}).getBoundingClientRect().toJSON()")
        return box["x"] + box["width"] / 2, box["y"] + box["height"] / 2

    def drag(self, button, points):
        """Drags the mouse through these points, with its "left" or "right" button held."""
        moves = [("mouseMoved", point) for point in points[1:]]
        for kind, (x, y) in [("mousePressed", points[0]), *moves, ("mouseReleased", points[-1])]:
            self.send("Input.dispatchMouseEvent", type=kind, x=x, y=y, button=button, clickCount=1)
