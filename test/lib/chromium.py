"""Opens the built site in Chromium, which can force the system's colors as a page test can't."""
import array, base64, functools, http.server, json, os, shutil, subprocess, sys, tempfile, threading

# Chromium reads commands from descriptor 3, and answers on 4.
LAUNCH = 'exec "$0" "$@" 3<&0 4>&1 </dev/null >/dev/null 2>&1'

DECODE = """async png => {
  const bytes = Uint8Array.from(atob(png), letter => letter.charCodeAt(0))
  const bitmap = await createImageBitmap(new Blob([bytes]))
  const pen = new OffscreenCanvas(bitmap.width, bitmap.height).getContext("2d")
  pen.drawImage(bitmap, 0, 0)
  const reader = new FileReader()
  reader.readAsDataURL(new Blob([pen.getImageData(0, 0, bitmap.width, bitmap.height).data]))
  await new Promise(done => reader.onload = done)
  return reader.result.split(",")[1]
}"""

BOXES = """selector => [...document.querySelectorAll(selector)].map(it => {
  const box = it.getBoundingClientRect()
  return [box.left, box.top, box.right, box.bottom].map(Math.round)
})"""

WIDTH, HEIGHT = 1366, 800


def rgb(red, green, blue):
    return red | green << 8 | blue << 16 | 255 << 24


@functools.cache
def luminance(color):
    parts = [(color >> shift & 255) / 255 for shift in (0, 8, 16)]
    linear = [it / 12.92 if it <= 0.04045 else ((it + 0.055) / 1.055) ** 2.4 for it in parts]
    return 0.2126 * linear[0] + 0.7152 * linear[1] + 0.0722 * linear[2]


def contrast(one, other):
    """WCAG's ratio, from 1 to 21. It asks for 3 between a mark and what's around it."""
    darker, lighter = sorted([luminance(one), luminance(other)])
    return (lighter + 0.05) / (darker + 0.05)


class Picture:
    def __init__(self, data):
        self.pixels = array.array("I", data)

    def at(self, x, y):
        return self.pixels[y * WIDTH + x]

    def within(self, left, top, right, bottom):
        rows = range(max(top, 0), min(bottom, HEIGHT))
        left, right = max(left, 0), min(right, WIDTH)
        return [it for y in rows for it in self.pixels[y * WIDTH + left : y * WIDTH + right]]


class QuietFiles(http.server.SimpleHTTPRequestHandler):
    def log_message(self, *_):
        pass


class Tab:
    def __enter__(self):
        names = [os.environ.get("CHROME_PATH", ""), "chromium", "chromium-browser", "google-chrome"]
        program = next(filter(None, map(shutil.which, names)), None)
        if program is None:
            with open(os.environ["SKIP_FILE"], "w") as file:
                file.write("There's no Chromium on PATH, or at CHROME_PATH.")
            sys.exit(0)

        files = functools.partial(QuietFiles, directory=os.environ["SITE"])
        self.server = http.server.ThreadingHTTPServer(("127.0.0.1", 0), files)
        threading.Thread(target=self.server.serve_forever, daemon=True).start()
        self.profile = tempfile.TemporaryDirectory(ignore_cleanup_errors=True)
        flags = ["--headless", "--remote-debugging-pipe", f"--user-data-dir={self.profile.name}"]

        # Chromium's sandbox won't start as root.
        if os.geteuid() == 0:
            flags.append("--no-sandbox")

        self.browser = subprocess.Popen(
            ["sh", "-c", LAUNCH, program, *flags], stdin=subprocess.PIPE, stdout=subprocess.PIPE
        )
        self.unread, self.last_id, self.session = b"", 0, {}
        target = self.call("Target.createTarget", url="about:blank")
        self.session = self.call("Target.attachToTarget", flatten=True, **target)
        self.call("Page.enable")
        size = dict(width=WIDTH, height=HEIGHT, deviceScaleFactor=1, mobile=False)
        self.call("Emulation.setDeviceMetricsOverride", **size)
        return self

    def __exit__(self, *_):
        self.browser.terminate()
        self.browser.wait()
        self.profile.cleanup()

    def receive(self, is_wanted):
        while True:
            while b"\0" not in self.unread:
                more = self.browser.stdout.read1(1 << 20)
                assert more, "Chromium has stopped"
                self.unread += more
            text, self.unread = self.unread.split(b"\0", 1)
            if is_wanted(message := json.loads(text)):
                return message

    def call(self, method, **params):
        self.last_id += 1
        command = dict(id=self.last_id, method=method, params=params, **self.session)
        self.browser.stdin.write(json.dumps(command).encode() + b"\0")
        self.browser.stdin.flush()
        answer = self.receive(lambda it: it.get("id") == self.last_id)
        assert "error" not in answer, answer
        return answer["result"]

    def run(self, function, *arguments):
        """Calls a JavaScript function in the page."""
        code = f"({function})(...{json.dumps(arguments)})"
        answer = self.call("Runtime.evaluate", expression=code, awaitPromise=True, returnByValue=True)
        assert "exceptionDetails" not in answer, answer
        return answer["result"].get("value")

    def visit(self, query=""):
        """Loads the page, with nothing saved."""
        origin = f"http://127.0.0.1:{self.server.server_port}"
        self.call("Storage.clearDataForOrigin", origin=origin, storageTypes="all")
        self.call("Page.navigate", url=f"{origin}/{query}")
        self.receive(lambda it: it.get("method") == "Page.loadEventFired")

    def set_theme(self, theme):
        """The system's "light" or "dark" contrast theme, or None for the usual look."""
        features = [
            dict(name="forced-colors", value="active" if theme else "none"),
            dict(name="prefers-color-scheme", value=theme or "light"),
            dict(name="prefers-reduced-motion", value="reduce"),
        ]
        self.call("Emulation.setEmulatedMedia", features=features)

    def click(self, name):
        find = """name => [...document.querySelectorAll("button, input")]
          .find(it => (it.ariaLabel ?? it.textContent).trim() == name).click()"""
        self.run(find, name)

    def boxes(self, selector):
        return self.run(BOXES, selector)

    def picture(self):
        self.run("""async () => {
          await new Promise(requestAnimationFrame)
          document.getAnimations().forEach(it => it.finish())
        }""")
        png = self.call("Page.captureScreenshot", optimizeForSpeed=True)["data"]
        return Picture(base64.b64decode(self.run(DECODE, png)))
