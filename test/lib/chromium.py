"""Serves the built site, and drives it in a real Chromium, in real time."""
import contextlib
import fcntl
import functools
import http.server
import json
import os
import shutil
import subprocess
import tempfile
import threading
import time

# Every wait ends as soon as its condition holds, so this only matters when a check fails.
PATIENCE = 30


class Site(http.server.SimpleHTTPRequestHandler):
    """The site has to work in any folder, so it's served from one."""

    def translate_path(self, path):
        return super().translate_path(path[5:] if path.startswith("/game/") else "/missing")

    def log_message(self, *_):
        pass


class Tab:
    def __init__(self, commands, replies, origin):
        self.commands, self.replies, self.origin = commands, replies, origin
        self.count, self.unread, self.session = 0, b"", None

    def send(self, method, **params):
        self.count += 1
        message = {"id": self.count, "method": method, "params": params}
        if self.session:
            message["sessionId"] = self.session
        os.write(self.commands, json.dumps(message).encode() + b"\0")
        while True:
            while b"\0" not in self.unread:
                more = os.read(self.replies, 65536)
                assert more, "Chromium has gone"
                self.unread += more
            text, self.unread = self.unread.split(b"\0", 1)
            reply = json.loads(text)
            if reply.get("id") == self.count:
                assert "error" not in reply, reply
                return reply["result"]

    @contextlib.contextmanager
    def open(self, path, script):
        """Opens a new tab, in which `script` runs before the page's own."""
        target = self.send("Target.createTarget", url="about:blank")["targetId"]
        self.session = self.send("Target.attachToTarget", targetId=target, flatten=True)["sessionId"]
        self.send("Page.enable")
        self.send("Page.addScriptToEvaluateOnNewDocument", source=script)
        self.visit(path)
        yield
        self.session = None
        self.send("Target.closeTarget", targetId=target)

    def visit(self, path):
        self.send("Page.navigate", url=self.origin + path)

    def value(self, expression):
        found = self.send("Runtime.evaluate", expression=expression, returnByValue=True, awaitPromise=True)
        assert "exceptionDetails" not in found, found
        return found["result"].get("value")

    def text(self):
        return self.value("document.body?.innerText ?? ''")

    def wait_until(self, what, condition):
        deadline = time.monotonic() + PATIENCE
        while not condition():
            assert time.monotonic() < deadline, f"Expected that {what}. The page shows:\n{self.text()}"
            time.sleep(0.02)

    def wait_for_text(self, text):
        self.wait_until(f"it would say {text!r}", lambda: text in self.text())

    def click(self, label):
        find = f"""[...document.querySelectorAll('button')]
            .find(it => (it.ariaLabel ?? it.innerText) == {json.dumps(label)})
            ?.getBoundingClientRect().toJSON()"""
        self.wait_until(f"there'd be a button {label!r}", lambda: self.value(find))
        box = self.value(find)
        x, y = box["x"] + box["width"] / 2, box["y"] + box["height"] / 2
        for is_down in [True, False]:
            self.mouse(is_down, x, y)

    def mouse(self, is_down, x, y, button="left"):
        kind = "mousePressed" if is_down else "mouseReleased"
        self.send("Input.dispatchMouseEvent", type=kind, x=x, y=y, button=button, clickCount=1)

    def resize(self, width, height):
        self.send("Emulation.setDeviceMetricsOverride", width=width, height=height, deviceScaleFactor=1, mobile=False)
        self.wait_until("the window would resize", lambda: self.value("[innerWidth, innerHeight]") == [width, height])

    def set_font_size(self, pixels):
        """Changes the size in the browser's settings, which is usually 16."""
        self.send("Page.setFontSizes", fontSizes={"standard": pixels})
        size = "getComputedStyle(document.documentElement).fontSize"
        self.wait_until("the font would change", lambda: self.value(size) == f"{pixels}px")

    def space(self, is_down):
        kind = "keyDown" if is_down else "keyUp"
        self.send("Input.dispatchKeyEvent", type=kind, key=" ", code="Space", windowsVirtualKeyCode=32)


def find_chromium():
    names = [os.environ.get("CHROME"), os.environ.get("CHROME_PATH"), "chromium", "google-chrome"]
    found = [path for name in names if name and (path := shutil.which(name))]
    assert found, "This needs Chromium, on PATH or named by CHROME_PATH."
    return found[0]


@contextlib.contextmanager
def browser():
    handler = functools.partial(Site, directory=os.environ["SITE"])
    server = http.server.ThreadingHTTPServer(("127.0.0.1", 0), handler)
    threading.Thread(target=server.serve_forever, daemon=True).start()
    (its_input, commands), (replies, its_output) = os.pipe(), os.pipe()

    # Chromium reads its commands from descriptor 3, and replies on 4.
    def connect_pipes():
        moved = [fcntl.fcntl(end, fcntl.F_DUPFD, 10) for end in (its_input, its_output)]
        os.dup2(moved[0], 3)
        os.dup2(moved[1], 4)

    with tempfile.TemporaryDirectory(ignore_cleanup_errors=True) as profile:
        flags = ["--headless", "--remote-debugging-pipe", f"--user-data-dir={profile}", "--mute-audio"]
        flags += ["--window-size=800,600", "--autoplay-policy=document-user-activation-required"]
        if os.geteuid() == 0:
            flags.append("--no-sandbox")  # It won't start as root without this.
        process = subprocess.Popen(
            [find_chromium(), *flags],
            preexec_fn=connect_pipes,
            close_fds=False,
            stderr=subprocess.DEVNULL,
        )
        os.close(its_input)
        os.close(its_output)
        try:
            yield Tab(commands, replies, f"http://127.0.0.1:{server.server_port}")
        finally:
            process.terminate()
            process.wait()


def run_tests(script):
    """Takes a script's `globals()`, and runs each of its `test_` functions in one browser."""
    with browser() as tab:
        for name, test in list(script.items()):
            if name.startswith("test_"):
                print(name, flush=True)
                test(tab)
