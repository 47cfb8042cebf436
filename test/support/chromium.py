"""Opens the built site in Chromium, with its animations stopped so that a test can step them.

Stet's page tests skip to the end of every CSS animation, so they can't see a page part-way in.
"""
import contextlib
import functools
import http.server
import json
import os
import shutil
import signal
import subprocess
import sys
import tempfile
import threading
import time


class Browser:
    def __init__(self, command, address):
        self.command, self.address = command, address
        self.start()

    def start(self):
        # Chromium takes its orders on descriptor 3, and answers on 4.
        self.process = subprocess.Popen(
            ["sh", "-c", 'exec "$@" 3<&0 4>&1 </dev/null >/dev/null 2>&1', "sh"] + self.command,
            stdin=subprocess.PIPE,
            stdout=subprocess.PIPE,
            start_new_session=True,
        )
        self.unread, self.calls = b"", 0

    def kill(self):
        """Ends all of this browser's processes at once, as a crash would."""
        os.killpg(self.process.pid, signal.SIGKILL)
        self.process.wait()

    def quit(self):
        """Closes the browser properly, which puts all that it has stored on disk."""
        self.send("Browser.close", {})
        self.process.wait()

    def send(self, method, params, session=None):
        self.calls += 1
        request = {"id": self.calls, "method": method, "params": params}
        if session:
            request["sessionId"] = session
        self.process.stdin.write(json.dumps(request).encode() + b"\0")
        self.process.stdin.flush()

    def call(self, method, params, session=None):
        self.send(method, params, session)
        while True:
            while b"\0" not in self.unread:
                more = self.process.stdout.read1()
                assert more, "Chromium has gone"
                self.unread += more
            text, self.unread = self.unread.split(b"\0", 1)
            reply = json.loads(text)
            if reply.get("id") == self.calls:
                assert "result" in reply, reply
                return reply["result"]

    def open_tab(self, first_script=""):
        page = Page(self)
        page.call("Page.enable")
        page.call("Page.addScriptToEvaluateOnNewDocument", source=first_script)
        page.call("Page.navigate", url=self.address)
        page.wait_until("!!document.querySelector('h1')")
        return page


class Page:
    def __init__(self, browser):
        self.browser, self.session = browser, None
        target = self.call("Target.createTarget", url="about:blank")["targetId"]
        self.session = self.call("Target.attachToTarget", targetId=target, flatten=True)["sessionId"]

    def call(self, method, **params):
        return self.browser.call(method, params, self.session)

    def reload(self):
        # "Page.reload" answers before the old page has gone, so the next call could be cut off.
        self.call("Page.navigate", url=self.browser.address)

    def run(self, script):
        reply = self.call("Runtime.evaluate", expression=script, returnByValue=True)
        assert "exceptionDetails" not in reply, reply
        return reply["result"].get("value")

    def wait_until(self, condition, seconds=60):
        deadline = time.monotonic() + seconds
        while not self.run(condition):
            assert time.monotonic() < deadline, f"this never came true: {condition}"
            time.sleep(0.01)

    def click(self, selector):
        """Presses the mouse on the middle of an element, whatever is there to take the press."""
        x, y = self.run(f"""{{
          const element = document.querySelector({json.dumps(selector)})
          element.scrollIntoView({{ block: "center", behavior: "instant" }})
          const box = element.getBoundingClientRect();
          [box.x + box.width / 2, box.y + box.height / 2]
        }}""")
        for kind in ["mousePressed", "mouseReleased"]:
            self.call("Input.dispatchMouseEvent", type=kind, x=x, y=y, button="left", clickCount=1)

    def seek(self, ms):
        """Shows each animation as it would be this long after it began."""
        self.run(f"for (const it of document.getAnimations()) it.currentTime = {ms}")


class QuietHandler(http.server.SimpleHTTPRequestHandler):
    def log_message(self, *_):
        pass


@contextlib.contextmanager
def open_browser():
    program = os.environ.get("CHROME_PATH") or shutil.which("chromium")
    if not program:
        with open(os.environ["SKIP_FILE"], "w") as file:
            file.write("Chromium isn't on PATH, and CHROME_PATH isn't set.")
        sys.exit(0)

    handler = functools.partial(QuietHandler, directory=os.environ["SITE"])
    server = http.server.ThreadingHTTPServer(("127.0.0.1", 0), handler)
    threading.Thread(target=server.serve_forever, daemon=True).start()
    with tempfile.TemporaryDirectory(ignore_cleanup_errors=True) as profile:
        flags = ["--headless", "--remote-debugging-pipe", "--window-size=1360,960"]
        if os.geteuid() == 0:
            flags.append("--no-sandbox")  # Chromium won't start as root without this.

        command = [program] + flags + [f"--user-data-dir={profile}"]
        browser = Browser(command, f"http://127.0.0.1:{server.server_port}/")
        try:
            yield browser
        finally:
            browser.process.terminate()
            browser.process.wait()


@contextlib.contextmanager
def open_site():
    with open_browser() as browser:
        page = browser.open_tab()
        page.call("Animation.setPlaybackRate", playbackRate=0)
        yield page
