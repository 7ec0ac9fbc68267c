"""Drives the built page in Chromium, for what a page test can't do or see."""
import contextlib
import functools
import http.server
import json
import os
import shutil
import signal
import subprocess
import tempfile
import threading
import time


class QuietFiles(http.server.SimpleHTTPRequestHandler):
    def log_message(self, *_):
        pass


class Tab:
    def __init__(self, commands, replies):
        self.commands, self.replies, self.unread, self.last_id = commands, replies, b"", 0
        self.session = None
        target = self.send("Target.createTarget", url="about:blank")["targetId"]
        self.session = self.send("Target.attachToTarget", targetId=target, flatten=True)["sessionId"]

    def send(self, method, **params):
        """Sends a DevTools command, and returns its result."""
        self.last_id += 1
        message = {"id": self.last_id, "method": method, "params": params}
        if self.session and not method.startswith("Browser."):
            message["sessionId"] = self.session
        self.commands.write(json.dumps(message).encode() + b"\0")
        self.commands.flush()
        while True:
            while b"\0" not in self.unread:
                more = self.replies.read1()
                assert more, "Chromium has gone"
                self.unread += more
            text, self.unread = self.unread.split(b"\0", 1)
            reply = json.loads(text)
            if reply.get("id") == self.last_id:
                assert "error" not in reply, reply
                return reply["result"]

    def run(self, function, *arguments):
        """Calls a JavaScript function in the page, and returns its result."""
        call = f"({function})(...{json.dumps(arguments)})"
        reply = self.send("Runtime.evaluate", expression=call, returnByValue=True, awaitPromise=True)
        assert "exceptionDetails" not in reply, reply
        return reply["result"].get("value")

    def until(self, function, *arguments):
        assert becomes_true(30, lambda: self.run(function, *arguments)), (function, arguments)

    def next_draw(self):
        self.run("() => new Promise(done => requestAnimationFrame(() => setTimeout(done)))")

    def click(self, *targets):
        for target in targets:
            self.press(target)
            self.next_draw()

    def press(self, target):
        """A target is a control's label, or a selector that starts with # or a dot."""
        self.until("""target => {
            const all = /^[#.]/.test(target) ? [...document.querySelectorAll(target)]
              : [...document.querySelectorAll("button, input")]
                .filter(it => (it.ariaLabel ?? it.textContent) == target)
            all[0]?.click()
            return all.length > 0
        }""", target)

    def type(self, label, text):
        self.run("""(label, text) => {
            const field = [...document.querySelectorAll("input")]
              .find(it => (it.ariaLabel ?? it.labels[0].textContent) == label)
            field.value = text
            field.dispatchEvent(new Event("input", { bubbles: true }))
        }""", label, text)
        self.next_draw()

    def texts(self, selector):
        return self.run("all => [...document.querySelectorAll(all)].map(it => it.textContent)", selector)

    def open(self, address):
        self.run("() => window.isOld = true")
        self.send("Page.navigate", url=address)
        self.until("() => !window.isOld && !!document.querySelector('#ear')")

    def play_test_cross(self):
        """Starts the garden of luck 5, and has the other packets dust a bagged Sleeping Pearl."""
        self.run("() => localStorage.garden = JSON.stringify({ luck: 5 })")
        self.open(self.run("() => location.href"))
        self.click("Garden", "Plant Sleeping Pearl", "Bag the ear of Sleeping Pearl")
        for name in ["Miller’s Gold", "Moonshine", "Buttercup"]:
            self.click(f"Plant {name}")
            self.carry_pollen(name, "Sleeping Pearl")
        self.click("Ripen and harvest")

    def wait_for_rack(self):
        """Returns once the rack's ears have had their turns to be painted."""
        self.until("""() => [...document.querySelectorAll(".rack canvas")]
            .every(it => it.toDataURL().length > 10000)""")

    def carry_pollen(self, source, to):
        self.click(f"Take pollen from {source}", f"Dust the silks of {to}")

    def save_seed(self, place):
        """Saves a kernel of the row that the chosen one is in."""
        for key in ["ArrowLeft"] * 19 + ["ArrowRight"] * place:
            self.run("key => ear.dispatchEvent(new KeyboardEvent('keydown', { key, bubbles: true }))", key)
        self.next_draw()
        self.click("Save seed")


def becomes_true(seconds, condition):
    deadline = time.monotonic() + seconds
    while not condition():
        if time.monotonic() > deadline:
            return False
        time.sleep(0.1)
    return True


@contextlib.contextmanager
def open_page(*flags):
    """Serves $SITE on the loopback address, and opens it with reduced motion."""
    program = os.environ.get("CHROME_PATH") or os.environ.get("CHROME") or shutil.which("chromium")
    assert program, "Chromium isn't on the PATH, and CHROME_PATH isn't set"
    files = functools.partial(QuietFiles, directory=os.environ["SITE"])
    server = http.server.ThreadingHTTPServer(("127.0.0.1", 0), files)
    threading.Thread(target=server.serve_forever, daemon=True).start()
    with tempfile.TemporaryDirectory(ignore_cleanup_errors=True) as profile:
        # Chromium takes its commands on descriptor 3, and replies on 4.
        browser = subprocess.Popen(
            ["sh", "-c", 'exec "$@" 3<&0 4>&1 </dev/null >/dev/null 2>&1', "sh", program, "--headless",
             "--no-sandbox", "--remote-debugging-pipe", "--disable-background-networking",
             "--force-prefers-reduced-motion", f"--user-data-dir={profile}", *flags],
            stdin=subprocess.PIPE, stdout=subprocess.PIPE, start_new_session=True)
        try:
            tab = Tab(browser.stdin, browser.stdout)
            tab.open(f"http://127.0.0.1:{server.server_port}/")
            yield tab
        finally:
            os.killpg(browser.pid, signal.SIGKILL)
            browser.wait()
