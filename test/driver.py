"""Serves the built site, and drives Chromium through the DevTools pipe, for the scripts here."""
import contextlib, fcntl, functools, http.server, json, os, select, shutil, signal, subprocess
import sys, threading, time

CHROMIUM = os.environ.get("CHROME_PATH") or shutil.which("chromium")
PATIENCE = 30  # In seconds.


class Tab:
    def __init__(self, commands, replies):
        self.commands, self.replies = commands, replies
        self.sent, self.unread, self.session = 0, b"", {}
        target = self.call("Target.createTarget", url=f"http://localhost:{server.server_port}/")
        self.session = self.call("Target.attachToTarget", flatten=True, **target)

    def call(self, method, **params):
        self.sent += 1
        command = {"id": self.sent, "method": method, "params": params, **self.session}
        os.write(self.commands, json.dumps(command).encode() + b"\0")
        while True:
            while b"\0" not in self.unread:
                assert select.select([self.replies], [], [], PATIENCE)[0], f"no reply to {method}"
                received = os.read(self.replies, 65536)
                assert received, "Chromium has stopped"
                self.unread += received
            message, self.unread = self.unread.split(b"\0", 1)
            reply = json.loads(message)
            if reply.get("id") == self.sent:
                return reply.get("result", {})

    def find(self, label, then=""):
        """Waits for the control that has this label."""
        expression = f"""(found => found && (found{then}, true))(
            [...document.querySelectorAll("button, input")]
              .find(it => (it.ariaLabel ?? it.textContent).trim() == {json.dumps(label)}))"""
        deadline = time.monotonic() + PATIENCE
        while not self.call("Runtime.evaluate", expression=expression).get("result", {}).get("value"):
            assert time.monotonic() < deadline, f"the page doesn't have {label}"
            time.sleep(0.1)

    def click(self, *labels):
        for label in labels:
            self.find(label, then=".click()")


def evaluate(tab, expression):
    return tab.call("Runtime.evaluate", expression=expression).get("result", {})


def wait_until(is_done, what):
    deadline = time.monotonic() + PATIENCE
    while not is_done():
        assert time.monotonic() < deadline, f"gave up waiting for {what}"
        time.sleep(0.02)


@contextlib.contextmanager
def browser(profile):
    """Opens the page, and afterward kills the browser with no chance to write anything."""
    (its_commands, commands), (replies, its_replies) = os.pipe(), os.pipe()

    def connect():  # Chromium reads descriptor 3, and writes to 4.
        ends = [fcntl.fcntl(end, fcntl.F_DUPFD, 5) for end in (its_commands, its_replies)]
        os.dup2(ends[0], 3)
        os.dup2(ends[1], 4)

    flags = ["--headless", "--no-sandbox", "--remote-debugging-pipe", f"--user-data-dir={profile}"]
    process = subprocess.Popen(
        [CHROMIUM, "--disable-background-networking", *flags],
        preexec_fn=connect, close_fds=False, start_new_session=True, stderr=subprocess.DEVNULL,
    )
    try:
        yield Tab(commands, replies)
    finally:
        os.killpg(process.pid, signal.SIGKILL)
        process.wait()


if not CHROMIUM:
    with open(os.environ["SKIP_FILE"], "w") as reason:
        reason.write("This needs Chromium.")
    sys.exit()

files = functools.partial(http.server.SimpleHTTPRequestHandler, directory=os.environ["SITE"])
server = http.server.ThreadingHTTPServer(("localhost", 0), files)
threading.Thread(target=server.serve_forever, daemon=True).start()
