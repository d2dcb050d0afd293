"""Serves the built site, and drives Chromium through the DevTools pipe, for the scripts here."""
import atexit, contextlib, fcntl, functools, http.server, json, os, pathlib, select, shutil, signal
import subprocess, sys, tempfile, threading, time

CHROMIUM = os.environ.get("CHROME_PATH") or shutil.which("chromium")
PATIENCE = 30  # In seconds.

# Each script has a folder of its own, which goes when it ends. All its browsers share the profile.
FOLDER = pathlib.Path(tempfile.mkdtemp())
PROFILE = FOLDER / "profile"
atexit.register(shutil.rmtree, FOLDER, ignore_errors=True)


class Tab:
    def __init__(self, commands, replies):
        self.commands, self.replies = commands, replies
        self.sent, self.unread, self.session = 0, b"", {}
        target = self.call("Target.createTarget", url=f"http://localhost:{server.server_port}/")
        self.session = self.call("Target.attachToTarget", flatten=True, **target)

    def call(self, method, **params):
        self.sent += 1
        command = {"id": self.sent, "method": method, "params": params, **self.session}
        os.write(self.commands, json.dumps(command).encode() + b"\0")
        while True:
            while b"\0" not in self.unread:
                assert select.select([self.replies], [], [], PATIENCE)[0], f"no reply to {method}"
                received = os.read(self.replies, 65536)
                assert received, "Chromium has stopped"
                self.unread += received
            message, self.unread = self.unread.split(b"\0", 1)
            reply = json.loads(message)
            if reply.get("id") == self.sent:
                return reply.get("result", {})

    def evaluate(self, expression):
        """Gives a script's value, or None if it has none."""
        return self.result_of(expression).get("value")

    def result_of(self, expression):
        reply = self.call("Runtime.evaluate", expression=expression)
        assert "exceptionDetails" not in reply, reply["exceptionDetails"]
        return reply.get("result", {})

    def find(self, label, then=""):
        """Waits for the control that has this label."""
        expression = f"""(found => found && (found{then}, true))(
            [...document.querySelectorAll("button, input")]
              .find(it => (it.ariaLabel ?? it.textContent).trim() == {json.dumps(label)}))"""
        wait_until(lambda: self.evaluate(expression), f"the page to have {label}")

    def click(self, *labels):
        for label in labels:
            self.find(label, then=".click()")

    def resize(self, width, height, is_phone=False):
        size = {"width": width, "height": height, "deviceScaleFactor": 1, "mobile": is_phone}
        self.call("Emulation.setDeviceMetricsOverride", **size)

    def open_line(self, name, geojson):
        """Gives a file to Open my line, which has to be showing."""
        path = FOLDER / name
        path.write_text(json.dumps(geojson))
        self.find("Open my line")
        field = self.result_of("document.querySelector('input[type=file]')")["objectId"]
        self.call("DOM.setFileInputFiles", files=[str(path)], objectId=field)


def wait_until(is_done, what):
    deadline = time.monotonic() + PATIENCE
    while not is_done():
        assert time.monotonic() < deadline, f"gave up waiting for {what}"
        time.sleep(0.02)


@contextlib.contextmanager
def browser():
    """Opens the page, and afterward kills the browser with no chance to write anything."""
    (its_commands, commands), (replies, its_replies) = os.pipe(), os.pipe()

    def connect():  # Chromium reads descriptor 3, and writes to 4.
        ends = [fcntl.fcntl(end, fcntl.F_DUPFD, 5) for end in (its_commands, its_replies)]
        os.dup2(ends[0], 3)
        os.dup2(ends[1], 4)

    flags = ["--headless", "--no-sandbox", "--remote-debugging-pipe", f"--user-data-dir={PROFILE}"]
    process = subprocess.Popen(
        [CHROMIUM, "--disable-background-networking", *flags],
        preexec_fn=connect, close_fds=False, start_new_session=True, stderr=subprocess.DEVNULL,
    )
    try:
        yield Tab(commands, replies)
    finally:
        os.killpg(process.pid, signal.SIGKILL)
        process.wait()


if not CHROMIUM:
    with open(os.environ["SKIP_FILE"], "w") as reason:
        reason.write("This needs Chromium.")
    sys.exit()

files = functools.partial(http.server.SimpleHTTPRequestHandler, directory=os.environ["SITE"])
server = http.server.ThreadingHTTPServer(("localhost", 0), files)
threading.Thread(target=server.serve_forever, daemon=True).start()
