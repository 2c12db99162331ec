"""Opens SVG files in Chromium, and prints them with the dialog's settings left as they come."""
import base64
import contextlib
import itertools
import json
import os
import pathlib
import shutil
import subprocess
import sys
import tempfile

# In millimetres, shorter side first.
PAPERS = {"A4": (210, 297), "Letter": (215.9, 279.4)}


class Browser:
    """Speaks the DevTools protocol, whose messages each end with a zero byte."""

    def __init__(self, process, folder):
        self.process, self.folder = process, folder
        self.ids, self.unread = itertools.count(1), b""

    def wait_for(self, is_wanted):
        while True:
            while b"\0" not in self.unread:
                chunk = self.process.stdout.read1(1 << 20)
                assert chunk, "Chromium has stopped"
                self.unread += chunk
            text, self.unread = self.unread.split(b"\0", 1)
            if is_wanted(message := json.loads(text)):
                return message

    def call(self, method, tab=None, **params):
        request = {"id": next(self.ids), "method": method, "params": params}
        if tab:
            request["sessionId"] = tab
        self.process.stdin.write(json.dumps(request).encode() + b"\0")
        self.process.stdin.flush()
        reply = self.wait_for(lambda message: message.get("id") == request["id"])
        assert "result" in reply, reply
        return reply["result"]

    def open(self, svg):
        """Returns a tab that has finished loading the picture."""
        file = pathlib.Path(self.folder, f"{next(self.ids)}.svg")
        file.write_text(svg, encoding="utf-8")
        target = self.call("Target.createTarget", url="about:blank")["targetId"]
        tab = self.call("Target.attachToTarget", targetId=target, flatten=True)["sessionId"]
        self.call("Page.navigate", tab, url=file.as_uri())
        loaded = "new Promise(done => document.readyState == 'complete' ? done() : onload = done)"
        self.evaluate(tab, loaded)
        return tab

    def evaluate(self, tab, expression):
        options = {"awaitPromise": True, "returnByValue": True}
        reply = self.call("Runtime.evaluate", tab, expression=expression, **options)
        assert "exceptionDetails" not in reply, reply
        return reply["result"].get("value")

    def print(self, tab, paper, is_landscape):
        width, height = (side / 25.4 for side in PAPERS[paper])
        settings = {"paperWidth": width, "paperHeight": height, "landscape": is_landscape}
        return base64.b64decode(self.call("Page.printToPDF", tab, **settings)["data"])


@contextlib.contextmanager
def chromium():
    """Skips the script on a machine that has no Chromium."""
    program = shutil.which("chromium")
    if not program:
        pathlib.Path(os.environ["SKIP_FILE"]).write_text("it needs Chromium")
        sys.exit()
    with tempfile.TemporaryDirectory(ignore_cleanup_errors=True) as folder:
        # It takes requests on descriptor 3 and replies on 4. Its sandbox won't start under root,
        # and it opens only our own pictures.
        command = ["sh", "-c", 'exec timeout 300 "$@" 3<&0 4>&1 >/dev/null 2>&1', "sh", program]
        command += ["--headless", "--no-sandbox", "--remote-debugging-pipe"]
        command += [f"--user-data-dir={folder}/profile"]
        with subprocess.Popen(command, stdin=subprocess.PIPE, stdout=subprocess.PIPE) as process:
            try:
                browser = Browser(process, folder)
                yield browser
                browser.call("Browser.close")
                process.wait()
            finally:
                process.terminate()
