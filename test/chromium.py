"""Opens the built site in Chromium, and drives it through the DevTools pipe."""
import functools
import http.server
import json
import os
import shutil
import signal
import subprocess
import tempfile
import threading

# Each key that isn't a letter has its code, and the number that Chromium knows it by.
KEYS = {" ": ("Space", 32), "Escape": ("Escape", 27), "Enter": ("Enter", 13), "Tab": ("Tab", 9),
        "Shift": ("ShiftLeft", 16), "CapsLock": ("CapsLock", 20), "NumLock": ("NumLock", 144),
        "AltGraph": ("AltRight", 225), "ArrowLeft": ("ArrowLeft", 37), "F2": ("F2", 113),
        "AudioVolumeUp": ("AudioVolumeUp", 175)}


class SiteHandler(http.server.SimpleHTTPRequestHandler):
    def log_message(self, *_):
        pass


def find_browser():
    names = [os.environ.get("CHROME"), os.environ.get("CHROME_PATH"), "chromium",
             "chromium-browser", "google-chrome", "chrome-headless-shell"]
    for name in names:
        if name and shutil.which(name):
            return name
    raise RuntimeError("Chromium wasn't found. Put it on PATH, or set CHROME_PATH.")


class Chromium:
    def __init__(self, site):
        handler = functools.partial(SiteHandler, directory=site)
        self.server = http.server.ThreadingHTTPServer(("127.0.0.1", 0), handler)
        threading.Thread(target=self.server.serve_forever, daemon=True).start()
        self.profile = tempfile.mkdtemp()
        flags = ["--headless", "--remote-debugging-pipe", "--mute-audio", "--no-first-run",
                 "--disable-gpu", "--disable-background-networking", "--disable-dev-shm-usage",
                 f"--user-data-dir={self.profile}"]
        if os.geteuid() == 0:
            flags.append("--no-sandbox")  # Chromium won't start as root without it.

        # The pipe is descriptors 3 and 4.
        self.process = subprocess.Popen(
            ["sh", "-c", 'exec "$@" 3<&0 4>&1 </dev/null >/dev/null 2>&1', "sh", find_browser(),
             *flags],
            stdin=subprocess.PIPE, stdout=subprocess.PIPE, start_new_session=True)
        self.unread = b""
        self.last_id = 0
        self.target = self.session = None

    def close(self):
        os.killpg(self.process.pid, signal.SIGKILL)
        self.process.communicate()
        self.server.shutdown()
        self.server.server_close()
        shutil.rmtree(self.profile, ignore_errors=True)

    def call(self, method, **params):
        self.last_id += 1
        request = {"id": self.last_id, "method": method, "params": params}
        if not method.startswith("Target."):
            request["sessionId"] = self.session
        self.process.stdin.write(json.dumps(request).encode() + b"\0")
        self.process.stdin.flush()
        while (reply := self.receive()).get("id") != self.last_id:
            pass
        if "error" in reply:
            raise RuntimeError(f"{method}: {reply['error']}")
        return reply["result"]

    def receive(self):
        while b"\0" not in self.unread:
            more = self.process.stdout.read1(1 << 20)
            if not more:
                raise RuntimeError("Chromium has quit.")
            self.unread += more
        message, self.unread = self.unread.split(b"\0", 1)
        return json.loads(message)

    def open(self, address, setup):
        """Replaces the tab with one that runs `setup` before the page's own script."""
        previous = self.target
        self.target = self.call("Target.createTarget", url="about:blank")["targetId"]
        if previous:
            self.call("Target.closeTarget", targetId=previous)
        attached = self.call("Target.attachToTarget", targetId=self.target, flatten=True)
        self.session = attached["sessionId"]
        self.call("Emulation.setFocusEmulationEnabled", enabled=True)
        self.call("Page.enable")
        self.call("Page.addScriptToEvaluateOnNewDocument", source=setup)
        self.call("Page.navigate", url=f"http://127.0.0.1:{self.server.server_port}{address}")
        self.wait_for("document.activeElement?.id === 'game'")

    def run(self, code):
        reply = self.call("Runtime.evaluate", expression=code, awaitPromise=True,
                          returnByValue=True)
        if "exceptionDetails" in reply:
            raise RuntimeError(f"{code}: {reply['result'].get('description')}")
        return reply["result"].get("value")

    def wait_for(self, condition):
        self.run(f"""(async () => {{
            for (let tries = 0; !({condition}); tries++) {{
                if (tries === 6000) throw new Error("It never came true.")
                await new Promise(wake => setTimeout(wake, 10))
            }}
        }})()""")

    def press(self, key, code=None):
        """`code` says where the key is, if that's not where an American keyboard has it."""
        usual_code, number = KEYS.get(key, (f"Key{key.upper()}", 0))
        for kind in ["keyDown", "keyUp"]:
            self.call("Input.dispatchKeyEvent", type=kind, key=key, code=code or usual_code,
                      windowsVirtualKeyCode=number)

    def wait_for_drawing(self):
        self.run("new Promise(drawn => requestAnimationFrame(() => requestAnimationFrame(drawn)))")

    def text(self, selector):
        self.wait_for_drawing()
        return self.run(f"document.querySelector({json.dumps(selector)}).textContent")
