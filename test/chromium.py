"""Drives the built page in Chromium, for what Stet's test tabs can't do: the back/forward cache,
forced colors, and clicks that land on whatever has come under the pointer."""
import functools
import http.server
import json
import os
import shutil
import subprocess
import tempfile
import threading
import time
import unittest
from pathlib import Path

# Ann, Ben, Cy and Di at their plan. A test in app.tests checks that it's what the page saves today.
SAVE = Path(__file__).parent / "family.json"


def family(budgets=(2000, 2000, 240, 2000), stage="answered", bills=(), slip="blank"):
    """A save in which all love the garden party, and have no fares. A word is a name and "!"."""
    gathering = json.loads(SAVE.read_text())["gathering"]
    papers = [seat["answered"] for seat in gathering["seats"]]
    for paper, budget in zip(papers, budgets):
        paper["answers"]["budget"] = budget
    gathering["seats"] = [stage if stage == "empty" else {stage: paper} for paper in papers]
    if bills:
        gathering["kitty"] = {
            "bills": [
                {"description": description, "amount": amount, "paid_by": {"sibling": payer}}
                for description, amount, payer in bills
            ],
            "accounts": [
                {"slip": slip if slip == "blank" else {slip: {"fare": 0, "limit": budget}}}
                for budget in budgets
            ],
        }
    return {"gathering": gathering}


class Site(http.server.SimpleHTTPRequestHandler):
    def log_message(self, *_):
        pass


class Chromium:
    """Speaks the DevTools protocol, over the pipes that Chromium expects as files 3 and 4."""

    def __init__(self, profile):
        program = os.environ.get("CHROME_PATH") or shutil.which("chromium") or "google-chrome"
        flags = ["--headless", "--no-sandbox", "--remote-debugging-pipe", f"--user-data-dir={profile}"]
        self.process = subprocess.Popen(
            ["sh", "-c", 'exec "$@" 3<&0 4>&1 </dev/null >/dev/null 2>&1', "sh", program, *flags],
            stdin=subprocess.PIPE,
            stdout=subprocess.PIPE,
        )
        self.unread, self.last_id = b"", 0

    def send(self, method, session=None, **params):
        self.last_id += 1
        message = {"id": self.last_id, "method": method, "params": params}
        if session:
            message["sessionId"] = session
        self.process.stdin.write(json.dumps(message).encode() + b"\0")
        self.process.stdin.flush()
        return self.last_id

    def call(self, method, session=None, **params):
        sent = self.send(method, session, **params)
        while True:
            while b"\0" not in self.unread:
                more = self.process.stdout.read1()
                assert more, "Chromium has gone"
                self.unread += more
            text, self.unread = self.unread.split(b"\0", 1)
            message = json.loads(text)
            if message.get("method") == "Page.javascriptDialogOpening":  # "Leave site?"
                self.send("Page.handleJavaScriptDialog", message["sessionId"], accept=True)
            elif message.get("id") == sent:
                if "error" in message:
                    raise RuntimeError(f"{method}: {message['error']}")
                return message["result"]

    def close(self):
        self.send("Browser.close")
        self.process.communicate()


class Tab:
    def __init__(self, chromium, address):
        self.address = address
        self.target = chromium.call("Target.createTarget", url="about:blank")["targetId"]
        session = chromium.call("Target.attachToTarget", targetId=self.target, flatten=True)
        self.call = functools.partial(chromium.call, session=session["sessionId"])
        self.call("Page.enable")
        self.call("Emulation.setScrollbarsHidden", hidden=True)
        self.resize(1280, 800)
        self.set_media({})

    def resize(self, width, height):
        self.call("Emulation.setDeviceMetricsOverride", width=width, height=height, deviceScaleFactor=1, mobile=False)

    def set_media(self, features):
        features = {"prefers-reduced-motion": "reduce", **features}
        self.call("Emulation.setEmulatedMedia", features=[{"name": k, "value": v} for k, v in features.items()])

    def run(self, script):
        reply = self.call("Runtime.evaluate", expression=script, returnByValue=True, awaitPromise=True)
        if "exceptionDetails" in reply:
            raise RuntimeError(f"{script}: {reply['result']}")
        return reply["result"].get("value")

    def wait_until(self, script):
        deadline = time.monotonic() + 30
        while True:
            try:
                if value := self.run(script):
                    return value
            except RuntimeError:  # It's between two documents.
                pass
            assert time.monotonic() < deadline, f"never true: {script}\n{self.text()}"
            time.sleep(0.02)

    def wait_for(self, path):
        self.wait_until(f"location.pathname == '{path}' && document.readyState == 'complete'")
        if path == "/":
            self.wait_until("!!document.querySelector('h1')")

    def visit(self, path):
        self.call("Page.navigate", url=self.address + path)
        self.wait_for(path)

    def go(self, steps, to):
        """Presses Back for -1, or Forward for 1."""
        history = self.call("Page.getNavigationHistory")
        self.call("Page.navigateToHistoryEntry", entryId=history["entries"][history["currentIndex"] + steps]["id"])
        self.wait_for(to)

    def text(self):
        return self.run("document.body.innerText")

    def texts(self, selector):
        return self.run(f"[...document.querySelectorAll({json.dumps(selector)})].map(it => it.innerText)")

    def middle_of(self, element):
        """Waits for a script to give an element, and brings that into sight."""
        return self.wait_until(f"""(element => {{
            element?.scrollIntoView({{ block: 'nearest' }})
            const box = element?.getBoundingClientRect()
            return box && {{ x: box.x + box.width / 2, y: box.y + box.height / 2 }}
        }})({element})""")

    def find(self, label):
        """The middle of the control that has this label, or whose label's first line it is."""
        controls = "(document.querySelector('dialog[open]') ?? document).querySelectorAll('button, label, input')"
        words = r"it.ariaLabel ?? (it.querySelector('strong') ?? it).innerText.split('\n')[0].trim()"
        return self.middle_of(f"[...{controls}].find(it => ({words}) == {json.dumps(label)})")

    def picture(self, selector=None, index=0):
        """How light a match is, or the window, at 48 by 48 points. The pointer and the focus are put aside."""
        self.call("Input.dispatchMouseEvent", type="mouseMoved", x=0, y=0)
        self.run("document.activeElement.blur()")
        box = "{ x: 0, y: 0, width: innerWidth, height: innerHeight }"
        if selector:
            element = f"document.querySelectorAll({json.dumps(selector)})[{index}]"
            self.middle_of(element)
            box = f"{element}.getBoundingClientRect()"
        png = self.call("Page.captureScreenshot")["data"]
        return self.run(f"""(async () => {{
            const {{ x, y, width, height }} = {box}
            const image = await createImageBitmap(new Blob([Uint8Array.from(atob('{png}'), it => it.charCodeAt())]))
            const pen = new OffscreenCanvas(48, 48).getContext('2d')
            pen.imageSmoothingQuality = 'high'
            pen.drawImage(image, x, y, width, height, 0, 0, 48, 48)
            const rgba = pen.getImageData(0, 0, 48, 48).data
            return Array.from({{ length: 48 * 48 }}, (_, i) => 0.2 * rgba[4 * i] + 0.7 * rgba[4 * i + 1] + 0.1 * rgba[4 * i + 2])
        }})()""")

    def click_at(self, point, count=1, **details):
        for kind in ["mousePressed", "mouseReleased"]:
            self.call("Input.dispatchMouseEvent", type=kind, button="left", clickCount=count, **point, **details)

    def click(self, label):
        self.click_at(self.find(label))
        self.run("new Promise(requestAnimationFrame)")

    def type(self, label, text):
        self.click(label)
        self.run("document.activeElement.select()")
        self.call("Input.insertText", text=text)

    def open_as(self, name):
        self.click(name)
        self.type("Your secret word", f"{name}!")
        self.click(f"I’m {name}")


class PageTest(unittest.TestCase):
    @classmethod
    def setUpClass(cls):
        handler = functools.partial(Site, directory=os.environ["SITE"])
        server = http.server.ThreadingHTTPServer(("127.0.0.1", 0), handler)
        threading.Thread(target=server.serve_forever, daemon=True).start()
        cls.address = f"http://127.0.0.1:{server.server_port}"
        profile = cls.enterClassContext(tempfile.TemporaryDirectory(ignore_cleanup_errors=True))
        cls.chromium = Chromium(profile)
        cls.addClassCleanup(cls.chromium.close)
        cls.tab = None

    def open_family(self, saved):
        """Opens the page on a save, in a tab that has come to it from another address."""
        if self.tab:
            self.chromium.call("Target.closeTarget", targetId=self.tab.target)
        tab = type(self).tab = Tab(self.chromium, self.address)
        tab.visit("/icon.svg")
        tab.run(f"localStorage.setItem('party', {json.dumps(json.dumps(saved))})")
        tab.visit("/")
        return tab
