"""Drives one tab of Chromium through its debugging pipe."""
import contextlib
import json
import os
import select
import subprocess
import tempfile
import time


class Tab:
    def __init__(self, process):
        self.process, self.unread, self.calls, self.session = process, b"", 0, {}
        target = self.call("Target.createTarget", url="about:blank")
        self.session = self.call("Target.attachToTarget", **target, flatten=True)

    def call(self, method, **params):
        self.calls += 1
        request = {"id": self.calls, "method": method, "params": params, **self.session}
        self.process.stdin.write(json.dumps(request).encode() + b"\0")
        while (reply := self.receive()).get("id") != self.calls:
            pass
        assert "result" in reply, (method, reply)
        return reply["result"]

    def receive(self):
        while b"\0" not in self.unread:
            assert select.select([self.process.stdout], [], [], 30)[0], "Chromium didn't answer."
            more = self.process.stdout.read(1 << 16)
            assert more, "Chromium has stopped."
            self.unread += more
        message, self.unread = self.unread.split(b"\0", 1)
        return json.loads(message)

    def evaluate(self, script):
        return self.call("Runtime.evaluate", expression=script, returnByValue=True)["result"].get("value")

    def texts(self, selector):
        return self.evaluate(f"{all_of(selector)}.map(it => it.textContent)") or []

    def wait_for(self, selector, text=""):
        for _ in range(200):
            if any(text in shown for shown in self.texts(selector)):
                return
            time.sleep(0.1)
        raise AssertionError((selector, text, self.texts("body")))

    def click(self, selector):
        self.wait_for(selector)
        self.evaluate(f"{all_of(selector)}[0].click()")

    def press(self, selector):
        """Uses the mouse. A question that a menu item asks closes at once if a script clicked it."""
        self.wait_for(selector)
        time.sleep(0.6)  # A quicker press could be taken for the rest of a double click.
        box = self.evaluate(f"{all_of(selector)}[0].getBoundingClientRect().toJSON()")
        place = {"x": box["x"] + box["width"] / 2, "y": box["y"] + box["height"] / 2}
        for step in ["mousePressed", "mouseReleased"]:
            self.call("Input.dispatchMouseEvent", type=step, **place, button="left", clickCount=1)

    def type(self, selector, text):
        self.wait_for(selector)
        self.evaluate(f"{all_of(selector)}[0].focus(); document.activeElement.select()")
        self.call("Input.insertText", text=text)


def all_of(selector):
    return f"[...document.querySelectorAll({json.dumps(selector)})]"


@contextlib.contextmanager
def open_tab(client, path):
    """Opens a screen as whoever `client` is signed in as."""
    with tempfile.TemporaryDirectory(ignore_cleanup_errors=True) as profile:
        chromium = [os.environ.get("CHROME_PATH") or "chromium", f"--user-data-dir={profile}"]
        chromium += ["--headless", "--no-sandbox", "--remote-debugging-pipe", "--window-size=1280,900"]
        pipes = {"stdin": subprocess.PIPE, "stdout": subprocess.PIPE, "bufsize": 0}
        process = subprocess.Popen(["sh", "-c", 'exec "$@" 3<&0 4>&1 >/dev/null 2>&1', "sh", *chromium], **pipes)
        try:
            tab, origin = Tab(process), f"http://127.0.0.1:{client.port}"
            for cookie in client.cookie.split("; "):
                name, value = cookie.split("=", 1)
                tab.call("Network.setCookie", name=name, value=value, url=origin)
            tab.call("Page.navigate", url=origin + path)
            tab.wait_for(".toasts:popover-open")  # The page's script has started, so it hears clicks.
            yield tab
        finally:
            process.terminate()
            process.wait()
