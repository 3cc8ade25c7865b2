#!/usr/bin/env python3
"""The throttle when the window loses the focus, and when a finger's long press asks for a menu.

A page test has no step for either, so this drives the built page in Chromium. The keys, the finger
and the loss of focus are real. Headless Chromium asks for no menu, so that event is made here.
"""
import fcntl
import functools
import http.server
import json
import os
import shutil
import subprocess
import tempfile
import threading
import time

PATIENCE_SECONDS = 60


class QuietHandler(http.server.SimpleHTTPRequestHandler):
    def log_message(self, *_):
        pass


def serve(folder):
    handler = functools.partial(QuietHandler, directory=folder)
    server = http.server.ThreadingHTTPServer(("127.0.0.1", 0), handler)
    threading.Thread(target=server.serve_forever, daemon=True).start()
    return f"http://127.0.0.1:{server.server_port}/"


class Tab:
    """Chromium takes commands on descriptor 3 and replies on 4, with a zero byte after each."""

    def __init__(self, profile):
        (commands, self.commands), (self.replies, replies) = os.pipe(), os.pipe()

        def connect():
            ends = [fcntl.fcntl(end, fcntl.F_DUPFD, 10) for end in (commands, replies)]
            os.dup2(ends[0], 3)
            os.dup2(ends[1], 4)

        names = [os.environ.get("CHROME_PATH", ""), "chromium", "chromium-browser", "google-chrome"]
        program = next(filter(None, map(shutil.which, names)))
        flags = ["--headless", "--remote-debugging-pipe", f"--user-data-dir={profile}"]
        if os.geteuid() == 0:
            flags.append("--no-sandbox")  # Chromium won't start as root with its sandbox.
        self.browser = subprocess.Popen(
            [program, *flags], preexec_fn=connect, close_fds=False, stderr=subprocess.DEVNULL
        )
        os.close(commands)
        os.close(replies)

        self.unread, self.count, self.session = b"", 0, {}
        target = self.send("Target.createTarget", url="about:blank")
        self.session = self.send("Target.attachToTarget", flatten=True, **target)

    def send(self, method, **params):
        self.count += 1
        command = {"id": self.count, "method": method, "params": params, **self.session}
        os.write(self.commands, json.dumps(command).encode() + b"\0")
        while True:
            while b"\0" not in self.unread:
                more = os.read(self.replies, 1 << 16)
                assert more, "Chromium has gone"
                self.unread += more
            text, self.unread = self.unread.split(b"\0", 1)
            reply = json.loads(text)
            if reply.get("id") == self.count:
                assert "result" in reply, reply
                return reply["result"]

    def run(self, script):
        reply = self.send("Runtime.evaluate", expression=script, returnByValue=True)
        assert "exceptionDetails" not in reply, reply
        return reply["result"].get("value")

    def close(self):
        os.close(self.commands)
        self.browser.wait()


def expect_text(tab, selector, words):
    deadline = time.monotonic() + PATIENCE_SECONDS
    while (shown := tab.run(f"document.querySelector('{selector}')?.textContent")) != words:
        assert time.monotonic() < deadline, f"{selector} says {shown!r}, and not {words!r}"
        time.sleep(0.02)


# The hint shows that the setting isn't one that she has chosen while riding alone.
def expect_throttle(tab, percent):
    expect_text(tab, ".setting strong", f"Throttle {percent}%")
    expect_text(tab, ".hint", "Further right is faster. Let go to coast.")


def nine(tab, event):
    tab.send("Input.dispatchKeyEvent", type=event, key="9", code="Digit9")


def check(tab, address):
    tab.send("Emulation.setDeviceMetricsOverride", width=390, height=760, deviceScaleFactor=1, mobile=True)
    tab.send("Emulation.setTouchEmulationEnabled", enabled=True)
    tab.send("Emulation.setFocusEmulationEnabled", enabled=True)
    tab.send("Page.navigate", url=address)
    expect_text(tab, ".hint", "Press and hold to take over. Further right is faster.")

    # A window loses the focus to a frame inside it just as it does to another window.
    nine(tab, "keyDown")
    expect_throttle(tab, 100)
    tab.run("document.body.appendChild(document.createElement('iframe')).contentWindow.focus()")
    expect_throttle(tab, 0)
    nine(tab, "keyUp")
    tab.run("window.focus(); document.querySelector('iframe').remove()")

    tab.send("Input.dispatchTouchEvent", type="touchStart", touchPoints=[{"x": 130, "y": 450}])
    expect_throttle(tab, 33)
    nine(tab, "keyDown")
    expect_throttle(tab, 100)
    long_press = "new PointerEvent('contextmenu', { pointerType: 'touch', bubbles: true })"
    tab.run(f"document.querySelector('canvas').dispatchEvent({long_press})")
    expect_throttle(tab, 33)
    tab.send("Input.dispatchTouchEvent", type="touchEnd", touchPoints=[])
    expect_throttle(tab, 0)


if __name__ == "__main__":
    with tempfile.TemporaryDirectory(ignore_cleanup_errors=True) as profile:
        tab = Tab(profile)
        try:
            check(tab, serve(os.environ["SITE"]))
        finally:
            tab.close()
