#!/usr/bin/env python3
"""Checks that the built page plays again after Chromium has suspended its sound.

A page test can't reach the real AudioContext, so this drives Chromium by its debugging pipe.
"""
import contextlib, functools, http.server, json, os, shutil, subprocess, tempfile, threading, time

# Keeps the page's AudioContext, and the pitch and time of each of the flute's notes.
EAVESDROPPER = """
window.notes = [];
const start = OscillatorNode.prototype.start;
OscillatorNode.prototype.start = function (at) {
  if (this.type == "custom") notes.push([Math.round(69 + 12 * Math.log2(this.frequency.value / 440)), at]);
  start.call(this, at);
};
window.AudioContext = class extends AudioContext {
  constructor() { super(); window.audio = this; }
};
"""


class Tab:
    def __init__(self, chromium):
        self.chromium, self.unread, self.session, self.address = chromium, b"", None, None
        target = self.send("Target.createTarget", url="about:blank")["targetId"]
        self.session = self.send("Target.attachToTarget", targetId=target, flatten=True)["sessionId"]
        self.send("Page.enable")
        self.send("Page.addScriptToEvaluateOnNewDocument", source=EAVESDROPPER)

    def receive(self):
        while b"\0" not in self.unread:
            more = self.chromium.stdout.read(65536)
            assert more, "Chromium has gone"
            self.unread += more
        text, self.unread = self.unread.split(b"\0", 1)
        message = json.loads(text)
        if message.get("method") == "Page.frameNavigated":
            self.address = message["params"]["frame"]["url"]
        return message

    def send(self, method, **params):
        call = {"id": 1, "method": method, "params": params}
        if self.session:
            call["sessionId"] = self.session
        self.chromium.stdin.write(json.dumps(call).encode() + b"\0")
        while "id" not in (reply := self.receive()):
            pass
        assert "result" in reply, reply
        return reply["result"]

    def visit(self, address):
        assert "errorText" not in self.send("Page.navigate", url=address)
        while self.address != address:
            self.receive()

    def run(self, code):
        reply = self.send("Runtime.evaluate", expression=code, userGesture=True, awaitPromise=True,
                          returnByValue=True)
        assert "exceptionDetails" not in reply, reply
        return reply["result"].get("value")

    def wait_until(self, condition):
        deadline = time.monotonic() + 30
        while not self.run(f"Boolean({condition})"):
            assert time.monotonic() < deadline, f"waited in vain for: {condition}"
            time.sleep(0.05)

    def click(self, scope, label):
        found = (f"[...document.querySelectorAll('{scope} :is(button, [role=menuitem])')]"
                 f".find(it => it.checkVisibility() && it.textContent.trim().startsWith('{label}'))")
        self.wait_until(found)
        self.run(f"{found}.click()")


class QuietHandler(http.server.SimpleHTTPRequestHandler):
    def log_message(self, *_):
        pass


@contextlib.contextmanager
def open_tab(program, site):
    server = http.server.ThreadingHTTPServer(("127.0.0.1", 0), functools.partial(QuietHandler, directory=site))
    threading.Thread(target=server.serve_forever, daemon=True).start()
    with tempfile.TemporaryDirectory(ignore_cleanup_errors=True) as profile:
        # Chromium reads its pipe from descriptor 3, and writes it to 4.
        command = ["sh", "-c", 'exec "$@" 3<&0 4>&1 >/dev/null 2>&1', "sh", program, "--headless",
                   "--no-sandbox", "--mute-audio", "--remote-debugging-pipe", f"--user-data-dir={profile}"]
        with subprocess.Popen(command, stdin=subprocess.PIPE, stdout=subprocess.PIPE, bufsize=0) as chromium:
            try:
                tab = Tab(chromium)
                tab.visit(f"http://127.0.0.1:{server.server_port}/")
                yield tab
            finally:
                chromium.terminate()


def expect_after_interruption(tab, scope, label, beats_of_rest, pitches):
    tab.wait_until("audio.state == 'running'")
    interrupted_at = tab.run("audio.suspend().then(() => { notes = []; return audio.currentTime; })")
    tab.click(scope, label)
    tab.wait_until(f"notes.length >= {len(pitches)} && audio.currentTime > notes[0][1]")
    notes = tab.run("notes")
    assert [pitch for pitch, _ in notes[:len(pitches)]] == pitches, notes

    # The pace is 104, and the page puts off the beginning by a tenth of a second.
    assert round((notes[0][1] - interrupted_at - 0.1) * 104 / 60) == beats_of_rest, notes
    tab.click(scope, "Stop")


def check(tab):
    for side, song in [("first", "Auld Lang Syne"), ("second", "Row, Row, Row Your Boat")]:
        tab.click(f".family.side-{side}", "Songbook")
        tab.click(f".family.side-{side}", song)

    tab.click("#processional", "Hear the processional")
    tab.click("#processional", "Stop")
    expect_after_interruption(tab, "#processional", "Hear the processional", 3, [67, 72, 71, 72])

    tab.click(".family.side-first", "Type the notes")
    tab.wait_until("document.activeElement.matches('textarea')")
    tab.run("document.activeElement.select()")
    tab.send("Input.insertText", text="r:4 C4 E4 G4:2")
    tab.click("dialog", "Use these notes")
    tab.click("dialog", "Replace the tune")
    tab.wait_until("!document.querySelector('dialog[open]')")
    expect_after_interruption(tab, ".family.side-first", "Listen", 4, [60, 64, 67])

    # A piano key's note is no passage, so only playing it can wake the sound.
    tab.run("audio.suspend().then(() => { notes = []; })")
    tab.click(".family.side-second .piano", "C4")
    tab.wait_until("notes.length == 1 && audio.currentTime > notes[0][1]")
    assert tab.run("notes[0][0]") == 60


if __name__ == "__main__":
    found = os.environ.get("CHROME_PATH") or shutil.which("chromium")
    assert found, "this needs Chromium, on PATH or in CHROME_PATH"
    with open_tab(found, os.environ["SITE"]) as opened:
        check(opened)
