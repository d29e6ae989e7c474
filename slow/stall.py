#!/usr/bin/env python3
"""Checks that a pair which stalls the comparison doesn't keep the page from opening again.

A page test can't go on once its tab has stalled, so this drives Chromium itself.
Run it from the project's top: python3 slow/stall.py
"""
import functools, http.server, itertools, json, os, random, select, signal, subprocess
import sys, tempfile, threading, time


def tangle(seed):
    """Twelve carbons that are all bonded to one another, as SMILES."""
    rng, atoms = random.Random(seed), ["C"] * 12
    for ring, ends in enumerate(itertools.combinations(range(12), 2), start=10):
        mark = rng.choice("-=#")
        for end in ends:
            atoms[end] += f"{mark}%{ring}"
    return ".".join(atoms)


class Browser:
    def __init__(self, profile):
        (commands, self.to_browser), (self.from_browser, replies) = os.pipe(), os.pipe()
        program = os.environ.get("CHROME_PATH", "chromium")
        self.process = subprocess.Popen(
            ["bash", "-c", f'exec "$@" 3<&{commands} 4>&{replies}', "bash", program, "--headless",
             "--no-sandbox", "--remote-debugging-pipe", f"--user-data-dir={profile}"],
            pass_fds=(commands, replies), stderr=subprocess.DEVNULL, start_new_session=True)
        self.ids, self.unread = itertools.count(1), b""

    def ask(self, method, tab=None, **params):
        """The reply, or None if there's none within ten seconds."""
        message = {"id": next(self.ids), "method": method, "params": params}
        if tab:
            message["sessionId"] = tab
        os.write(self.to_browser, json.dumps(message).encode() + b"\0")
        while select.select([self.from_browser], [], [], 10)[0]:
            *replies, self.unread = (self.unread + os.read(self.from_browser, 1 << 16)).split(b"\0")
            for reply in map(json.loads, replies):
                if reply.get("id") == message["id"]:
                    return reply["result"]

    def open(self, url):
        target = self.ask("Target.createTarget", url=url)["targetId"]
        time.sleep(3)
        return self.ask("Target.attachToTarget", targetId=target, flatten=True)["sessionId"]

    def run(self, tab, script):
        reply = self.ask("Runtime.evaluate", tab, expression=script)
        assert reply is None or "exceptionDetails" not in reply, reply
        time.sleep(0.3)
        return reply and reply["result"].get("value", True)


def enter(browser, tab, side, smiles):
    """Returns None if the tab stalls."""
    browser.run(tab, f"""document.querySelector('[aria-label="SMILES for the {side}"]').click()""")
    browser.run(tab, f"""field = document.querySelector('dialog input'); field.value = '{smiles}'
        field.dispatchEvent(new InputEvent('input', {{ bubbles: true }}))""")
    return browser.run(tab, "field.form.requestSubmit()") and browser.run(tab, "true")


class Quiet(http.server.SimpleHTTPRequestHandler):
    def log_message(self, *_):
        pass


subprocess.run(["stet", "build"], check=True)
server = http.server.ThreadingHTTPServer(
    ("127.0.0.1", 0), functools.partial(Quiet, directory="site/tmp/site"))
threading.Thread(target=server.serve_forever, daemon=True).start()
url = f"http://127.0.0.1:{server.server_port}/"
with tempfile.TemporaryDirectory(ignore_cleanup_errors=True) as profile:
    browser = Browser(profile)
    try:
        tab = browser.open(url)
        browser.run(tab, "document.querySelector('[role=tab]').click()")
        assert enter(browser, tab, "catalog", tangle(1))
        assert not enter(browser, tab, "register", tangle(2)), "this pair no longer stalls"
        shown = browser.run(browser.open(url), "document.body.innerText")
    finally:
        os.killpg(browser.process.pid, signal.SIGKILL)

if not shown or "Recorded pairs" not in shown:
    sys.exit("FAILED: after a stall, the page doesn't open again")
print("passed: after a stall, the page opens again")
