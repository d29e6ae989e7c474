"""Drives Chromium itself, for what a page test can't show: real workers, real time and stalls."""
import contextlib, functools, http.server, itertools, json, os, select, signal, subprocess
import tempfile, threading, time


class Browser:
    def __init__(self, profile):
        (commands, self.to_browser), (self.from_browser, replies) = os.pipe(), os.pipe()
        program = os.environ.get("CHROME_PATH", "chromium")
        self.process = subprocess.Popen(
            ["bash", "-c", f'exec "$@" 3<&{commands} 4>&{replies}', "bash", program, "--headless",
             "--no-sandbox", "--remote-debugging-pipe", f"--user-data-dir={profile}"],
            pass_fds=(commands, replies), stderr=subprocess.DEVNULL, start_new_session=True)
        self.ids, self.unread = itertools.count(1), b""

    def ask(self, method, tab=None, **params):
        """The reply, or None if there's none within ten seconds."""
        message = {"id": next(self.ids), "method": method, "params": params}
        if tab:
            message["sessionId"] = tab
        os.write(self.to_browser, json.dumps(message).encode() + b"\0")
        while select.select([self.from_browser], [], [], 10)[0]:
            *replies, self.unread = (self.unread + os.read(self.from_browser, 1 << 16)).split(b"\0")
            for reply in map(json.loads, replies):
                if reply.get("id") == message["id"]:
                    return reply["result"]

    def open(self, url):
        target = self.ask("Target.createTarget", url=url)["targetId"]
        time.sleep(3)
        return self.ask("Target.attachToTarget", targetId=target, flatten=True)["sessionId"]

    def run(self, tab, script):
        reply = self.ask("Runtime.evaluate", tab, expression=script)
        assert reply is None or "exceptionDetails" not in reply, reply
        time.sleep(0.3)
        return reply and reply["result"].get("value", True)


class Quiet(http.server.SimpleHTTPRequestHandler):
    def log_message(self, *_):
        pass


@contextlib.contextmanager
def browsing(site):
    """A new browser, and the address at which the built site is served to it."""
    server = http.server.ThreadingHTTPServer(
        ("127.0.0.1", 0), functools.partial(Quiet, directory=site))
    threading.Thread(target=server.serve_forever, daemon=True).start()
    with tempfile.TemporaryDirectory(ignore_cleanup_errors=True) as profile:
        browser = Browser(profile)
        try:
            yield browser, f"http://127.0.0.1:{server.server_port}/"
        finally:
            os.killpg(browser.process.pid, signal.SIGKILL)
