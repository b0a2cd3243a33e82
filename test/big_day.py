#!/usr/bin/env python3
"""Times the built page in Chromium, on the day of 18,000 scans in hundreds.tests.

Playing the whole day again for each missing parcel or theory freezes the page. So each step is
held to a multiple of another that has no such work to do. The times are the page's CPU time,
which a busy machine changes little.
"""
import functools
import http.server
import json
import os
import shutil
import subprocess
import sys
import tempfile
import threading
import time

LOST = [f"P{bag * 20}" for bag in range(440) if bag % 11 < 4]


def big_day():
    lines = []
    for bag in range(440):
        truck, depot = f"TRUCK{bag // 22}", f"Depot {bag // 22}"
        is_short, is_over = bag % 11 < 4, bag % 11 == 4
        for parcel in range(bag * 20, bag * 20 + 20):
            lines.append(f"06:{parcel * 7 % 51:02} pack P{parcel} BAG{bag} Leeds")
            if not is_over and f"P{parcel}" not in LOST:
                lines.append(f"13:30 unpack P{parcel} BAG{bag} {depot}")
        lines += [
            f"07:00 pack BAG{bag} {truck} Leeds",
            f"12:40 unpack BAG{bag} {truck} {depot}",
            f"13:00 count BAG{bag} {20 - is_short + is_over} {depot}",
        ]
    return "\n".join(lines)


class QuietHandler(http.server.SimpleHTTPRequestHandler):
    def log_message(self, *_):
        pass


class Tab:
    """One tab of a headless Chromium, driven through its debugging pipe."""

    def __init__(self, chromium, profile, url):
        flags = ["--headless", "--remote-debugging-pipe", "--window-size=1440,900"]
        flags += [f"--user-data-dir={profile}"] + (["--no-sandbox"] if os.geteuid() == 0 else [])
        self.process = subprocess.Popen(
            ["sh", "-c", 'exec "$@" 3<&0 4>&1 >/dev/null 2>&1', "sh", chromium, *flags],
            stdin=subprocess.PIPE,
            stdout=subprocess.PIPE,
        )
        self.url, self.unread, self.session = url, b"", {}
        target = self.call("Target.createTarget", url="about:blank")
        self.session = self.call("Target.attachToTarget", flatten=True, **target)
        self.call("Performance.enable")

    def call(self, method, **params):
        request = {"id": 1, "method": method, "params": params, **self.session}
        self.process.stdin.write(json.dumps(request).encode() + b"\0")
        self.process.stdin.flush()
        while True:
            while b"\0" not in self.unread:
                self.unread += self.process.stdout.read1() or sys.exit("Chromium has gone.")
            message, self.unread = self.unread.split(b"\0", 1)
            reply = json.loads(message)
            if "id" in reply:
                return reply["result"] if "result" in reply else sys.exit(f"{method}: {reply}")

    def run(self, script):
        reply = self.call("Runtime.evaluate", expression=script, awaitPromise=True)
        if "exceptionDetails" in reply:
            sys.exit(f"{script[:80]}: {reply['result']}")
        return reply["result"].get("value")

    def wait_for(self, selector, count):
        deadline = time.monotonic() + 120
        while self.run(f"document.querySelectorAll('{selector}').length") != count:
            if time.monotonic() > deadline:
                sys.exit(f"The page never had {count} of {selector}.")
            time.sleep(0.05)
        self.run("new Promise(done => requestAnimationFrame(() => setTimeout(done)))")

    def cpu_time(self):
        metrics = self.call("Performance.getMetrics")["metrics"]
        return next(it["value"] for it in metrics if it["name"] == "ThreadTime")

    def open(self, log, missing):
        self.call("Page.navigate", url=f"{self.url}/icon.svg")
        self.wait_for("svg:root", 1)
        saved = json.dumps({"stet_version": 2, "log": log, "missing": missing})
        self.run(f"localStorage.setItem('inquiry', {json.dumps(saved)})")
        start = self.cpu_time()
        self.call("Page.navigate", url=self.url)
        self.wait_for(".chip", len(missing))
        return self.cpu_time() - start

    def click(self, target, then_selector, then_count):
        start = self.cpu_time()
        self.run(f"document.querySelector('{target}').click()")
        self.wait_for(then_selector, then_count)
        return self.cpu_time() - start

    def close(self):
        self.process.stdin.close()
        self.process.wait()


def measure(tab):
    """Returns what was timed, with each one's time and the most that it may take."""
    log = big_day()
    open_one = tab.open(log, LOST[:1])
    open_all = tab.open(log, LOST)
    remove = tab.click(".chip-remove", ".chip", len(LOST) - 1)
    tab.click("[role=tab]:nth-of-type(3)", ".suggestion", 40)
    keeps = [tab.click('[aria-label^="Keep "]', ".trial", kept) for kept in range(1, 31)]

    # One pause to collect garbage mustn't fail it, so the best of the last three counts.
    return [
        ("Opening with 160 missing", open_all, 3 * open_one),
        ("Removing one", remove, 2 * open_one),
        ("The 30th Keep", min(keeps[-3:]), 2 * keeps[0]),
    ]


def main():
    names = [os.environ.get("CHROME"), os.environ.get("CHROME_PATH"), "chromium", "google-chrome"]
    chromium = next(filter(None, map(shutil.which, filter(None, names))), None)
    if chromium is None:
        sys.exit("This needs Chromium, on PATH or in CHROME_PATH.")

    handler = functools.partial(QuietHandler, directory=os.environ["SITE"])
    server = http.server.ThreadingHTTPServer(("127.0.0.1", 0), handler)
    threading.Thread(target=server.serve_forever, daemon=True).start()
    with tempfile.TemporaryDirectory(ignore_cleanup_errors=True) as profile:
        tab = Tab(chromium, profile, f"http://127.0.0.1:{server.server_port}")
        try:
            steps = measure(tab)
        finally:
            tab.close()

    for name, taken, most in steps:
        print(f"{name} took {taken:.2f} s, and may take {most:.2f} s.")
    sys.exit(any(taken > most for _, taken, most in steps))


if __name__ == "__main__":
    main()
