#!/usr/bin/env python3
"""Prints scores from Chromium, and checks that the paper gets all that the screen has.

A scene can't do this, since its paper is as wide as its window and isn't split into sheets.
"""
import json
import os
import random
import shutil
import subprocess

from ensemble import SEATS, URL, gather, start, wait_for, wait_until_up

# In inches. Chromium rounds a margin down to whole points.
A4, LETTER = (8.27, 11.69), (8.5, 11)
MARGIN = 0.5

# This runs while the page is laid out for paper, and says what's wrong with it. A box that can
# scroll is printed with its scroll bar, which covers the end of each line.
INSPECT = """(width, height) => {
  const faults = [];
  for (const line of document.querySelectorAll(".score:not(.legend) svg")) {
    const name = line.getAttribute("aria-label"), box = line.getBoundingClientRect();
    if (box.height > height) faults.push(`${name}: it's taller than a sheet`);
    for (let it = line.parentElement; it; it = it.parentElement) {
      if (getComputedStyle(it).overflow != "visible") faults.push(`${name}: it's in a box that scrolls`);
    }
    for (const shape of line.querySelectorAll(".bars path, .staff path:not([d='']), .staff circle")) {
      const ink = shape.getBoundingClientRect();
      if (ink.left < Math.max(0, box.left) || ink.right > Math.min(width, box.right)) faults.push(`${name}: it's cut off`);
    }
  }
  return [...new Set(faults)];
}"""

COUNT = """() => Object.fromEntries([".note", ".sign", ".repeat-end"].map(kind => [kind, %s.map(seat =>
  [...document.querySelectorAll(`.${seat} ${kind}`)].filter(it => it.checkVisibility()).length)]))""" % SEATS


class Browser:
    """One tab of Chromium, which takes its commands on descriptor 3 and answers on 4."""

    def __init__(self, program):
        flags = ["--headless", "--remote-debugging-pipe", f"--user-data-dir={os.getcwd()}/profile"]
        # Chromium won't start with its sandbox as root, or in some containers. Without it, a page that
        # exploited Chromium would get your permissions, so this tab only opens the server under test.
        if os.geteuid() == 0 or os.environ.get("STET_NO_BROWSER_SANDBOX") == "1":
            flags.append("--no-sandbox")
        self.process = subprocess.Popen(["sh", "-c", 'exec "$@" 3<&0 4>&1 >chromium.log 2>&1', "sh", program, *flags],
                                        stdin=subprocess.PIPE, stdout=subprocess.PIPE)
        self.sent, self.unread, self.session = 0, b"", {}
        tab = self.call("Target.createTarget", url="about:blank")
        self.session = self.call("Target.attachToTarget", flatten=True, **tab)

    def call(self, method, **params):
        self.sent += 1
        self.process.stdin.write(json.dumps(dict(id=self.sent, method=method, params=params, **self.session)).encode() + b"\0")
        self.process.stdin.flush()
        while True:
            while b"\0" not in self.unread:
                more = self.process.stdout.read1()
                assert more, "Chromium has stopped"
                self.unread += more
            message, self.unread = self.unread.split(b"\0", 1)
            reply = json.loads(message)
            if reply.get("id") == self.sent:
                assert "result" in reply, reply
                return reply["result"]

    def run(self, script):
        reply = self.call("Runtime.evaluate", expression=script, returnByValue=True)
        assert "exceptionDetails" not in reply, reply
        return reply["result"].get("value")

    def open(self, player, path, width):
        name, value = player.cookie.split("=", 1)
        self.call("Network.setCookie", name=name, value=value, url=URL)
        self.call("Emulation.setDeviceMetricsOverride", width=width, height=900, deviceScaleFactor=1, mobile=False)
        self.run("window.isOld = true")
        self.call("Page.navigate", url=URL + path)
        wait_for(lambda: self.run("!window.isOld && document.querySelector('.note')?.checkVisibility()"))

    def choose_my_part(self):
        self.run("[...document.querySelectorAll('button')].find(it => it.textContent == 'My part').click()")
        wait_for(lambda: self.run("document.querySelector('.second_violin') == null"))

    def print(self, paper):
        """Returns how many notes, bowings and closing repeat signs each part has on paper."""
        width, height = [(side - 2 * MARGIN) * 96 for side in paper]
        on_screen = self.run(f"({COUNT})()")
        self.run(f"""window.printed = null;
          window.media ??= matchMedia("print");
          media.onchange = () => {{ if (media.matches) printed = [({INSPECT})({width}, {height}), ({COUNT})()] }}""")
        margins = {f"margin{side}": MARGIN for side in ["Top", "Bottom", "Left", "Right"]}
        self.call("Page.printToPDF", paperWidth=paper[0], paperHeight=paper[1], **margins)
        faults, on_paper = self.run("printed")
        assert faults == [] and on_paper == on_screen, (faults, on_paper, on_screen)
        return on_paper

    def close(self):
        self.session = {}
        self.call("Browser.close")
        self.process.wait()


def add_piece(players, quartet, parts):
    piece = players[0].call("pieces/add", quartet_id=quartet, details=dict(title="Haydn"))
    for player, typed in zip(players, parts):
        player.call("pieces/type_part", id=piece, change=dict(was="", now=typed))
    return piece


def print_busy_bar(browser, players, quartet):
    piece = add_piece(players, quartet, ["4*28 | 32*32", "4*28 | 16t*24", "4*32", "4*32"])
    browser.open(players[0], f"/pieces/{piece}", 1400)
    printed = browser.print(A4)
    assert printed[".note"] == printed[".sign"] == [60, 52, 32, 32], printed
    browser.choose_my_part()
    printed = browser.print(A4)
    assert printed[".note"] == printed[".sign"] == [60, 0, 0, 0], printed


def print_repeat_at_end_of_line(browser, players, quartet):
    piece = add_piece(players, quartet, ["8*24 :| 8*232"] * 4)
    browser.open(players[0], f"/pieces/{piece}", 1920)
    assert browser.print(A4)[".repeat-end"] == [1, 1, 1, 1]


def print_any_score(browser, players, quartet):
    """Plain and busy bars, with or without repeats and passages, from every kind of window."""
    draw = random.Random(1)
    bars = ["1", "4*4", "4*4", "8*8", "8*8", "8t*12", "16*16", "16t7*28", "64*64"]
    for width in [320, 390, 768, 1000, 1024, 1280, 1400, 1920] * 2:
        between = draw.choice([" | ", " :|: "])
        parts = [between.join(draw.choices(bars, k=6)) + " :|" for _ in SEATS]
        piece = add_piece(players, quartet, parts)
        for number in range(draw.choice([0, 1, 8, 30])):
            span = dict(name=f"Passage {number}", first_bar=1, first_beat=1, last_bar=6, last_beat=4, seats=SEATS)
            players[0].call("passages/add", piece_id=piece, span=span)
        browser.open(players[0], f"/pieces/{piece}", width)
        if draw.random() < 0.25:
            browser.choose_my_part()
        browser.print(draw.choice([A4, LETTER]))


def main():
    names = [os.environ.get("CHROME"), os.environ.get("CHROME_PATH"), "chromium", "chromium-browser", "google-chrome"]
    chromium = next((found for name in names if name and (found := shutil.which(name))), None)
    if chromium is None:
        with open(os.environ["SKIP_FILE"], "w") as reason:
            reason.write("Chromium isn't installed.")
        return

    server = start()
    try:
        wait_until_up()
        players, quartet = gather()
        browser = Browser(chromium)
        try:
            print_busy_bar(browser, players, quartet)
            print_repeat_at_end_of_line(browser, players, quartet)
            print_any_score(browser, players, quartet)
        finally:
            browser.close()
    finally:
        server.kill()
        server.wait()


main()
