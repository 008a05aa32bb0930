#!/usr/bin/env python3
"""Has two tabs save at the same moment. In a page test, each hears of the other's save at once."""
import time

from chromium import open_browser
from model import SHARED, Model
from player import Player, full_progress


def together(*turns):
    """Each is a tab, its code and a delay in ms. The tabs are kept busy until they've acted, so
    that neither has heard from the other."""
    start = time.time() * 1000 + 100
    for tab, code, delay in turns:
        busy = f"while (Date.now() < {start + delay});"
        tab.run(f"window.acted = false; setTimeout(() => {{ {busy} {code}; acted = true }})")
    for tab, _, _ in turns:
        tab.wait_for("acted")


def soon(check):
    """Tabs take a moment to hear from each other."""
    deadline = time.time() + 5
    while True:
        try:
            return check()
        except AssertionError:
            if time.time() > deadline:
                raise
            time.sleep(0.05)


def expect_chain(tab, links):
    assert tab.run("links()") == links, (tab.run("links()"), links)


def expect_win_and_clear_kept(won, cleared, clear_delay, progress=None):
    with open_browser() as browser:
        first, model = Player(browser), Model()
        if progress:
            first.run(f"localStorage.progress = `{progress}`")
            first.reload()
        second = Player(browser)
        links = 115 if won == 1 else 151
        for tab, place, loop in (first, won, links), (second, cleared, 129):
            model.open(tab, place)
            tab.run(model.step("sketch", place, loop))
            time.sleep(0.5)

        model.step("crank", won, links)
        together((first, "wind()", 100), (second, model.step("clear", cleared, 0), clear_delay))
        assert first.run("texts('.verdict h3')") == ["★ It works!"]
        for tab in first, second:
            soon(lambda: model.expect_scores(tab))
        expect_chain(second, 0)
        first.reload()
        model.expect_all(first)


if __name__ == "__main__":
    for delay in 0, 200:
        expect_win_and_clear_kept(1, 2, delay)
        expect_win_and_clear_kept(1, 2, delay, full_progress())
        expect_win_and_clear_kept(*list(SHARED)[:2], delay)
