#!/usr/bin/env python3
"""Kills Chromium five seconds after some play, and starts it again. A page test can't."""
import time

from chromium import open_browser
from player import BORDER, SHORT_DIP, SIDE_DIP, TOP_DIP, Player


def crash(browser):
    time.sleep(5)
    browser.kill()
    browser.start()
    return Player(browser)


def expect_wins_and_bench_back():
    with open_browser() as browser:
        tab = Player(browser)
        tab.win(BORDER)
        tab.go_to(2)
        tab.win(SHORT_DIP)
        tab.build_harbor()
        tab.win(TOP_DIP)
        code = tab.share()
        tab.go_to(code)
        tab.win(SIDE_DIP)

        tab = crash(browser)
        done = {name: score for name, score in tab.scores().items() if score != "Not done yet"}
        assert done == {
            "1. Opening Night": "★ Done in 115 links",
            "2. Contrary Teapot": "★ Done in 139 links",
            "Harbor": "Done in 174 links",
        }, done
        for place, links in (1, 115), (2, 139), (code, 174), ("bench", 151):
            assert tab.chains(place) == (links, links), place
        assert tab.run("texts('.job h2, #share-note')") == [
            "Harbor", "Your best chain has 151 links, so it's ready to share.",
        ]


if __name__ == "__main__":
    expect_wins_and_bench_back()
