#!/usr/bin/env python3
"""Kills Chromium five seconds after some play, and starts it again. A page test can't."""
import concurrent.futures
import random
import time

from cases import BORDER, SHORT_DIP, SIDE_DIP, TOP_DIP
from chromium import open_browser
from model import SHARED, SKETCHES, Model
from player import Player


def crash(browser):
    time.sleep(5)
    browser.kill()
    browser.start()
    return Player(browser)


def expect_wins_and_bench_back():
    with open_browser() as browser:
        tab = Player(browser)
        tab.win(BORDER)
        tab.go_to(2)
        tab.win(SHORT_DIP)
        tab.build_harbor()
        tab.win(TOP_DIP)
        code = tab.share()
        tab.go_to(code)
        tab.win(SIDE_DIP)

        tab = crash(browser)
        done = {name: score for name, score in tab.scores().items() if score != "Not done yet"}
        assert done == {
            "1. Opening Night": "★ Done in 115 links",
            "2. Contrary Teapot": "★ Done in 139 links",
            "Harbor": "Done in 174 links",
        }, done
        for place, links in (1, 115), (2, 139), (code, 174), ("bench", 151):
            assert tab.chains(place) == (links, links), place
        assert tab.run("texts('.job h2, #share-note')") == [
            "Harbor", "Your best chain has 151 links, so it's ready to share.",
        ]


def expect_any_play_back(seed):
    rng, model = random.Random(seed), Model()
    with open_browser() as browser:
        tab = Player(browser)
        tab.build_harbor()
        for _ in range(2):
            # Chromium is quick to write the first save to localStorage, and slow with the rest.
            tabs = [tab, Player(browser)]
            tab.go_to(3)
            time.sleep(6)
            for place in rng.sample(list(SKETCHES), len(SKETCHES)):
                tab = rng.choice(tabs)
                model.open(tab, place)
                if place == "bench":
                    tab.press("Try")
                for _ in range(4):
                    tab.run(model.random_step(rng, place))

            tab = crash(browser)
            assert list(tab.scores())[12:] == [SHARED[it] for it in model.on if it in SHARED]
            model.expect_all(tab)


if __name__ == "__main__":
    with concurrent.futures.ThreadPoolExecutor() as pool:
        for run in pool.submit(expect_wins_and_bench_back), pool.submit(expect_any_play_back, 1):
            run.result()
