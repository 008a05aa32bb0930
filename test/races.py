#!/usr/bin/env python3
"""Has two tabs save at the same moment. In a page test, each hears of the other's save at once."""
import copy
import random
import time

from cases import full_older_progress
from chromium import open_browser
from model import SHARED, SKETCHES, Model
from player import Player


def together(*turns):
    """Each is a tab, its code and a delay in ms. The tabs are kept busy until they've acted, so
    that neither has heard from the other."""
    start = time.time() * 1000 + 100
    for tab, code, delay in turns:
        busy = f"while (Date.now() < {start + delay});"
        tab.run(f"window.acted = false; setTimeout(() => {{ {busy} {code}; acted = true }})")
    for tab, _, _ in turns:
        tab.wait_for("acted")


def soon(check):
    """Tabs take a moment to hear from each other."""
    deadline = time.time() + 5
    while True:
        try:
            return check()
        except AssertionError:
            if time.time() > deadline:
                raise
            time.sleep(0.05)


def expect_chain(tab, links):
    assert tab.run("links()") == links, (tab.run("links()"), links)


def expect_win_and_clear_kept(won, cleared, clear_delay, progress=None):
    with open_browser() as browser:
        first, model = Player(browser), Model()
        if progress:
            first.store_older_progress(progress)
            first.reload()
        second = Player(browser)
        links = 115 if won == 1 else 151
        for tab, place, loop in (first, won, links), (second, cleared, 129):
            model.open(tab, place)
            tab.run(model.step("sketch", place, loop))
            time.sleep(0.5)

        model.step("crank", won, links)
        together((first, "wind()", 100), (second, model.step("clear", cleared, 0), clear_delay))
        assert first.run("texts('.verdict h3')") == ["★ It works!"]
        for tab in first, second:
            soon(lambda: model.expect_scores(tab))
        expect_chain(second, 0)
        first.reload()
        model.expect_all(first)


def expect_caught_up():
    """Chromium drops a storage event if the tab has just written the same key, which is too rare to
    wait for. So here one tab gets none at all."""
    with open_browser() as browser:
        first, second, model = Player(browser), Player(browser), Model()
        drop = "addEventListener('storage', it => it.isTrusted && it.stopImmediatePropagation(), true)"
        second.run_in_every_page(drop)
        second.reload()
        for place, links in (next(iter(SHARED)), 174), (1, 115):
            model.open(first, place)
            first.run(model.step("crank", place, links))
            soon(lambda: model.expect_scores(second))
        soon(lambda: expect_chain(second, 115))
        second.go_to("bench")
        first.build_harbor()
        soon(lambda: agreed([first, second], "texts('.job h2')", [["Harbor"]]))


def agreed(tabs, question, answers):
    seen = [tab.run(question) for tab in tabs]
    assert seen[0] == seen[1] and seen[0] in answers, (seen, answers)
    return seen[0]


def race(rng, model, tabs, places):
    """Both steps count, except that a chain can only be as one of them left it."""
    for tab, place in zip(tabs, places):
        model.open(tab, place)
        soon(lambda: expect_chain(tab, model.on[place]))
    views = [copy.deepcopy(model) for _ in tabs]
    codes = [view.random_step(rng, place) for view, place in zip(views, places)]
    together(*zip(tabs, codes, rng.sample([0, 0, 5, 40], 2)))
    for view, place in zip(views, places):
        model.on[place] = view.on[place]
        if place in view.best:
            model.best[place] = min(view.best[place], model.best.get(place, 999))

    time.sleep(0.2)
    if places[0] == places[1]:
        either = [view.on[places[0]] for view in views]
        model.on[places[0]] = soon(lambda: agreed(tabs, "links()", either))
    for tab, place in zip(tabs, places):
        soon(lambda: model.expect_scores(tab))
        soon(lambda: expect_chain(tab, model.on[place]))


def expect_any_two_steps_kept(seed):
    rng, model = random.Random(seed), Model()
    with open_browser() as browser:
        tabs = [Player(browser), Player(browser)]
        tabs[0].build_harbor()
        tabs[1].reload()

        # Two addresses are opened at once, and then the bench is given two names.
        together(*((tab, f"location.hash = '{code}'", 0) for tab, code in zip(tabs, SHARED)))
        orders = [["Dock", "Pier"], ["Pier", "Dock"]]
        for tab in tabs:
            tab.press("Windows")
        soon(lambda: agreed(tabs, "texts('.shared b')", orders))
        for tab in tabs:
            tab.press("Workshop", "Build")
        together(*((tab, f"enter(find('.label input'), '{name}')", 0) for tab, name in zip(tabs, "AB")))
        soon(lambda: agreed(tabs, "find('.job h2').textContent", ["A", "B"]))
        for tab in tabs:
            tab.press("Try")

        for _ in range(20):
            place, other = rng.sample(list(SKETCHES), 2)
            race(rng, model, tabs, [place, place if place != "bench" and rng.randrange(2) else other])
        tabs[0].reload()
        model.expect_all(tabs[0])


if __name__ == "__main__":
    for delay in 0, 200:
        expect_win_and_clear_kept(1, 2, delay)
        expect_win_and_clear_kept(1, 2, delay, full_older_progress())
        expect_win_and_clear_kept(*list(SHARED)[:2], delay)
    expect_caught_up()
    expect_any_two_steps_kept(1)
