#!/usr/bin/env python3
"""Times the built site in Chromium. A page test can't, since its clock is simulated."""
import concurrent.futures
import json
import random

from address import code_for
from cases import TWELFTH_WINNER, full_older_progress
from chromium import open_browser
from player import Player

ALLOWANCE_MS = 500


def time_to_open(tab, number):
    if tab.run(f"isOpen({number})"):
        tab.go_to(number % 999 + 1)
    return tab.run(f"goTo({number})")


def time_to_reload(tab, number):
    tab.go_to(number)
    return tab.reload(until=f"isOpen({number})")


def time_to_list_every_window(tab):
    scores = [[number, {"links": 200, "has_star": True}] for number in range(1, 1000)]
    tab.go_to(1)
    tab.store_older_progress(json.dumps({"scores": scores}))
    tab.reload(until="isOpen(1)")
    start = tab.run("const start = performance.now(); press('Windows'); start")
    return tab.wait_for("find('.back-streets')?.children.length == 987") - start


def expect_quick_with_full_progress():
    with open_browser() as browser:
        tab = Player(browser)
        tab.store_older_progress(full_older_progress())
        tab.reload(until="isOpen(1)")
        for measure in time_to_open, time_to_reload:
            expect_like_window_12(tab, measure, [646, 999])


def time_to_answer(tab, code, text):
    tab.go_to(2 if tab.run("isOpen(1)") else 1)
    start = tab.run(f"location.hash = '{code}'; performance.now()")
    return tab.wait_for(f"find('main').textContent.includes(`{text}`)") - start


def longest_routes():
    """Each is scribbled, wound around the wall, or sent back and forth. The runs of the shorter ones
    just fit the supply, and the longer ones fill an address of 2,000 characters."""
    rng = random.Random(1)
    for laps in (2, 66):
        yield [2 * i + rng.randrange(2) for _ in range(laps) for i in rng.sample(range(15), 15)]
    for lap, laps in ([0, 8, 28, 20], 6), ([0, 3], 50), ([0, 29], 500):
        yield lap * laps


def expect_quick_addresses(tab):
    roles = [(20, 0)] + [(23, 2 + 2 * i) for i in range(8)] + [(10, 1)] * 6
    wall = [(120 + i % 5 * 220, 120 + i // 5 * 230, *role) for i, role in enumerate(roles)]
    for stops in longest_routes():
        code = code_for("\N{ROOSTER}" * 30, 999, wall, stops)
        refusal = "isn't a window that works"
        expect_within(ALLOWANCE_MS, "a made-up address", lambda: time_to_answer(tab, code, refusal))

    code = code_for("Made up", 999, wall[:2], [0, 2])
    expect_within(ALLOWANCE_MS, "an address", lambda: time_to_answer(tab, code, "Made up"))
    assert tab.run("location.href") == tab.browser.address


def time_to_move_an_idler(tab, x, y, text):
    """It's moved on a copy of window 12 that has both chains."""
    tab.go_to(12)
    tab.press("Copy to the workshop")
    tab.run("button('Replace it')?.click()")
    tab.press("Try")
    tab.sketch(TWELFTH_WINNER)
    tab.run("wind()")
    tab.press("Build")
    tab.enter(".which select", 11)
    tab.wait_for("find('.position input').value == 320")
    start = tab.run(f"moveChosen({x}, {y})")
    end = tab.wait_for(f"find(`.mount[transform='translate({x} {y})']`)")
    assert text in tab.run("find('main').textContent")
    return end - start


def expect_quick_moves(tab):
    for move in (323, 338, "it's ready to share"), (1060, 640, "Undo brings them back"):
        expect_within(ALLOWANCE_MS, "a move", lambda: time_to_move_an_idler(tab, *move))


def expect_within(limit, what, measure):
    """A busy machine can hold up any one try, but slow code is slow every time."""
    for _ in range(3):
        time = measure()
        if time <= limit:
            return time
    raise SystemExit(f"{what} took {time:.0f} ms, and the limit is {limit:.0f}")


def expect_like_window_12(tab, measure, numbers):
    limit = min(measure(tab, 12) for _ in range(3)) + ALLOWANCE_MS
    for number in numbers:
        expect_within(limit, f"{measure.__name__}({number})", lambda: measure(tab, number))


def expect_quick_openings(numbers):
    with open_browser() as browser:
        tab = Player(browser)
        tab.reload(until="isOpen(1)")
        expect_like_window_12(tab, time_to_open, numbers)


if __name__ == "__main__":
    # Two browsers share the windows, which keeps the script under a minute.
    with concurrent.futures.ThreadPoolExecutor() as pool:
        list(pool.map(expect_quick_openings, [range(1, 500), range(500, 1000)]))

    with open_browser() as browser:
        tab = Player(browser)
        tab.reload(until="isOpen(1)")

        # A reload does the same work after loading the page, so a sample will do.
        expect_like_window_12(tab, time_to_reload, [646, *range(9, 1000, 90)])
        expect_within(ALLOWANCE_MS, "the full chooser", lambda: time_to_list_every_window(tab))
        expect_quick_addresses(tab)
        expect_quick_moves(tab)

    expect_quick_with_full_progress()
