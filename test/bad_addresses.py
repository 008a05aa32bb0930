#!/usr/bin/env python3
"""Checks that an address that doesn't work changes nothing that's saved. A page test can't list the
records, so it would miss one under a key that it didn't think of."""
from address import code_for
from cases import BORDER, HARBOR, HARBOR_STOPS, SHORT_DIP, SIDE_DIP
from chromium import open_browser
from player import Player

GOOD = code_for("Harbor", 300, HARBOR, HARBOR_STOPS)
BAD = [
    GOOD[:-1],
    GOOD[:-10],
    code_for("Harbor", 150, HARBOR, HARBOR_STOPS),
    code_for("Harbor", 300, HARBOR, [0, 8, 2, 4]),
    "%",
    "%00%ff",
]

if __name__ == "__main__":
    with open_browser() as browser:
        tab = Player(browser)
        for place, sketch in (1, BORDER), (GOOD, SIDE_DIP):
            tab.go_to(place)
            tab.win(sketch)
        tab.press("Copy to the workshop")
        tab.go_to(2)
        tab.sketch(SHORT_DIP)
        before = tab.all_saved()
        for key in "wins/star/115/1", f"wins/done/174/shared/{GOOD}", "chains/2", "bench/now", "detour":
            assert any(it.endswith(key) for it in before), key

        # Each is opened in a new tab, and pasted into one that's open.
        for code in BAD:
            fresh = Player(browser, code)
            tab.go_to(code)
            for it in fresh, tab:
                it.wait_for("find('#status').textContent == `That address isn't a window that works.`")
                assert it.all_saved() == before, code
