"""A plain model of all that's saved, and random play to try against it."""
from address import code_for
from cases import BORDER, HARBOR, HARBOR_STOPS, LONG_DIP, LOW_LOOP, SHORT_DIP, SIDE_DIP, TOP_DIP

SHARED = {code_for(name, 300, HARBOR, HARBOR_STOPS): name for name in ("Dock", "Pier", "Quay")}
NAMES = {1: "1. Opening Night", 2: "2. Contrary Teapot", **SHARED}

# Each place's sketches, by their links. The first loses, the rest win, and the last earns a star.
ON_HARBOR = {129: BORDER, 174: SIDE_DIP, 151: TOP_DIP}
SKETCHES = {
    1: {101: LOW_LOOP, 115: BORDER},
    2: {129: BORDER, 152: LONG_DIP, 139: SHORT_DIP},
    **{place: ON_HARBOR for place in [*SHARED, "bench"]},
}


class Model:
    def __init__(self):
        self.on, self.best = {}, {}

    def open(self, tab, place):
        tab.go_to(place)
        self.on.setdefault(place, 0)

    def step(self, kind, place, links):
        """Takes a step in the model, and returns the code that takes it in the page."""
        if kind == "clear":
            self.on[place] = 0
            return "press('Clear')"
        if kind == "best":
            self.on[place] = self.best.get(place, self.on[place])
            return "press('Best')"
        self.on[place] = links
        sketch = f"drag({[list(point) for point in SKETCHES[place][links]]})"
        if kind == "sketch":
            return sketch
        if links != next(iter(SKETCHES[place])):
            self.best[place] = min(links, self.best.get(place, links))
        return f"{sketch}; Promise.resolve().then(wind)"

    def random_step(self, rng, place):
        kind = rng.choice(["clear", "best", "sketch", "crank", "crank"])
        return self.step(kind, place, rng.choice(list(SKETCHES[place])))

    def score(self, place):
        if place not in self.best:
            return "Not done yet"
        star = "★ " if self.best[place] == list(SKETCHES[place])[-1] else ""
        return f"{star}Done in {self.best[place]} links"

    def expect_scores(self, tab):
        scores = tab.scores()
        for place in self.on.keys() - {"bench"}:
            assert scores.get(NAMES[place]) == self.score(place), (NAMES[place], scores.get(NAMES[place]))

    def expect_all(self, tab):
        """Looking at a best chain puts it on."""
        self.expect_scores(tab)
        for place, links in self.on.items():
            self.on[place] = self.best.get(place, 0)
            seen = tab.chains(place)
            assert seen == (links, self.on[place]), (place, seen, (links, self.on[place]))
