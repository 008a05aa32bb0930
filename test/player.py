"""What a player does and sees, for the scripts in this folder."""
import json
import pathlib

import chromium

PAGE_HELPERS = pathlib.Path(__file__).with_name("page.js").read_text()


class Player(chromium.Tab):
    def __init__(self, browser, code=None):
        """The tab opens the site, or the address of the shared window that has this code."""
        super().__init__(browser)
        self.run_in_every_page(PAGE_HELPERS)
        self.call("Page.navigate", url=f"{browser.address}#{code}" if code else browser.address)
        self.wait_for("find('.gauge')")

    def reload(self, until="find('.gauge')"):
        """Returns how long the page took to load."""
        self.wait_until_saved()
        self.call("Page.navigate", url=self.browser.address)
        return self.wait_for(until)

    def wait_for(self, condition):
        """Returns the time in the page, in ms since it began to load."""
        return self.run(f"shown(() => {condition})")

    def wait_until_saved(self):
        """While a save is under way, the page has the browser ask before it's left."""
        self.wait_for("dispatchEvent(new Event('beforeunload', { cancelable: true }))")

    def press(self, *labels):
        for label in labels:
            self.run(f"press(`{label}`)")

    def enter(self, selector, value):
        self.run(f"enter(find(`{selector}`), `{value}`)")

    def all_saved(self):
        self.wait_until_saved()
        return self.run("allSaved()")

    def store_older_progress(self, text):
        self.run(f"localStorage.progress = `{text}`")

    def go_to(self, place):
        """A place is a window's number, a shared window's code, or "bench"."""
        if place == "bench":
            self.press("Windows", "Workshop")
        elif isinstance(place, int):
            self.run(f"goTo({place})")
        else:
            self.run(f"location.hash = '{place}'")
            self.wait_for("location.hash == ''")

    def sketch(self, places):
        self.run(f"drag({json.dumps(places)})")

    def win(self, places):
        self.sketch(places)
        self.press("Turn the crank")
        self.wait_for("find('.verdict')")

    def build_harbor(self):
        self.go_to("bench")
        self.enter(".label input", "Harbor")
        for part, teeth, wants, x, y in [
            ("the drummer", 28, "clockwise", 900, 170),
            ("the hen", 28, "clockwise", 900, 530),
            ("the whale", 26, "counterclockwise", 560, 350),
            ("an idler", 10, None, 400, 110),
        ]:
            self.press(f"Add {part}")
            self.enter("[aria-label=Teeth]", teeth)
            if wants:
                self.enter("[aria-label=Direction]", wants)
            self.run(f"moveChosen({x}, {y})")
        self.press("Try")

    def share(self):
        self.press("Share")
        code = self.run("find('textarea').value").split("#")[1]
        self.press("Close")
        return code

    def scores(self):
        """What the chooser says of each window, by its name."""
        self.press("Windows")
        names, scores = (self.run(f"texts('dialog button:not(.workshop) {it}')") for it in ("b", "small"))
        self.press("Close")
        return dict(zip(names, scores))

    def chains(self, place):
        """The links of the chain that's on, and of the best one. It's 0 if there's none."""
        self.go_to(place)
        if place == "bench":
            self.press("Try")
        on = self.run("links()")
        self.press("Clear", "Best")
        return on, self.run("links()")
