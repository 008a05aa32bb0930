"""What a player does and sees, for the scripts in this folder."""
import json
import math

import chromium

BORDER = [(20, 20), (1100, 20), (1100, 680), (20, 680)]
SHORT_DIP = [(20, 20), (420, 20), (430, 430), (690, 430), (700, 20), *BORDER[1:]]
TOP_DIP = [(20, 20), (480, 20), (450, 460), (670, 460), (700, 20), *BORDER[1:]]
SIDE_DIP = [
    (20, 20), (1100, 20), (1100, 330), (760, 320), (560, 220), (420, 350), (560, 480), (760, 380),
    (1100, 370), (1100, 680), (20, 680),
]

# These run in the page. The steps don't wait, so a tab hears nothing from another during one.
STEPS = """
window.texts = selector => [...document.querySelectorAll(selector)].map(it => it.textContent)
window.button = label => [...document.querySelectorAll('button')]
  .find(it => (it.ariaLabel ?? it.textContent) == label)
window.press = label => button(label).click()
window.enter = (field, value) => {
  field.value = value
  for (const type of ['input', 'change']) field.dispatchEvent(new Event(type, { bubbles: true }))
}
window.point = (type, [x, y]) => {
  const at = new DOMPoint(x, y).matrixTransform(find('#wall').getScreenCTM())
  const init = { bubbles: true, pointerId: 1, isPrimary: true, clientX: at.x, clientY: at.y }
  find('#wall').dispatchEvent(new PointerEvent(type, init))
}
window.drag = places => {
  point('pointerdown', places[0])
  for (const place of places.slice(1)) point('pointermove', place)
  point('pointerup', places.at(-1))
}
window.wind = () => {
  const [x, y] = find('[data-sprocket="0"]').getAttribute('transform').match(/\\d+/g).map(Number)
  drag([...Array(9).keys()].map(i => [x + 30 * Math.cos(i), y + 30 * Math.sin(i)]))
}
window.links = () => parseInt(find('.gauge b').textContent)
"""


class Player(chromium.Tab):
    def __init__(self, browser):
        super().__init__(browser)
        self.call("Page.addScriptToEvaluateOnNewDocument", source=STEPS)
        self.reload()

    def reload(self):
        self.navigate()
        self.wait_for("find('.gauge')")

    def wait_for(self, condition):
        self.run(f"shown(() => {condition})")

    def press(self, *labels):
        for label in labels:
            self.run(f"press(`{label}`)")

    def enter(self, selector, value):
        self.run(f"enter(find(`{selector}`), `{value}`)")

    def go_to(self, place):
        """A place is a window's number, a shared window's code, or "bench"."""
        if place == "bench":
            self.press("Windows", "Workshop")
        elif isinstance(place, int):
            self.run(f"goTo({place})")
        else:
            self.run(f"location.hash = '{place}'")
            self.wait_for("location.hash == ''")

    def sketch(self, places):
        self.run(f"drag({json.dumps(places)})")

    def win(self, places):
        self.sketch(places)
        self.press("Turn the crank")
        self.wait_for("find('.verdict')")

    def build_harbor(self):
        self.go_to("bench")
        self.enter(".label input", "Harbor")
        for part, teeth, wants, x, y in [
            ("the drummer", 28, "clockwise", 900, 170),
            ("the hen", 28, "clockwise", 900, 530),
            ("the whale", 26, "counterclockwise", 560, 350),
            ("an idler", 10, None, 400, 110),
        ]:
            self.press(f"Add {part}")
            self.enter("[aria-label=Teeth]", teeth)
            if wants:
                self.enter("[aria-label=Direction]", wants)
            self.run(f"moveChosen({x}, {y})")
        self.press("Try")

    def share(self):
        self.press("Share")
        code = self.run("find('textarea').value").split("#")[1]
        self.press("Close")
        return code

    def scores(self):
        """What the chooser says of each window, by its name."""
        self.press("Windows")
        names, scores = (self.run(f"texts('dialog button:not(.workshop) {it}')") for it in ("b", "small"))
        self.press("Close")
        return dict(zip(names, scores))

    def chains(self, place):
        """The links of the chain that's on, and of the best one. It's 0 if there's none."""
        self.go_to(place)
        if place == "bench":
            self.press("Try")
        on = self.run("links()")
        self.press("Clear", "Best")
        return on, self.run("links()")


def full_progress():
    """What an older page saved, with both chains in all 987 back streets. It's about 3 MB."""
    sketch = [{"x": 100 + i * math.pi, "y": 100 + i * math.e} for i in range(35)]
    sketches = [[number, sketch] for number in range(13, 1000)]
    scores = [[number, {"links": 200, "has_star": True}] for number in range(13, 1000)]
    progress = {"sketches": sketches, "scores": scores, "best_sketches": sketches}
    return json.dumps(progress, separators=(",", ":"))
