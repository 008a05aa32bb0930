# One Chain for Everything

A shop window is full of mechanical toys, and there's only one crank. Drag a loop among their
sprockets and let go, and it snaps tight. Then turn the crank, and see who marches backward.

- The crank turns clockwise. Orange toys belong on its side of the chain, and blue toys on the other.
- To change a chain, drag a piece of it over a sprocket, or sketch a new one from a bare spot.
- Hint chalks one run of the shopkeeper's chain. Use no more links than that chain for a star.
- There are twelve chosen windows. Those from 13 to 999 are made up from their numbers, and can take
  a second or so to open. Chains and scores are kept in the browser.
- It plays by mouse, touch or keyboard, and Help lists the keys. The music box can be muted.

It's written in Stet, whose pages are experimental. This one has only been tried in Chromium.

    stet run --watch    # serves the page
    stet test           # runs the tests, many of which need Chromium
    stet prove          # proves the claims
    stet release        # writes the site to site/dist

## The rules, and how far they're proved

**The chain keeps to the side of each sprocket on which it was drawn.** A sketch that goes over a
sprocket counts by the side of its axle. It's checked on every call that the chain encloses just the
axles that the sketch did, and it's proved that no chain is returned otherwise. The test for
enclosure, and the tightening itself, are only tested. Random scribbles, on walls full of ties, must
tighten to a smooth loop that a separate model finds to be threaded the same way.

**It never crosses itself.** A loop that would cross or rub itself is refused, and the old chain
stays on. A stray curl that pulls out is forgiven. Every chain is checked as it's made, to see that
its links are short and its rollers keep apart. It's proved that two links of such a chain stay half
a link apart along their whole length, unless they share a roller. Placing the rollers on the runs
and arcs, and drawing them, are only tested, as is the fact that good loops aren't refused.

**A sprocket turns only when six teeth are engaged.** It's proved that a sprocket turns exactly when
it and the crank each have six and the links suffice, and that it turns with the crank exactly when
the chain passes both on the same side. It's also proved that an arc counts one tooth for each whole
link of its length. Finding the arcs and their sides, and adding up two arcs on one sprocket, are
only tested. An idler may skip or be left out.

**The loop must fit the supplied links.** Here that means that its length, rounded up to whole links,
is no more than the supply. Spare links stay in the box. A longer loop is shown with a gap, and
drives nothing. The rounding is proved, to a thousandth of a unit where a link is 18. Measuring the
length is only tested.

It's proved too that a chain counts as a solution only if it fits and turns every toy the right way,
and that recording a score never loses one or raises its link count.

All that the page shows and saves is only tested, by page tests that sketch, pull and crank, and
read back the counts, paths and angles. Tests solve the first twelve windows and thirty of the rest,
and a made-up window is only offered once it has been solved. The shopkeeper's search meets each
sprocket at most once and isn't proved to find the shortest chain, so it may be possible to beat it.
The tune's notes are tested, but the sound isn't.

## The code

- site/src/rules has the rules, with no vars or views. To follow a sketch, read sides, taut, chain,
  rollers and drive, in that order.
- site/src/state has the game, the gestures and the crank.
- site/src/views has the drawings and the controls.

It uses Stet's look, icons, dialog, shortcuts and extra/undo. It leaves out toasts, since a message
here has to stay until the chain changes; tooltips, since the buttons have words beside them or a
familiar icon; tabs, since windows are chosen from pictures; and extra/zoomable, since a drag on the
wall has to sketch.
