# One Chain for Everything

A shop window is full of mechanical toys, and there's only one crank. Drag a loop among their
sprockets and let go, and it snaps tight. Then turn the crank, and see who marches backward.

- The crank turns clockwise. Orange toys belong on its side of the chain, and blue toys on the other.
- To change a chain, drag a piece of it over a sprocket, or sketch a new one from a bare spot.
- Hint chalks one run of the shopkeeper's chain. Use no more links than that chain for a star.
- There are twelve windows on the high street, and those from 13 to 999 are in the back streets.
  The chooser lists the back streets that are done. Chains and scores are kept in the browser.
- Each window keeps the chain that earned its score, and Best puts it back. Only a win with fewer
  links replaces it. A score that has no such chain, or one that no longer wins with those links,
  gets one at the next win that matches or beats it.
- If a saved chain no longer passes the rules, or progress can't be read, the status line says so
  until the player starts a sketch, fits a chain or opens another window. A record that can't be read
  is left out, and copied to "unread/". An older page's text is set aside, as under "progress.unread".
- Scores, stars, chains, best chains, the bench and the shared windows outlast a browser that's killed,
  once they're five seconds old. Which window is open, Build or Try, and Mute may go back a little.
- What two tabs save at the same moment is all kept, except that if both change the same chain, or the
  bench, either change may stand. Of two wins with the same links at once, either may be the best chain.
- A save takes a moment, and the browser asks before a tab is closed or reloaded during one.
- What an older page saved is copied in, and left where it was. If such a page is still open, its wins
  and shared windows go on being added, but each of its chains, and its bench, is only taken once.
- After a turn of the crank, a toy that has gone wrong is labeled "backward", "skipping", "no chain"
  or "still", and a crank that skips is labeled "skipping".
- Tabs that are on the same window show the same chain. Undo takes back a tab's own changes, until it
  leaves the window, is reloaded, or another tab changes that chain.
- A crowd gathers below a window that works, and never covers a control or any text.
- The "It works!" card covers no control. On a phone it's under the buttons, and is scrolled into sight.
- It plays by mouse, touch or keyboard, and Help lists the keys. The music box can be muted.

It's written in Stet, whose pages are experimental. This one has only been tried in Chromium.

    stet run --watch    # serves the page
    stet test           # runs the tests, of which the page's need Chromium
    stet test --scripts # also times, races and kills the built site, which needs Python
    stet prove          # proves the claims
    stet release        # writes the site to site/dist

## The workshop

"Workshop", in the chooser, opens the player's one bench, which is the same in every tab. It starts as
"My Window", with 300 links and only the crank. Any other window can be copied to it, without chains.

- **Build** adds, moves, changes and removes sprockets, whose axles sit on whole units. An edit that
  breaks a limit changes nothing, and the status line says why. The limits are:
  - one crank of 20 teeth, which can only be moved;
  - each toy once at most, with 23 to 30 teeth, and six idlers at most, with 10 to 12;
  - each rim 30 or more from the wall's edges, and 60 or more from other rims;
  - a name of 1 to 30 characters that isn't blank, and a supply of 1 to 999 links.
- **Try** plays as any window does, with no hint, star or score. A wall with no toy can't be won.
- When a sprocket is put down in a new place, the chain and the best chain go along and pull tight
  again. A move leaves the supply alone, and never makes a chain the best.
- Any other change to the wall takes the chain off and forgets the best chain. A new name or supply
  doesn't. Whenever an edit or a copy costs a chain, the status line says so, and that Undo brings it back.
- In Build, Undo takes back an edit or a copy. After a change to the wall, that gives back both chains
  exactly as they were. In Try, it takes back a change to the chain.
- That Undo asks first, just when it would discard a best chain that was won since the edit, and gives
  that chain's links. A copy asks first, naming the bench, if that has any sprocket besides the crank.
- In either question, Cancel has the focus, and it and Escape change nothing. A double click never
  answers. If another tab changes the bench meanwhile, the question closes and nothing is done.
- After a name or a supply is typed, one click or tap on any control takes it, and then works the control.
- **Share** is enabled just when the best chain fits the supply, and otherwise the page says what's
  missing. Its address has 2,000 characters at most, and carries the name, wall, supply and best chain.
- That address opens a "Shared window", whose shopkeeper's chain is the builder's. It has its own chain,
  score and best chain, and the chooser lists it in the order first opened, with a picture of its wall.
  The same address is the same window for good, and another name, wall, supply or chain makes another.
- An address that's cut short, can't be read, breaks a limit or has a chain that doesn't win changes
  nothing that's saved. The usual window opens, with a notice that stays as the others do.
- A reload returns to the window or bench that was last open, even if the page came by an address.
- Building and sharing never change another window, or its chains, score or star.

The tickets left these open, and they were decided here:

- A chain can't always go along with a move, since it may never cross itself, and a shared window has
  to be one that can be won. The move is still made. A chain that would cross or rub itself comes off,
  and a best chain that would no longer win is forgotten. One that only outgrows the supply is kept,
  and Share waits for more links.
- Every sprocket stays on its side of the chain. One that's moved goes straight to its new place,
  however it was dragged, and pushes any chain that's in its way. If that would tangle the chain, the
  chain keeps its old route instead, provided that no sprocket changes sides.
- The notice of a lost chain is only in the tab that made the edit, since only its Undo can help. It
  stays until the next edit, Undo or Try, or until that tab's Undo is forgotten.
- A character is a Unicode code point, so a name's size in an address has a bound. A name is blank if
  it has only spaces and characters that don't show. Any other is kept just as it was typed. The
  braille blank, U+2800, counts as a character that shows, so a name can still look blank.
- Best still puts back a best chain that the supply has become too short for, and it shows its gap.
- Undoing a new name or supply leaves the chains alone, even one that has won since.
- Undo asks about a win even if the best chain that it would bring back is as short, or shorter.
- Undo in Build lasts as it does elsewhere: until the tab leaves the bench, is reloaded, or another
  tab changes the bench. Each tab has its own choice of Build or Try, and a reload keeps the last one.
- A new sprocket goes in the most open spot, and is refused for room only if the smallest fits nowhere.
  A typed X and Y take effect together, at Move or Enter. A press that never moves more than 14 units
  only chooses a sprocket, so a tap can't cost a chain.
- The address is taken out of the address bar once it's read. Anything after a "#" counts as one.
- A shared window that's done adds to the crowd. A bench or a list of shared windows that can't be read
  starts afresh, with a notice, as progress does. There's a notice too if the browser refuses to read.
- Sprockets keep the order in which they were added, and another order makes another address.

## The rules, and how far they're proved

The proofs are about a sketch that has been accepted. That a fair sketch is accepted is only tested,
and so is making a sketch from a drag or a pull. No proof covers the browser's storage. If that's full,
the page says so, and new chains and scores aren't saved.

**The chain keeps to the side of each sprocket on which it was drawn.** A sketch that goes over a
sprocket counts by the side of its axle. It's checked on every call that the chain encloses just the
axles that the sketch did, and that each arc curls the way that its side demands. From those checks,
it's proved that whatever turns goes clockwise just when it was drawn on the crank's side, and that
nobody wins with a toy drawn on the wrong one. The test for enclosure and the tightening itself are
only tested, each against a separate model, with random scribbles on walls full of ties.

**It never crosses itself.** A loop that would cross or rub itself is refused, and the old chain
stays on. A stray curl that pulls out is forgiven. Rubbing means coming within 16 units, where a
link is 18 and a roller is drawn 15 wide. Every chain is checked in two ways as it's made.

- At rest, its links must be short and its rollers 16 apart. It's proved that two links then stay
  half a link apart along their whole length, unless they share a roller.
- The crank moves the rollers along the runs and arcs, so those are checked too, as straight pieces.
  It's proved that two pieces with a link or more of chain between them, both ways around, then stay
  16.05 apart along their whole length.

It's only tested that the pieces follow the runs and arcs to 0.03, that the rollers are placed on
those, and that the page draws them. So is the fact that a loop that keeps 16.1 from itself isn't
refused for rubbing.

**A sprocket turns only when six teeth are engaged.** It's proved that a sprocket turns exactly when
it and the crank each have six and the links suffice, and that it turns with the crank exactly when
the chain passes both on the same side. It's also proved that an arc counts one tooth for each whole
link of its length, and that a sprocket has the teeth of all its arcs. Finding and measuring the
arcs are only tested. An idler may skip or be left out.

**The loop must fit the supplied links.** Here that means that its length, rounded up to whole links,
is no more than the supply. Spare links stay in the box. A longer loop is shown with a gap, and
drives nothing. The rounding is proved, to a thousandth of a unit. Measuring the length is only
tested.

**A chain solves a window just when it turns every toy the right way.** It's proved that it counts
exactly when it fits, the crank has six teeth, there's a toy, and each toy has six on the side that it
wants.

**Playing on never costs a score.** It's proved that a score has a star just when its links are no
more than the shopkeeper's, and that a window shows the fewest links of its saved wins, with a star
just when one of them has one. Each win is a record of its own. It's proved that two wins only share a
record if they have the same window and score, and that adding wins, or replacing one by such a tie,
never loses a score or a star. That the page saves just the wins, with the right counts and under those
keys, and never removes one, is only tested.

**Neither a crash nor another tab costs any play.** This is only tested, in the built site, against a
model. test/crash.py kills Chromium five seconds after random play, and test/races.py has two tabs take
random steps before either has heard from the other. A power cut hasn't been tried. That all of an older
page's play is taken in is tested with what that page saved.

**A window's best chain wins it, with just the links that its score shows.** That's checked each time
that one is read, and one that fails counts as none. It's proved that a win's chain is chosen for saving just
when it has fewer links than the best, or when there's none and it's no worse than any score. That
it then reads back as the same chain, and that Best fits it, are only tested.

**A chain comes back as it was left.** This is only tested. Randomly woven chains, on the shop's
walls and others, must be exactly the same after they're saved and read, or after any run or arc is
lifted and put back. An arc keeps its side when it's pulled away from its axle, and changes it when
it's pulled across. What's read from storage has to pass the rules again.

**A number always gives the same window, and it opens at once.** All 999 are written down, each with
the shopkeeper's route. This is only tested, but for every window: its name, sprockets, toys, supply
and shopkeeper's count have to match a fingerprint, and the shopkeeper's chain has to win it.
test/timing.py opens each one in the built site, and reloads thirteen, and two more with all the back
streets done. None may take more than half a second longer than window 12.

**The bench keeps the limits.** It's proved that no edit, copy or Undo leaves a bench that breaks one,
and a stored bench is checked as it's read. It's proved too that a refused edit changes nothing, and
that an edit's result is accepted just when it keeps the limits. Working out that result is only tested,
as are finding room for a new sprocket, measuring a rim, and telling that a name is blank.

**A move takes both chains along where it can, and no sprocket changes sides.** The sides are checked
on every move. It's proved that a move leaves the name and supply alone, and that each chain is saved
once its new path has been found, the best one only if it still wins. Finding that path is only tested,
against a model that slides the sprocket a little at a time. So no proof says that a chain stays on
whenever it could. It's also only tested that sliding the sprocket back gives the same chain.
test/timing.py makes two moves on a copy of window 12, and neither may take half a second.

**An edit says when it costs a chain, and Undo brings the chain back.** It's proved that:

- a copy, or any change to the wall but a move, takes off the chain and forgets the best one;
- a new name or supply touches neither;
- an edit reports just the chains that it has cost;
- undoing a copy or any change to the wall gives back the whole bench as it was.

The status line, Undo's order and the buttons are only tested. A chain can still be lost for good in
two ways. Undo is forgotten when the tab is reloaded or leaves the bench, or another tab changes the
bench. And undoing a copy or a change to the wall discards, without asking, a chain that has been put
on since and hasn't become the best.

**Undo and a copy ask before they discard a builder's work.** It's proved that Undo keeps a best chain
whose links aren't those that the edit left, unless it has that chain to ask about. It's proved too that
there's nothing to ask about straight after an edit, or for a new name or supply on the same wall. That
this means just the wins since the edit is only tested, against a model with random edits and wins. So
are the copy's question, and that the page waits for an answer to each.

**A chain only becomes the best by winning.** It's proved that no edit gives a best chain to a bench that
had none, and that a win replaces the best one just when it's on the same wall and has fewer links. A
move may make the best chain longer, and Undo may bring back a longer one. It's proved too that the
bench can be shared just when its best chain fits the supply. That the best chain wins is checked each
time it's read. That the page waits for a turn of the crank is only tested.

**A shared window that opens can be won within its supply, whoever made the address.** That's checked
on every call. From the check, it's proved that such a window keeps the limits, and that its
shopkeeper's route tightens to a chain that wins it. It's only tested that a player can sketch that
same chain, that every fair address opens, and that one that's cut short or changed doesn't. The tests
use all 999 windows, randomly built walls, and made-up routes and bytes. test/timing.py also makes up
addresses, of up to 2,000 characters, and none may hold the page for half a second.

**An address gives the window as it was, for good.** This is only tested: three addresses and the
numbers of the toys are written down in tests, and any chain has to come back from its address exactly.
So is the length, which is under 850 characters after the site's name.

**Building and sharing never change another window.** It's proved that no two windows have the same key
for their chains or their wins, and it's only tested that the page keeps to the right one. It's proved
too that shared windows are listed by their turns, that opening one again gives it no new turn, and that
a new one's comes after all that the tab knows of. Otherwise a turn goes by the clock.

All that the page shows and saves is only tested, by page tests that sketch, pull and crank, and
read back the counts, paths and angles. Two tabs are tested against a model, with random steps, and
by examples on the bench and in shared windows. Phones have only been simulated. The
crowd is tested to cover no control or text at 24 sizes of page. How plain a hint is has only been
judged by eye. The tune's notes are tested, but the sound isn't.

The search that found the shopkeeper's routes meets each sprocket at most once and isn't proved to
find the shortest chain, so it may be possible to beat it. Tests run it again on the first twelve
windows and thirty of the rest.

## The code

- site/src/rules has the rules, with no vars or views. To follow a sketch, read sides, taut, chain,
  rollers, rail and drive, in that order.
- The windows are in displays.stet and back_streets.txt, in that folder. Nothing generates them, and
  they mustn't change.
- The workshop's rules are in limits, bench, carry, room, address and post. The format in address.stet
  mustn't change, and the limits can only be widened.
- site/src/state has the game, the workshop, the gestures and the crank. All play is saved through
  saved.stet, whose keys mustn't change. It makes up for saves that Stet's records fail to hear of.
  rules/old.stet has the types that older pages saved.
- site/src/views has the drawings and the controls.

It uses Stet's look, icons, dialog, shortcuts, tabs, tooltips and extra/undo. It leaves out toasts,
since a message here has to stay until the chain changes; menus, since a plain select has a phone's own
picker; extra/data_table, since the chooser's lists are buttons in one fixed order, with nothing to sort
or filter; extra/sortable, since sprockets are placed and not put in order; and extra/zoomable, since a
drag on the wall has to sketch. Undo in Build is a plain list, since it doesn't always put back a whole
earlier bench, as extra/undo would. The questions use the dialog's AlertDialog and not its `confirm`,
so that they can ignore the rest of a double click, however slow.
