# One Chain for Everything

This is a puzzle that runs in a web page. A shop window is full of mechanical toys, and there's only
one crank. You drag a loop among their sprockets, and it snaps tight into a chain. Then you turn the
crank, and see who marches backward. There are 999 windows to win, and a workshop in which to build
your own and send it to a friend.

## Getting started

The page is written in Stet, whose pages are experimental. Run this in the project's top folder, and
open http://127.0.0.1:8080.

    stet run --watch

### Win the first window

1. Press near the top left corner of the wall, drag to the other three corners in turn, and let go.
   The loop snaps tight around all three sprockets, and the gauge says "115 of 120 links".
2. Press "Turn the crank". The drummer marches on, the teapot pours, and a card says "★ It works!".

In later windows, some toys are blue. Those belong on the other side of the chain from the crank,
and the orange ones on the same side. Help, at the top of the page, has more.

### Build a window and share it

1. Press "Windows", and choose "Workshop". Your bench starts with only the crank.
2. Press the drummer in the tray. Type 900 for X and 350 for Y, and press "Move".
3. Choose "Try", drag around the corners as before, and turn the crank to win with 101 links.
4. Press "Share", and copy the address. It opens your window for anyone who can reach the site, with
   your chain as the one to beat.

## What's proved, and what's only tested

The prover has shown that a *proved* rule holds for every input. A *checked* rule is one that the
program tests on every call, refusing whatever fails. The rest is only tested, on examples and
random inputs. The proofs about chains cover sketches that are accepted. That a fair sketch is
accepted is only tested, as is making a sketch from a drag.

**Sides.** It's checked that the chain encloses just the axles that the sketch did, and that each
arc curls as its side demands. From that, it's proved that whatever turns goes clockwise just when
it was drawn on the crank's side, and that nobody wins with a toy on the wrong one. The tightening
and the test for enclosure are only tested, against separate models.

**Crossing.** Each chain's clearance is checked, at rest and along its runs and arcs. From that,
it's proved that links that share no roller stay half a link apart, and that the straight pieces
that stand for the runs and arcs stay 16.05 apart, wherever a link or more lies between them both
ways around. It's only tested that those pieces follow the chain to 0.03, that the rollers lie on
it, and that a loop that keeps 16.1 from itself isn't refused for rubbing.

**Teeth, links and winning.** The rules for when a sprocket turns, which way it goes and when a
chain wins are proved. So are counting an arc's teeth and rounding a length up to links, to a
thousandth of a unit. Finding and measuring the arcs and runs are only tested.

**Scores and best chains.** The rule for a star is proved, and so is the score that a window shows
for its saved wins. It's proved that only equal wins in the same window share a record, that adding
wins never loses a score or a star, and that a win's chain is chosen as the best just when the rules
say. It's checked that a best chain wins with the links that its score shows. That the page saves
just the wins, with the right counts, and never removes one, is only tested.

**Saving.** It's proved that the sketch that's read for a window or the bench is the one that was
saved for it, and that saving it leaves every other's alone. It's proved too that an older page's
chain never hides one that this page has saved, or changes another window's. Those proofs take it
that the browser writes the one record that it's given. That it does, and that a sketch tightens to
exactly the same chain again, are only tested. So are crashes, races between tabs, and taking in the
rest of an older page's play.

**The bench.** These rules are proved:

- No edit, copy or Undo breaks a limit. An edit is accepted just when its result keeps them, and one
  that's refused changes nothing.
- A new name or supply leaves both chains alone, and any change to the wall but a move costs both,
  as a copy does. An edit reports just the chains that it has cost.
- A move keeps the name and supply. It saves each chain whose new path is found, and the best one
  only if that still wins.
- Undoing a copy or a change to the wall gives back the whole bench.
- Undo keeps a best chain whose links aren't those that the edit left, unless it has that chain to
  ask about. It has nothing to ask straight after an edit, or for a new name or supply on the same
  wall.
- No edit gives a best chain to a bench that had none, and a win replaces it just when it's on the
  same wall with fewer links. The bench can be shared just when its best chain fits the supply.

It's checked that a stored bench keeps the limits, that its best chain wins, and that a move changes
no sprocket's side. Working out an edit's result, finding room, measuring a rim and telling that a
name is blank are only tested. So is finding a moved chain's path, so no proof says that a chain
stays on whenever it could, or that sliding the sprocket back gives the same chain. Undo's order,
and that the two questions come just when they should, are only tested.

**Shared windows.** Every address is checked, and from that it's proved that a window that opens
keeps the limits and is won by its shopkeeper's chain. It's proved that shared windows are listed by
their turns, that one keeps its turn, and that a new one's comes after all that the tab knows of.
It's only tested that every fair address opens the window that made it, that a damaged one doesn't,
and that a player can sketch its chain.

**Everything else is only tested.** That includes all that the page shows, and its speed. Each of
the 999 windows has to match a fingerprint, and be won by its shopkeeper's chain. That chain may not
be the shortest, since the search that found it meets each sprocket once at most. The page has only
been tried in Chromium, and phones have only been simulated. How plain a hint is was judged by eye,
and the tune's notes are tested but its sound isn't. A power cut hasn't been tried.

## The rules

Distances are in the wall's units. The wall is 1120 by 700, and a link is 18.

### The chain

- The chain keeps to the side of each sprocket on which it was drawn. A sketch that goes over a
  sprocket counts by the side of its axle.
- A loop that would cross itself, or come within 16 of itself, is refused, and the old chain stays
  on. A stray curl that pulls out is forgiven. A roller is drawn 15 wide.
- To change a chain, drag a piece of it over a sprocket, or sketch a new one from a bare spot. An
  arc keeps its side when it's pulled away from its axle, and changes it when it's pulled across. A
  piece that's lifted and put back changes nothing.
- The loop's length, rounded up to whole links, must be no more than the supply. Spare links stay in
  the box. A longer loop is shown with a gap, and drives nothing.
- A sprocket has one tooth engaged for each whole link on each of its arcs. It turns just when the
  chain fits, and it and the crank each have six. The crank turns clockwise, and so does whatever is
  on its side.

### Winning

- A chain wins, after a turn of the crank, just when it turns every toy the right way. A wall with
  no toy can't be won. An idler may skip or be left out.
- After that turn, a toy that has gone wrong is labeled "backward", "skipping", "no chain" or
  "still", and a crank that skips is labeled "skipping".
- A window's score is the fewest links that have won it, and a star is for using no more than the
  shopkeeper's chain. Playing on never costs either. Hint chalks one run of that chain.
- Each window keeps the chain that earned its score, and Best puts it back. Only a win with fewer
  links replaces it. A score that has no such chain, or one that no longer wins with those links,
  gets one at the next win that matches or beats it.

### The shop

- There are twelve windows on the high street, and those from 13 to 999 are in the back streets. The
  chooser lists the back streets that are done. A number always gives the same window.
- No window takes more than half a second longer to open or reload than window 12, and no move or
  address holds the page for half a second.
- A crowd gathers below a window that works, and each numbered or shared window that's done adds to
  it. It never covers a control or any text.
- The "It works!" card covers no control. On a phone it's under the buttons, and is scrolled into
  sight.
- The page plays by mouse, touch or keyboard, and Help lists the keys. The music box can be muted.

### Building

- There's one bench, which starts as "My Window" with 300 links. Any other window can be copied to
  it, without its chains. Building and sharing never change another window, or its chains, score or
  star.
- Build adds, moves, changes and removes sprockets. Try plays as any window does, with no hint, star
  or score. Each tab has its own choice of the two, and a reload keeps the last one that was made.
- An edit that breaks one of these limits changes nothing, and the status line says why.
  - There's one crank of 20 teeth, which can only be moved.
  - Each toy is there once at most, with 23 to 30 teeth. There are six idlers at most, with 10 to
    12.
  - Axles sit on whole units. Each rim is 30 or more from the edges, and 60 or more from other rims.
  - The supply is from 1 to 999 links.
  - The name has 1 to 30 Unicode code points, and isn't only spaces and characters that don't show.
    It's kept just as it was typed. The braille blank, U+2800, counts as showing, so a name can look
    blank.
- A new sprocket goes in the most open spot, and is refused for room only if the smallest fits
  nowhere.
- A typed X and Y take effect together, at Move or Enter. After a name or a supply is typed, one
  click or tap on any control takes it, and then works the control.
- A press that never moves more than 14 units only chooses a sprocket, so a tap can't cost a chain.

### What an edit does to the chains

- A move takes the chain and the best chain along, and they pull tight again with every sprocket on
  the same side. The sprocket goes straight to its new place, however it was dragged, and pushes any
  chain in its way. If that would tangle a chain, it keeps its old route instead, provided that no
  sprocket changes sides.
- A move is made even if a chain can't follow. One that would cross or rub itself comes off, and a
  best chain that would no longer win is forgotten. A move leaves the supply alone, and may lengthen
  the best chain, but only a win makes a chain the best.
- A copy, or any other change to the wall, takes the chain off and forgets the best chain.
- A new name or supply leaves both alone. A best chain that's too long for the supply, after that or
  a move, is kept, and Best puts it on with its gap.

### Undo, and the two questions

- In a window or in Try, Undo takes back a change to the chain. In Build it takes back an edit or a
  copy.
- Undoing a copy or a change to the wall gives back both chains exactly as they were, and discards
  any that have been put on since. Undoing a new name or supply leaves the chains alone, even one
  that has won since.
- A tab can only undo its own changes. It forgets them when it leaves the window or is reloaded, or
  when another tab changes that chain or the bench. A chain that an edit cost is then lost for good.
- Undo asks first just when it would discard a best chain that was won since the edit, even if it
  would bring back one as short or shorter. The question gives that chain's links.
- A copy asks first, naming the bench, if that has any sprocket besides the crank.
- In either question, Cancel has the focus, and it and Escape change nothing. A double click never
  answers. If another tab changes the bench meanwhile, the question closes and nothing is done.

### Sharing

- Share is enabled just when the best chain fits the supply, and otherwise the page says what's
  missing.
- An address carries the name, the wall, the supply and the best chain. It may have 2,000
  characters, and in fact has under 850 after the site's name. The same address is the same window
  for good, and another name, wall, supply or chain makes another. So does another order of adding
  the sprockets.
- It opens a "Shared window", whose shopkeeper's chain is the builder's. That has its own chain,
  score and best chain. The chooser lists each with a picture of its wall, in the order first
  opened, going by the clock where one tab hadn't heard of another's.
- Anything after a "#" counts as an address, and is taken out of the address bar once it's read. One
  that's cut short, can't be read, breaks a limit or has a chain that doesn't win changes nothing
  that's saved, and the usual window opens.

### Saving, and tabs

- Scores, stars, chains, best chains, the bench and the shared windows are kept in the browser, and
  come back as they were left. Once they're five seconds old they outlast a crash, though which
  window is open, Build or Try, and Mute may go back a little.
- A reload returns to the window or bench that was last open, even if the page came by an address. A
  save takes a moment, and the browser asks before a tab is closed or reloaded during one.
- Every tab shows the same bench, and the same chain in the same window. What two tabs save at the
  same moment is all kept, except that if both change the same chain, or the bench, either change
  may stand. Of two wins with the same links at once, either may be the best chain.
- What an older page saved is copied in, and left where it was. If such a page is still open, its
  wins and shared windows go on being added, but each of its chains, and its bench, is only taken
  once.
- Whatever is read back has to pass the rules again. Progress, a bench or a list of shared windows
  that can't be read starts afresh. A record that can't be read is left out and copied to "unread/",
  and an older page's text is set aside, as under "progress.unread".
- If storage is full, the page says so, and new chains and scores aren't saved.

### Notices

- The status line says when a saved chain no longer passes the rules, when something saved can't be
  read or the browser refuses to read it, and when an address doesn't work. Such a notice stays
  until the player starts a sketch, fits a chain or opens another window.
- When an edit or a copy costs a chain, it says so, and that Undo brings it back. That's only in the
  tab that made the edit, and stays until the next edit, Undo or Try, or until that tab's Undo is
  forgotten.

## The code

    stet test           # runs the tests, of which the page's need Chromium
    stet test --scripts # also times, races and kills the built site, which needs Python
    stet prove          # proves the claims
    stet release        # writes the site to site/dist

**site/src/rules** has the rules, with no vars or views.

- To follow a sketch, read sides, taut, chain, rollers, rail and drive, in that order.
- The windows are in displays.stet and back_streets.txt. Nothing generates them, and they mustn't
  change.
- The workshop's rules are in limits, bench, carry, room and address. The format in address.stet
  mustn't change, and the limits can only be widened.
- What's saved is in records, place, wins and arrivals, whose keys mustn't change. older_saves.stet
  has the types that older pages saved.

**site/src/state** has what the page remembers as it runs.

- startup.stet opens the page, current.stet has the open window, and game.stet has its chain and
  Undo. Beside them are the workshop, the gestures in hand.stet, and the buttons in controls.stet.
- All play is saved through saved.stet, to the records in stores.stet. older.stet takes in older
  pages' saves, unreadable.stet sets aside what can't be read, and tabs.stet makes up for saves that
  Stet's records fail to hear of.

**site/src/views** has the drawings and the controls, and words.stet there has the status line's
messages.

The page tests share the steps in site/src/player.tests, and the walls and sketches in
rules/cases.tests. The scripts in test/ do what a page test can't: they time the site, race two
tabs, kill the browser, and list all that's saved. They drive it through player.py and page.js.
Models and spec functions are kept apart from the code that they check, even where they look like
copies.

The page uses Stet's look, icons, dialog, shortcuts, tabs, tooltips and extra/undo. It leaves out
toasts, since a message here has to stay until the chain changes; menus, since a plain select has a
phone's own picker; extra/data_table, since the chooser's lists are buttons in one fixed order, with
nothing to sort or filter; extra/sortable, since sprockets are placed and not put in order; and
extra/zoomable, since a drag on the wall has to sketch. Undo in Build is a plain list, since it
doesn't always put back a whole earlier bench, as extra/undo would. The questions use the dialog's
AlertDialog and not its `confirm`, so that they can ignore the rest of a double click, however slow.
