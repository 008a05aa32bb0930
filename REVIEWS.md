# Reviews

## 2027-01-08, of 8a57918

One small bug, and no wrong answer or panic. Harbor, the top dip and the side dip are as in TICKET.md.

### Bug

**The first click on Share or Try is lost after typing a long name.** In a 1280 by 800 window, win
Harbor with the top dip and choose Build. Type "The Harbor on a Sunday Morning" in Name, and without
pressing Enter, click Share with the mouse.

- Right answer: the name is taken and the address shows, since the button is enabled and was clicked.
  That's what happens with the name "Quay".
- What it did: it took the name, the button moved down, and no address showed. A click on Try stays in
  Build in the same way. A second click on Share works, and nothing that's saved is lost.

### For the owner to decide

README.md allows each of these, but each can cost a builder some work.

1. **Undo in Build silently discards a win that came after the edit.** Win Harbor with the side dip, move
   the idler to (400, 100), and win with the top dip, for 152 links. Undo in Build makes the best chain
   174 again. The ticket asks for the old chains back, but nothing says that a better one went, and
   there's no Redo. Likewise, Undo after the ticket's case 5 disables Share.
2. **A small move can cost the best chain, and moving back doesn't restore it.** The ticket says that
   Share stays ready. Move Harbor's whale to (560, 150) and back: the 151-link chain is on, but Share
   needs another turn of the crank. On the 999 shopkeeper's chains, 6% of the allowed nudges of 20 units
   would cost the best chain, and a quarter of those take the chain off too. Should it be kept until it
   wins again, as one that outgrows the supply is?
3. **A drag that stays inside the loop can take the chain off.** With the top dip, drag the idler by
   (390, 400) and (560, 520), under the whale, to (740, 400). The page says "The chain would run into
   itself", since it only considers the straight way. As three moves, it leaves a 134-link chain on.
4. **"Undo brings it back" doesn't last.** Win Harbor and add an idler. After a reload, or a new name
   typed in another tab, Undo is disabled and both chains are gone for good. A refused edit clears the
   notice too, though Undo still works then.
5. **"Copy to the workshop" replaces the bench without asking.** If the bench had no chain, the status
   line says nothing, and after a reload the old wall can't be had back.

### Tried, with nothing wrong

- About 73,000 moves through the rules, on random walls and all 999 windows. Each matched sliding the
  sprocket in small steps, wherever that gave a chain, and each carried chain read back the same.
  Each that still won on one of the 999 also came back the same from its address.
- 133 random drags on a copy of window 12 in the built site. The limits, sides, link counts and
  clearance were checked by separate geometry, along with each notice of a loss, and Undo's result.
  Nine of those walls were shared, and won in another browser with the shopkeeper's count.
- Moves by mouse, touch and keyboard, with drags at 12 sizes of page. Undo and Delete during a move.
- Two tabs, with an edit in one during a drag or a turn of the crank in the other, and Back to a tab
  whose bench had changed. Full storage, and a stored bench that was cut short or broke a limit.
- Huge, empty and fractional numbers, odd names, broken and made-up addresses, the chooser's pictures,
  a wall of 15 sprockets and a scribble of 600 points.
- On the numbered windows: a star, a worse win after a better one, Best after a reload, a toy on five
  teeth and a figure of eight.

Not tried: sound, real phones, and any browser but Chromium.

## 2027-01-08, of 211ec2b

A second review of the same code, which looked where the first didn't. It found one rare bug, and no
wrong answer or panic. The border is (20, 20), (1100, 20), (1100, 680), (20, 680).

### Bug

**A win's score and star are lost if another tab saves at the same moment.** Open the page in two browser
windows, side by side. Sketch the border in window 1 in the first, and in window 2 in the second. Press
"Turn the crank" in the first, and press Clear in the second just as the first wins, 1.7 to 2 seconds later.

- Right answer: window 1 is "★ Done in 115 links", and window 2 has no chain. An earlier ticket
  (8f4717b) says that no score or star is ever lost, and README.md that playing on never costs a score.
- What it did: the first said "It works!", but after a reload the chooser said "Not done yet", and Best
  was disabled. There was no notice. With Clear pressed a little sooner, the score stayed, but the
  cleared chain came back by itself.
- It takes close timing, but less so as progress grows. Each try below pressed Clear at another moment
  near the win. The back streets' scores and chains were put in storage beforehand.

  | Back streets done | Tries | Apart by | Score lost | Clear lost |
  |-|-|-|-|-|
  | none | 36 | 1.5 ms | 1 | 2 |
  | 88 | 19 | 7 ms | 1 | 7 |
  | all 987 | 16 | 35 ms | 4 | 7 |

### For the owner to decide

1. **A browser that crashes loses the latest wins.** Win windows 1, 2 and 3, wait 20 seconds, and kill the
   browser. When it started again, 2 and 3 were "Not done yet", with no notice. Quitting it properly kept
   all three. That's how the browser's storage works, and README.md says that no proof covers it. Does
   "No score or star is ever lost" include a crash?
2. **A name can still look blank.** The braille blank, U+2800, is accepted as a whole name, and is shared.
   README.md calls a name blank if it has only characters that don't show.

### Tried, with nothing wrong

- 64,000 pulls through the rules, on 1,600 tightly packed walls full of ties. Each chain that was accepted
  came back the same from its saved form and its route. Unless the sketch went right through an axle, it
  also matched the tests' separate model of sides, and was the same when drawn in reverse.
- Over 2,000 random steps on the numbered windows in the built site, by mouse, touch and keyboard. Pulls
  were checked against their previews, along with Undo, reloads, and the scores after every step.
- The largest inputs: all 987 back streets done with both chains, which is 3.2 MB and fits in storage, 500
  shared windows, and scribbles of 200 laps. None held the page for half a second.
- Double clicks on Next window, Copy to the workshop, and a tile that has that button behind it.
- Shortcuts with nothing focused, in Help and in a text field. Odd numbers in the chooser, and addresses
  with a query or a broken escape. Thirteen odd names, through a reload and an address.
- A second finger, a phone turned during a sketch, and a drag that's let go outside the page.
- Storage that's blocked, a script that loads slowly, dark mode and forced colors.
- The notes that the music box starts, when it's on, muted and reloaded.
- A failed turn of the crank in one tab, and then an Undo in another that makes that chain a winner. It
  still needs a new turn.

Not tried: listening to the sound, a screen reader, real phones, and any browser but Chromium.
