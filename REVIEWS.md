# Reviews

## 2027-01-09, of 322346d

One bug was found, in the keys. None was found in the hull, the leaks, backing up or the scores.

### Bug: Escape doesn't pause while a toolbar button's tip is showing

**Input,** in desktop Chromium. In house 1, choose "Start pushing", and click the toolbar's "Start
again" with the mouse. The mouse can then be moved away. Take the first turn with Space (push 5.5 s,
hold 2.1 s), push 1 s more, and press Escape once.

**The right answer** is the pause, with the hull at 100%. README.md says "P or Escape pauses".

**What it did.** The tip "Start again R" had come up during the turn, and stayed. Escape didn't pause.
The helpers went on pushing, and ten seconds later the hull was at 64.4% with 6 leaks, which backing
up doesn't mend.

It also happens after clicking "Pause" and carrying on by Space or Escape with the mouse left where it
was, after tabbing to the toolbar, and while the mouse rests on any of its three buttons. A second
Escape does pause, and so does P.

### For the owner to decide

- **A dry run that has gone wrong can take minutes to report.** In house 1's turn 1, push 3 s, tap for
  0.1 s, and press nothing more. The boat creeps along the far wall for 74 s before it's stuck. After
  the shortest tap, of one tick, that's 406 s. This follows README.md, since a sliding boat isn't
  stuck. R starts again, but gives no report. Should so slow a slide end the run?
- **Backing up mends nothing.** A boat that's at 69.1% with 4 leaks is still so after "Back up to turn
  1". That follows SPEC.md, and README.md says so. But the button doesn't, and a player may finish a
  long haul expecting a star that has already gone.
- **Some screens that the rule for phones doesn't cover have to be scrolled.** "Choose a house" does
  at 320 by 568, and on every sideways phone that was tried. In a laptop's window of 1366 by 650,
  `/?house=boat` has the third piece of advice behind "Start pushing" until the card is scrolled.

### What was tried

- **The rules:** 120 hauls in ten houses, with random presses and backing up. Each tick's losses and
  the turn on offer matched a plain model, and the recorded presses then got every boat out with no
  more loss. A player who's a twentieth of a second off got out of all 999 houses, with at least 77.8%.
- **The controls, in Chromium:** held and repeated keys, Caps Lock, keys in a pause wherever the focus
  is, two mouse buttons, two fingers, and 250 random keys and waits. B was tried twice running, at half
  pace, and with the mast already in the garden.
- **Scores:** a worse voyage after a better one, another tab's save, R just after getting home, full
  storage (the page says so), and a logbook that's cut short (it's set aside, and play goes on).
- **Houses:** 17 odd addresses, and 12 odd entries in "Choose a house".
- **Layout:** each card, the list of turns, the pause and the gauges at 41 sizes, from 320 by 568 up.
- **The claims:** three slips were planted in a copy, and every claim was still proved. They were
  telling the rules that it's always full pace, marking every launched boat as slowed, and never
  ending a dry run. README.md now says that those parts are only tested.

Not tried: a real phone, any other browser, or listening to the sound.
