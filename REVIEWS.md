# Reviews

## 2027-01-09, of 322346d

One bug was found, in the keys. None was found in the hull, the leaks, backing up or the scores.

### Bug: Escape doesn't pause while a toolbar button's tip is showing

**Input,** in desktop Chromium. In house 1, choose "Start pushing", and click the toolbar's "Start
again" with the mouse. The mouse can then be moved away. Take the first turn with Space (push 5.5 s,
hold 2.1 s), push 1 s more, and press Escape once.

**The right answer** is the pause, with the hull at 100%. README.md says "P or Escape pauses".

**What it did.** The tip "Start again R" had come up during the turn, and stayed. Escape didn't pause.
The helpers went on pushing, and ten seconds later the hull was at 64.4% with 6 leaks, which backing
up doesn't mend.

It also happens after clicking "Pause" and carrying on by Space or Escape with the mouse left where it
was, after tabbing to the toolbar, and while the mouse rests on any of its three buttons. A second
Escape does pause, and so does P.

### For the owner to decide

- **A dry run that has gone wrong can take minutes to report.** In house 1's turn 1, push 3 s, tap for
  0.1 s, and press nothing more. The boat creeps along the far wall for 74 s before it's stuck. After
  the shortest tap, of one tick, that's 406 s. This follows README.md, since a sliding boat isn't
  stuck. R starts again, but gives no report. Should so slow a slide end the run?
- **Backing up mends nothing.** A boat that's at 69.1% with 4 leaks is still so after "Back up to turn
  1". That follows SPEC.md, and README.md says so. But the button doesn't, and a player may finish a
  long haul expecting a star that has already gone.
- **Some screens that the rule for phones doesn't cover have to be scrolled.** "Choose a house" does
  at 320 by 568, and on every sideways phone that was tried. In a laptop's window of 1366 by 650,
  `/?house=boat` has the third piece of advice behind "Start pushing" until the card is scrolled.

### What was tried

- **The rules:** 120 hauls in ten houses, with random presses and backing up. Each tick's losses and
  the turn on offer matched a plain model, and the recorded presses then got every boat out with no
  more loss. A player who's a twentieth of a second off got out of all 999 houses, with at least 77.8%.
- **The controls, in Chromium:** held and repeated keys, Caps Lock, keys in a pause wherever the focus
  is, two mouse buttons, two fingers, and 250 random keys and waits. B was tried twice running, at half
  pace, and with the mast already in the garden.
- **Scores:** a worse voyage after a better one, another tab's save, R just after getting home, full
  storage (the page says so), and a logbook that's cut short (it's set aside, and play goes on).
- **Houses:** 17 odd addresses, and 12 odd entries in "Choose a house".
- **Layout:** each card, the list of turns, the pause and the gauges at 41 sizes, from 320 by 568 up.
- **The claims:** three slips were planted in a copy, and every claim was still proved. They were
  telling the rules that it's always full pace, marking every launched boat as slowed, and never
  ending a dry run. README.md now says that those parts are only tested.

Not tried: a real phone, any other browser, or listening to the sound.

## 2027-01-09, a second review, of 28f10fe

Three bugs were found, all in the page, and the worst is first. None was found in the rules or the
saved scores. The program hasn't changed since the review above, so its bug is still open too.

### Bug: a finger that's on the picture as a card comes up presses the card's button, and loses the boat

**Input,** in Chromium with an emulated touch screen of 375 by 667. Haul the boat out of house 1 with a
finger on the prompt, which looks like the game's button (push 5.5 s, hold 2.1 s, push 5.3 s, hold
2.1 s). About 1.15 s after it says "Out!", touch the prompt for 0.3 s more. The inspection comes up
while the finger is down.

**The right answer** is the inspection, "Not a scratch", waiting for "Launch her". The press began on
the picture, before there was a card. A mouse that does the same presses nothing.

**What it did.** Lifting the finger chose "Try the basement again". The unscratched boat was gone, with
no score and no way to get it back, and a new haul had begun in the workshop.

It's the same at all four upright phone sizes. Sideways, the prompt isn't over the card. The other
cards do it too, at 375 by 667:

- A scraped boat's inspection chose "Dry run turn 2", which also abandons the haul.
- The report of house 1's first dry run chose "Back to the workshop", before it could be read. This is
  the likeliest case, since a dry run ends just as the boat comes up to the next ring.
- The verdict on a boat that had sunk opened "Choose a house".

### Bug: the boat is invisible after the browser restarts its graphics

**Input,** in desktop Chromium. In house 1, start pushing and pause after 2 s. End the browser's GPU
process, as DevTools' `Browser.crashGpuProcess` does. That stands in for a reset of the graphics
driver. Wait 4 s, and choose "Carry on".

**The right answer** is the same picture as before, with the boat in it.

**What it did.** The rooms, the rings and the helpers all came back, but the boat and its mast didn't.
The haul went on, and the unseen boat was shaved to 92.4% with 2 leaks. Neither backing up nor the
scrape brought it back. "Start again" did, at the cost of the haul. If the reset comes during the
briefing, the haul that follows has no boat either.

### Bug: the notice of a failed save covers the water gauge and the prompt on a phone

**Input,** with a touch screen of 375 by 667, and the site's storage full. Choose house 1 in "Choose a
house", and leave the notice "Your changes couldn't be saved on this device." where it is. Haul the
boat out (push 5.5 s, hold 2.1 s, push 4.9 s, hold 2.1 s), and launch her.

**The right answer** is a notice that leaves the gauges clear. README.md says that on a phone "nothing
covers a gauge while the boat moves".

**What it did.** The notice stayed through the haul and the voyage. It hid the prompt, how much water
was aboard and which buoy was next, and a finger held on the prompt didn't pivot the boat. With storage
blocked, at 320 by 568, it also hid the briefing's "Dry run" and "Choose a house". "Dismiss" clears it,
so this is the least of the three.

### For the owner to decide

- **A double click on "Start pushing", "Carry on" or "Back up" turns the boat.** The second click lands
  on the picture, and counts as a tap. In house 12, one of 0.1 s had put the boat 15 cm off the line by
  the first turn's room, and that house's doors have 14 cm to spare. Should it count?
- **P, B and R do nothing with a Russian keyboard layout,** where those keys give other letters. The
  buttons are still there.

### What was tried

The page was the one that `stet release` writes, in Chromium.

- **Touch and the mouse:** a press that lasts across the coming of each card, and double clicks and
  double taps on the briefing's buttons, on "Pause" and on three of the pause's buttons.
- **The browser:** blocked storage, dark mode, forced colors, and leaving in a pivot and coming Back,
  which gives the pause with the button up. A score that was saved meanwhile was shown, and kept.
- **Speed:** about 60 frames a second in house 999, and 37 at worst, with 7.3% of the hull left.
  Windows went from 273 by 130 to 3840 by 2160. The heap stayed under 4 MB through 300 new starts.
- **The rules as JavaScript,** which the gate runs as native code. Their 100 tests pass with `--js`,
  including those of all 999 houses.
- **The arrow,** in all 999 houses. It points the route's way at every ring, with the mast 19 cm and
  the bow 10° off. Early in each hall after a turn, a tap turns back a bow that's 1° to 10° off.
- **The pond:** 243 boats from badly timed hauls, with a good sailor. Every voyage ended, and every
  boat with two leaks or fewer got home.

Not tried: a real phone, any other browser, or listening to the sound. A real phone may take a longer
touch as a long press, and so not press the card's button.
