# The Boat in the Basement

This is a one-button game that runs in a browser. The boat took eleven years to build, and nobody
measured the hall. You work it out of the basement, where the walls shave off whatever they touch, and
then you sail what's left of it round a pond.

## Starting it

You need Stet, and Node 22.15 or later. Run this in the project's folder, and open
http://127.0.0.1:8080.

    stet run --watch

Stet's pages are experimental, and the game has only been tried in Chromium.

## Playing it

The button is Space, the mouse or a finger anywhere on the picture.

**In the basement,** the helpers push the boat straight ahead. While you hold the button they pivot it
instead, the way that the arrow at the bow points. Press when the mast is in a yellow ring, and let go
when the boat fills the chalk outline. A tap mends a crooked line.

**On the pond,** hold the button to steer, and let go to bail. Reach three buoys and then the jetty
before the boat fills. You earn a star for getting home, one for having no leaks and one for having no
scratches.

Houses 1 to 12 get harder, and 13 to 999 are like 12. To learn one, choose "Watch it done" to see its
route, or "Dry run" to try a single turn. P or Escape pauses, B backs up to take a turn again, R starts
again and M mutes.

## An example: getting out of house 1

1. Run `stet run --watch`, and open http://127.0.0.1:8080/?house=1.
2. Choose "Start pushing".
3. After 5.5 seconds, the mast is in the first ring. Hold Space for 2.1 seconds.
4. After 5.3 seconds more, it's in the second ring. Hold Space for 2.1 seconds again.
5. Press nothing more, and the helpers push the boat into the garden.

The prompt says "Out!" and "Daylight at last". A card then comes up, headed "Not a scratch", which
gives the hull as 100%, the leaks as 0 and the course as "True". Choose "Launch her" to sail. If you
take the second turn 0.4 seconds early, you get out with 90.2% of the hull and four leaks.

## How far you can trust it

It's proved, for any floor plan and any presses, that the hull only ever loses material where it meets
a wall, that each breached compartment is exactly one leak, and that the recorded route gets the boat
out unscratched. So are the main rules of backing up, dry runs, sinking and stars.

The page itself is only tested: its keys and touches, its clock, its pictures and how it fits a phone.
So are the geometry that places the hull as it turns, and whether each house is worth playing.
"What's proved" and "What's only tested", below, have the full lists.

## The rules

A *haul* is one attempt to get the boat out. A *tick* is one step of the game, and there are 60 a
second at full pace. The boat's *middle* is the 40 cm square round its mast.

The hull is 1,802 cells, each 4 cm square. A cell meets a wall when its center is in one at a tick. The
outer 8 cm are planking, and the rest lies in ten compartments. A compartment is breached once it has
lost a cell.

### Rules that must always hold

1. **The hull only ever loses material, and only where it meets a wall.** A piece that's cut off
   therefore stays with the boat, where it counts toward the hull and helps it to float. Backing up
   mends nothing, and takes nothing off.
2. **Each breached compartment is exactly one leak,** even one that's wholly gone. A scrape in the
   planking doesn't leak, but it does make the course crooked.
3. **Every floor plan is built around a recorded route that gets the boat out unscratched.**
4. **A dry run's boat is never launched or scored.** Only a boat that was hauled all the way from the
   workshop sails. Backing up never skips a doorway that the mast hasn't been through.
5. **Every dry run can be done.** The recorded presses finish it "Clean", with every ring "on time, on
   line".
6. **A boat that has backed up can get out.** The recorded presses from that place on take it to the
   garden without touching a wall.

### The basement and the pond

- The helpers pick the side to pivot to by looking two meters along the route, and keep to it while
  the button is held.
- They slow down while a wall is shaving the boat, and won't force its middle into one.
- The prompt says "Sliding" when a wall turns a push aside but the mast still moves, and "Stuck" only
  when a push doesn't move the mast at all.
- The last moment of a haul or a dry run stays on the screen before its card comes up.
- Every leak lets in water at the same rate, and bailing keeps up with one. A smaller hull holds less.
  She sinks as soon as she's full, even if that's as she reaches the jetty. The banks do no damage.

### Keys and presses

- A key counts once however long it's held, and B, R and M do nothing in a pause. One Escape is enough,
  whatever tip is showing. P, B, R and M go by the letter that's typed, and not by the key's place.
- The button stays down through a pause, a new start or backing up, until it's let go or the player
  leaves the window. A press that begins on a card or in a pause doesn't hold it.
- A tap that's over between two frames counts. A release that short doesn't, so the pivot goes on to
  the same side.
- **One press never both works the boat and chooses a button.** So one that began on the picture or the
  prompt chooses nothing on a card or a pause that comes up under it. A fresh tap works at once.
- **A double click doesn't turn the boat.** After choosing a button that starts a haul or a dry run, or
  backs up, a mouse or finger press doesn't pivot if it begins within half a second and where that
  button was. That's so at either pace, however long it's held, and even if it was meant as a pivot.
  Every other press counts, including Space, and any press after "Carry on", a launch, R or B.

### Backing up

The pause of a real haul offers to back up to the turn whose room the mast was last in, and B does the
same without pausing. There's no backing up before the mast has been in any turn's room, once the boat
is out, in a dry run, while watching, on the pond or on a card.

The boat goes to where a dry run of that turn starts, facing the same way, and the same haul carries on
at once. If the button is down, a new pivot begins there. A boat can back up any number of times, and
twice running goes to the same place. It costs no star, and nothing about it is saved.

### Dry runs

A dry run starts a whole boat on the recorded route, three seconds of pushing before a turn's first
ring. "Start again" repeats it, whereas a real haul starts again from the workshop. It ends once the
boat is stuck, or its mast and all that's left of it are in the next turn's room or the garden. One
that's sliding goes on, however slowly. Nothing about it is saved.

Its report is headed "Stuck" if the boat was, else "Scraped" if anything was lost, else "Clean". Each
ring gets a line, as in "Ring 1: 24 cm late, 5° too far".

- The line judges the longest press that began with the mast at most 80 cm from the ring's center, and
  the first of equals. With none, the ring was "missed".
- "Early" or "late" is the mast's distance from that center, along the route's line into the ring.
- The angle is from the chalk outline to the heading at release, the shorter way round. It's "too far"
  in the direction that the route pivots, and otherwise "short". Just opposite is "180° too far".
- Both are rounded to whole numbers, with halves away from zero. A 0 is "on time" or "on line".

In a real haul, each loss counts against the turn whose room the mast was last in, or turn 1 before
any. The count lasts through backing up, and each haul counts afresh. Once something is lost, the pause
and the inspection offer a dry run of the turn that lost most, and the first of equals. Taking it
abandons the haul.

### Half pace

Half pace is a switch in the list of turns, the report, and the pause of a haul or a dry run. It's off
when the page opens, isn't saved, and stays as it's set in any house. It halves the speed of hauls and
dry runs, so presses that last twice as long give the same result. Watching and the pond are never
slowed.

A haul that has moved at half pace, however briefly, can't earn the star for no scratches, however
often its boat backs up or is sailed. The verdict says so when that's what cost the star. Switching it
on once the boat is out costs nothing. A whole hull's inspection is headed "Not a scratch" at either
pace.

### Houses and scores

- A house is the same for everyone, and the address always names the one that's shown, as in
  `/?house=7`. Keeping the address right adds no step for Back.
- An address that names no house, such as `/` or `/?house=`, opens the one that was last chosen, or
  else number 1. Following a link doesn't count as choosing. An address with a house that doesn't exist
  opens that one too, and the briefing says so until the player starts, watches, takes a dry run or
  chooses a house.
- Best scores are kept in the browser, and a score is saved only when a voyage ends. A reload keeps
  scores, but no boat.
- If a score, the chosen house or muting can't be saved, a line on the briefing and on the verdict says
  so, until the next such save works. It covers nothing, and doesn't show while the boat moves.

### The screen

- On a phone as small as 320 by 568, either way up, all the words and buttons of each card, the list of
  turns and the pause show without scrolling, and nothing covers a gauge while the boat moves. To that
  end a card takes more of the screen, and its drawing shrinks or goes. The list of houses may scroll,
  and so may a card in a short laptop window.
- If the browser restarts its graphics, the same picture comes back, and the game is untouched.

## What's proved

These hold for any floor plan and any presses. The claims are in site/src/rules/, beside their code.

- **The hull.** Each tick takes off just the cells that are then in a wall, and only a new start puts
  one back. Rule 2 holds. The four bulkheads are 32 and 96 cm ahead of the mast and behind it, and a
  compartment's cells lie between its bulkheads, on its side of the keel. The 80 cells within 20 cm of
  the mast always survive, so there's something left to launch.
- **The route.** The recorded presses get the boat out unscratched, and "Watch it done" follows them.
- **Moving.** A push goes 2 cm straight ahead in a tick, or a third of that just after a scrape. It's
  hindered only if the boat's middle would meet a jamb or a closet, or wouldn't fit in any one room. A
  pivot turns the boat on the spot, by at most three quarters of a degree in a tick, and keeps to one
  side. The middle never goes into a wall, and the mast never jumps one. "Sliding" and "Stuck" follow
  their rule, and a boat that has just moved or turned is never called stuck.
- **Getting out.** A boat is out just when its mast and all that's left of it are in the garden, and it
  loses nothing after that.
- **Backing up.** It's allowed just when its rule says, and goes to where that turn's dry run starts.
  The hull, its losses and any half pace stay as they were. Rule 6 holds, however the boat is scraped.
- **Dry runs.** One starts with a whole boat on the recorded route, which moves as in a real haul. A
  step ends it just when the boat is stuck, wholly in its goal, or out. The report's heading, the press
  that judges each ring, the count of a real haul's losses and the dry run that's offered all follow
  their rules.
- **Half pace.** It applies only to hauls and dry runs, and a tick moves the boat the same at either
  pace. One tick of hauling at half pace costs that boat the third star on every voyage, and the verdict
  blames it just when nothing else cost the star.
- **The pond.** Only a boat that the player has hauled out from the workshop is launched or scored, and
  it sails with the hull that came out. Each leak lets in the same water. She sinks just when the gauge
  reaches 100%, and never without a leak. She's home only after the three buoys and the jetty, in
  order. An unscratched boat holds her course. A scraped one veers toward the side that has lost more,
  and may wander, but the rudder always wins, on any voyage short of days of circling.
- **Scores.** A boat that sinks gets no stars. One that gets home has one if it leaks, three if it has
  no scratch and no half pace, and otherwise two. Each voyage that ends earns one score, for its own
  house, and watching earns none. The page records no other score. Recording one never makes a house's
  best worse, or changes another's.
- **Houses.** Asking for a house by its number opens it. Anything else opens the remembered one, with a
  notice just if something was asked for, which lasts no longer than the first briefing.

The proofs say nothing about a call that panics or never ends. The prover assumes that six functions,
such as `Haul.step`, return where a claim calls them. What the page records is claimed in
site/src/app.stet, and also rests on Stet's experimental model of a page.

One rule is checked each time that a basement is built: the back door is the only way into the garden,
and comes after every turn and every other doorway. It's proved that no plan exists without that, but
not that the check passes. A test builds all 999 houses, and none is refused.

## What's only tested

The proofs take all of this on trust.

- **The hull.** Tests check where each cell is at all 1,440 headings, so that a wall shaves it where
  it's drawn. They check for every cell that the planking is the outer 8 cm.
- **The helpers.** Tests cover which side they choose, how a pivot gathers speed and how a boat slides
  along a wall.
- **The plans.** The proof would allow a plan whose only doorway is the back door. So for all 999
  houses, tests check that every proposed wall is built, that there's no short cut, that no seam
  between rooms stops the boat, and that each hall ends in a doorway of the right width. In four, they
  get a player out who is a twentieth of a second off.
- **Dry runs.** A test plays the recorded presses through every turn of all 999 houses, to check rule 5
  and the three seconds before the first ring. Others check which room, rings and goal a turn has, that
  the game looks for the run's end at every tick, how presses are recorded, and the report's
  centimeters and degrees.
- **Backing up.** A test backs up from every turn of all 999 houses. It finds that no doorway is
  skipped, that any pivot ends, and that twice running goes to the same place.
- **Half pace.** Tests check that the clock goes half as fast, that the page tells the rules its pace,
  that the switch stays as it's set, and that a boat which was never slowed isn't marked as slowed.
- **The pond.** Tests cover the boat's speed and direction, the banks, the strength of the veer, the
  wandering of an evenly scraped boat and how fast the water comes in. In them, a good sailor gets home.
- **The page.** Tests play whole games, to see that the page feeds the rules properly and shows their
  answers. They read back the prompts, the cards, the address, the saved scores, both diagrams and some
  pixels of the canvas, including the bulkheads and the breaches.
- **Keys and presses.** Tests try a late press over each control of each card and the pause, and a
  second click after each button that sets the boat off. They try Escape with the mouse or the focus on
  each toolbar button. The finger in these is emulated.
- **Phones.** Tests lay out the fullest cards, the list of turns, the pause and the gauges at six sizes
  from 320 by 568 up, either way round, and try the cards and gauges again after a failed save. That's
  in the fonts of the machine that runs them, and not on a real phone.
- **A restart of the graphics.** test/graphics_restart.mjs ends Chromium's GPU process, and compares
  every pixel on the briefing, in the basement and on the pond.

The scenery has only been looked at. Which sound goes with which event is tested, but nobody has
listened to them.

## The code

    stet test           # runs the tests, some of them in Chromium
    stet test --scripts # also restarts Chromium's graphics
    stet prove          # proves the claims
    stet release        # writes the site to site/dist

The code is in site/src/, and most files have their tests beside them.

- **rules/** has no vars or views. A basement is made by itinerary.stet, which records a route, then
  architect.stet, which proposes walls, and then plan.stet, which builds those that the boat misses.
  play.stet takes a house from its briefing to its verdict, and wording.stet says what happened.
- **game.stet** holds the Play, runs its clock, and tells the picture when the boat jumps.
- **controls/** turns keys, the mouse and fingers into the one button and the shortcuts.
- **stage.stet** and **paint/** draw the canvas, and **views/** has the cards and gauges over it.
- The page tests share three files. player.tests has their steps and questions, first_house.tests has
  house 1's presses, and screens.tests has the way to each screen.

The page uses Stet's look, dialogs, shortcuts, tooltips and icons. It leaves extra/data_table, since
the houses and the turns are grids of buttons with nothing to sort, and extra/zoomable, since a press
on the picture is the game's button. It leaves the toasts too, because the builder's remarks have to
come from where he stands, and the word of a failed save mustn't cover anything.
