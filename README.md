# The Boat in the Basement

A one-button game. The boat took eleven years to build, and nobody measured the hall. Work it out
of the basement, and then sail whatever the doorways have left of it.

- **In the basement,** the helpers push straight ahead. Hold Space, the mouse or a finger, and they
  pivot instead, the way that the arrow at the bow points. Start when the mast is in a yellow ring,
  and let go when the boat fills the chalk outline. A tap mends a crooked line.
- When a wall turns a push aside but the mast still moves, the prompt says "Sliding". It says "Stuck"
  only when a push doesn't move the mast at all.
- **To take a turn again,** press B, or pause and choose "Back up to turn 7". It costs no star, but
  it mends no scratch.
- **On the pond,** hold to steer and let go to bail. Reach three buoys and the jetty before she fills.
- There's a star for getting home, one for having no leaks and one for having no scratches.
- Houses 1 to 12 get harder, and 13 to 999 are like 12. **Watch it done** plays a house's recorded
  route, and **Dry run** lets you practice one turn of it.
- A house is the same for everyone, and the address always names the one that's shown, as in
  `/?house=7`, so it can be shared. Keeping it right adds no step for Back.
- An address that names no house, such as `/` or `/?house=`, opens the one that was last chosen, or
  else number 1. Following a link doesn't count as choosing. An address with a house that doesn't
  exist opens that one too, and the briefing says so until the player starts, watches,
  practices or chooses.
- P or Escape pauses, B backs up, R starts again and M mutes. A key counts once however long it's
  held, and B, R and M do nothing in a pause. One Escape is enough, whatever tip is showing. P, B, R
  and M go by the letter that's typed, and not by the key's place.
- Best scores are kept in the browser. If a score, the chosen house or muting can't be saved, a line
  on the briefing and on the verdict says so, until the next such save works. It covers nothing, and
  doesn't show while the boat moves.
- If the browser restarts its graphics, the same picture comes back, and the game is untouched.

On a phone as small as 320 by 568, either way up, all the words and buttons of each card, the list of
turns and the pause show without scrolling, and nothing covers a gauge while the boat moves. The card
takes more of the screen, and its drawing shrinks or goes. The list of houses may scroll, and so may a
card in a short laptop window.

It's written in Stet, whose pages are experimental. It has only been tried in Chromium.

    stet run --watch    # serves it at http://127.0.0.1:8080, and needs Node 22.15 or later
    stet test           # runs the tests, some of them in Chromium
                        # with --scripts, it also restarts Chromium's graphics
    stet prove          # proves the claims
    stet release        # writes the site to site/dist

## Presses

**One press does one thing.** It never both works the boat and chooses a button. So a press that began
on the picture or the prompt chooses nothing on a card or a pause that comes up under it. A fresh tap
works at once.

**A double click doesn't turn the boat.** After choosing a button that starts a haul or a dry run, or
backs up, a mouse or finger press doesn't pivot if it begins within half a second, at either pace, and
where that button was. That's so however long it's held. Every other press counts, including Space,
and any press after "Carry on", since the boat may be at a ring. So does a press after a launch, or
after the keys R and B.

The page can't know what a second click means, so that rule has a limit. A double click that's slower,
or that strays off the button, or that's on "Carry on", still turns the boat. And a press that was meant
as a pivot is lost if it's that soon and in that place.

## Backing up

The pause of a real haul offers to back up to the turn whose room the mast was last in, and B does the
same without pausing. There's no backing up before the mast has been in any turn's room, once the boat
is out, in a dry run, while watching, on the pond or on a card.

The boat goes to where a dry run of that turn starts, facing the same way, and the haul carries on at
once. If the button is being held, it stays down, and a new pivot begins there. Backing up can be done
any number of times, and twice running goes to the same place. "Start again" still goes to the
workshop.

It's the same boat and the same haul, which is inspected, launched and scored as usual. Whatever was
shaved off stays off, and still counts against the turn that lost it. Nor does backing up win back a
star that half pace has cost. Nothing about it is saved.

## Learning a house

**A dry run** starts a whole boat on the recorded route, three seconds of pushing before a turn's
first ring. It's hauled like any other, and "Start again" repeats it. It ends once the boat is stuck,
or its mast and all that's left of it are in the next turn's room, or the garden after the last turn.
One that's sliding goes on, however slowly.

**Its report** is headed "Stuck" if the boat was, else "Scraped" if anything was lost, else "Clean".
Each ring gets a line, as in "Ring 1: 24 cm late, 5° too far".

- It judges the longest press that began with the mast at most 80 cm from the ring's center, and the
  first of equals. With none, the ring was "missed".
- "Early" or "late" is the mast's distance from that center, along the route's line into the ring.
- The angle is from the chalk outline to the heading at release, the shorter way round. It's "too far"
  in the direction that the route pivots, and otherwise "short".
- Both are rounded to whole numbers, with halves away from zero. A 0 is "on time" or "on line".

**In a real haul,** each loss counts against the turn whose room the mast was last in, or turn 1
before any. Once something is lost, that haul's pause and its inspection offer a dry run of the turn
that lost most, and the first of equals. Taking it abandons the haul. Each haul counts afresh.

**Half pace** is a switch in the list of turns, the report, and the pause of a haul or a dry run. It's
off when the page opens, and then stays as set, in any house. It halves the speed of hauls and dry
runs, so presses that last twice as long give the same result. Watching and the pond are never slowed.
A haul that has moved at half pace, however briefly, can't earn the star for no scratches, however
often its boat is sailed. The verdict says so when that's what cost the star. Nothing about dry runs
or the pace is saved.

## The rules that it keeps

The hull is 1,802 cells, each 4 cm square. A cell meets a wall when its middle is in one, and this is
judged 60 times a second. The outer 8 cm are planking, and the rest lies in ten compartments. A
compartment is breached once it has lost a cell.

1. **The hull only ever loses material, and only where it meets a wall.** A piece that's cut off from
   the rest therefore stays with the boat, where it counts toward the hull and helps it to float.
   Backing up puts nothing back, and takes nothing off.
2. **Each breached compartment is exactly one leak,** even one that's wholly gone. A scrape in the
   planking doesn't leak, but it does make the course crooked.
3. **Every floor plan is built around a recorded route that gets the boat out unscratched.**
4. **A dry run's boat is never launched or scored.** Only a boat that was hauled all the way from the
   workshop sails. Backing up never skips a doorway that the mast hasn't been through.
5. **Every dry run can be done.** The recorded presses finish it "Clean", with every ring "on time, on
   line".
6. **A boat that has backed up can get out.** The recorded presses from that place on take it to the
   garden without touching a wall.

The brief leaves the rest open, and these were our choices:

- The helpers pick the side to pivot to, by looking two meters along the route. They keep to that
  side for as long as the button is held.
- The button stays down through a pause or a new start, until it's let go or the player leaves the
  window. A press that begins on a card or in a pause doesn't hold it.
- A release that's over between two frames doesn't count, so the pivot goes on to the same side. A
  tap that short does count.
- A reload keeps scores, but no boat. A score is saved only when a voyage ends.
- The helpers slow down while a wall is shaving the boat, and won't force its middle 40 cm into one. So a
  boat can't go through a wall, and there's something left to launch.
- A dry run's last moment stays on the screen before its report, as a haul's does before its
  inspection. A boat that reaches the garden without ever being wholly in the next turn's room ends
  its dry run there. A heading that's just opposite the outline is "180° too far".
- Half pace costs nothing if it's switched on once the boat is out. The inspection of a whole hull is
  headed "Not a scratch" at either pace, since that's about the hull and not the star.
- Every leak lets in water at the same rate, and bailing keeps up with one. A smaller hull holds less
  before it sinks. She sinks as soon as she's full, even if that's as she reaches the jetty. The
  banks of the pond do no damage.

## What's proved

These hold for any floor plan and any presses. They're about the game's rules. That the page feeds the
rules properly and shows their answers is only tested, apart from the last row. So is everything under
"What's only tested", which the rules below take on trust.

A *tick* is one step of the game, and there are 60 a second at full pace. A *haul* is one attempt to
get the boat out. The boat's *middle* is the 40 cm square round its mast.

| It's proved that | In site/src/rules/ |
|-|-|
| **The hull** | |
| Each tick takes off just the cells that are then in a wall, at either pace and in a dry run too. Only a new start puts a cell back. | hull.stet, haul.stet, dry_run.stet, play.stet |
| A compartment that has lost any cell has exactly one leak, and any other has none. | hull.stet |
| The four bulkheads are 32 and 96 cm ahead of the mast and behind it. A compartment's cells lie between its bulkheads, on its side of the keel. | design.stet |
| The 80 cells within 20 cm of the mast always survive, so there's something left to launch. | design.stet, haul.stet, play.stet |
| **The basement** | |
| A player who makes the recorded presses gets the boat out unscratched. **Watch it done** follows that same route. | plan.stet, route.stet, haul.stet, play.stet |
| A push goes 2 cm straight ahead in a tick, or a third of that just after a scrape. It's hindered only if the boat's middle would meet a jamb or a closet, or wouldn't fit in any one room. | pose.stet, carry.stet, haul.stet, walls.stet |
| A pivot turns the boat on the spot, by at most three quarters of a degree in a tick, and keeps to one side. | pose.stet, carry.stet, haul.stet |
| The boat's middle never goes into a wall, and its mast never jumps one. | haul.stet |
| While pushing, the prompt is "Stuck" if the mast didn't move, "Sliding" if it was turned aside, and otherwise "Pushing". A boat that has just moved or turned is never called stuck. | haul.stet |
| A boat is out just when its mast and all that's left of it are in the garden. It loses nothing after that. | haul.stet |
| The only way into the garden is the back door, which comes after every turn and every other doorway. | plan.stet, haul.stet |
| **Backing up** | |
| A boat can back up just when it's in a real haul, isn't out, and has had its mast in a turn's room. It goes to where a dry run of the last such turn starts. | losses.stet, haul.stet, play.stet |
| Backing up mends nothing, takes nothing off, and doesn't undo half pace. | haul.stet, play.stet |
| From there, the recorded presses get the boat out with no more loss, however it has been scraped. | haul.stet, play.stet |
| **Dry runs and half pace** | |
| A dry run starts with a whole boat on the recorded route, which moves as it would in a real haul. | haul.stet, dry_run.stet, play.stet |
| A dry run is over just when the boat is stuck, wholly in the room that it's making for, or out. That the game asks this at every tick is only tested. | dry_run.stet |
| Its report is headed "Stuck" if the boat was, else "Scraped" if anything was lost, else "Clean". | wording.stet |
| A ring is judged by the longest press within 80 cm of it, and the first of equals. With no such press, it's missed. | ring.stet |
| Each cell that a real haul loses counts once, against the turn whose room the mast was last in. Each haul counts afresh. | losses.stet, play.stet |
| A haul offers a dry run just when it has lost something. That's of the turn that lost most, and the first of equals. | losses.stet, play.stet |
| Half pace applies only to hauls and dry runs, and a tick moves the boat the same at either pace. | play.stet |
| One tick of hauling at half pace costs that boat the third star on every voyage. The verdict blames half pace just when nothing else cost the star. That a boat which was never slowed can't be marked as slowed is only tested. | play.stet, logbook.stet, wording.stet |
| **The pond** | |
| Only a boat that the player has hauled out from the workshop, with any backing up on the way, is launched. It sails with the hull that came out. A dry run's boat is never launched or scored. | play.stet, voyage.stet |
| Each leak lets in the same water. The boat sinks just when its gauge reaches 100%, and with no leaks it can't sink. | voyage.stet |
| The boat is home only after reaching the three buoys and the jetty, in order. | voyage.stet |
| An unscratched boat holds its course. A scraped one veers toward the side that has lost more, and may wander, but the rudder always wins. This covers any voyage short of days of circling. | voyage.stet |
| **Scores and houses** | |
| A boat that sinks gets no stars. One that gets home has one star if it leaks, three if it has no scratch and no half pace, and otherwise two. | logbook.stet |
| A voyage earns one score when it gets home or sinks, for the house where it was sailed. Watching earns none. | play.stet |
| Asking for a house by its number opens that house. Asking for anything else opens the remembered one, with a notice that lasts no longer than the first briefing. Asking for nothing opens it with no notice. | play.stet |
| The page records no score but those that voyages earn. Recording one never makes a house's best worse, and changes no other house's. | ../app.stet, logbook.stet |

The proofs say nothing about a call that panics or never ends. The prover assumes that six functions,
such as `Haul.step`, return where a claim calls them. The last row also rests on Stet's experimental
model of a page.

## What's checked as it runs

That the back door is the last doorway, and the only way into the garden, is checked each time that a
basement is built. It's proved that no plan exists without that, but not that the check passes. A
test builds all 999 houses, and none is refused.

## What's only tested

- Where each cell is as the boat turns, and so that a wall shaves it where it's drawn. This is tried at
  all 1,440 headings. That the planking is the outer 8 cm is tried for every cell.
- Which side the helpers choose, how a pivot gathers speed, and that a boat slides along a wall.
- That a plan is worth playing. The proof would allow one whose only doorway is the back door. For all
  999 houses, tests check that every proposed wall is built, that there's no short cut, that no seam
  between two rooms stops the boat, and that each hall ends in a doorway of the right width. For four,
  they check that a player who is a twentieth of a second off can get out.
- That every dry run can be done. A test plays the recorded presses through every turn of all 999
  houses, and checks that each starts three seconds before its first ring and ends "Clean", with every
  ring "on time, on line".
- That backing up skips no doorway, ends any pivot, and goes to the same place twice running. A test
  backs up from every turn of all 999 houses, and finds the mast in the hall that leads to that turn's
  room.
- Which room and which rings are a turn's, that a dry run's goal is the next room, how its presses are
  recorded, and the centimeters and degrees in its report.
- That the clock goes half as fast at half pace, that the page tells the rules which pace it's going
  at, and that the switch stays as it's set.
- On the pond: the boat's speed, that it goes the way that it points, the banks, how strong the veer
  is, that an evenly scraped boat does wander, how fast the water comes in, and that a good sailor can
  get home.
- That the page reads the house from its address and keeps the shown one there, that a link doesn't
  change the remembered house, and that Back gains no step.
- That the cards, the list of turns, the pause and the gauges fit at 320 by 568, 360 by 640, 375 by
  553, 375 by 667, 568 by 320 and 667 by 375, with house 999, eight turns, three rings, ten breaches
  and a boat that gets home. The cards and the gauges are tried again after a failed save. That's with
  a touch screen, in the fonts of the machine that runs the tests, and not on a real phone.
- That one press does one thing, which is tried over each control of each card and the pause. That a
  second click doesn't pivot, which is tried after each button that sets the boat off. That one Escape
  pauses, with the mouse or the focus on each toolbar button. The finger in these is emulated.
- That the same picture comes back after the graphics restart. test/graphics_restart.mjs ends
  Chromium's GPU process, and compares every pixel on the briefing, in the basement and on the pond.
- The page: its keys and touches, its clock, that each card comes up, that a score is saved and that
  nothing erases it, and all that it shows. That includes the bulkheads and the breached compartments
  in both pictures. Tests play whole games, and read back the figures, both diagrams and some pixels
  of the canvas.

The scenery has only been looked at. Which sound goes with which event is tested, but nobody has
listened to them.

## The code

site/src/rules/ has no vars or views. A basement is made by itinerary.stet, which records a route,
then architect.stet, which proposes walls, and then plan.stet, which builds those that the boat
misses. play.stet takes a house from its briefing to its verdict. dry_run.stet runs one turn,
ring.stet judges its presses, and losses.stet finds where a haul went wrong and which turn it can back
up to. Outside that folder, game.stet holds the Play and runs its clock, paint/ draws the canvas, and
views/ has the cards and gauges over it.

The page uses Stet's look, dialogs, shortcuts, tooltips and icons. It leaves extra/data_table, since
the houses and the turns are grids of buttons with nothing to sort, and extra/zoomable, since a press
on the picture is the game's button. It leaves the toasts too, because the builder's remarks have to
come from where he stands, and the word of a failed save mustn't cover anything.
