# The Boat in the Basement

A one-button game. The boat took eleven years to build, and nobody measured the hall. Work it out
of the basement, and then sail whatever the doorways have left of it.

- **In the basement,** the helpers push straight ahead. Hold Space, the mouse or a finger, and they
  pivot instead, the way that the arrow at the bow points. Start when the mast is in a yellow ring,
  and let go when the boat fills the chalk outline. A tap mends a crooked line.
- **On the pond,** hold to steer and let go to bail. Reach three buoys and the jetty before she fills.
- There's a star for getting home, one for having no leaks and one for having no scratches.
- Houses 1 to 12 get harder, and 13 to 999 are like 12. A house is the same for everyone, so a link
  such as `/?house=7` can be shared. **Watch it done** plays its recorded route.
- P or Escape pauses, R starts again and M mutes. Best scores are kept in the browser.

It's written in Stet, whose pages are experimental. It has only been tried in Chromium.

    stet run --watch    # serves it at http://127.0.0.1:8080, and needs Node 22.15 or later
    stet test           # runs the tests, some of them in Chromium
    stet prove          # proves the claims
    stet release        # writes the site to site/dist

## The rules that it keeps

The hull is 1,802 cells, each 4 cm square. A cell meets a wall when its middle is in one, and this is
judged 60 times a second. The outer 8 cm are planking, and the rest lies in ten compartments. A
compartment is breached once it has lost a cell.

1. **The hull only ever loses material, and only where it meets a wall.** A piece that's cut off from
   the rest therefore stays with the boat.
2. **Each breached compartment is exactly one leak.** A scrape in the planking doesn't leak, but it
   does make the course crooked.
3. **Every floor plan is built around a recorded route that gets the boat out unscratched.**

The brief leaves the rest open, and these were our choices:

- The helpers pick the side to pivot to, by looking two meters along the route. They keep to that
  side for as long as the button is held.
- They slow down while a wall is shaving the boat, and won't force its middle 40 cm into one. So a
  boat can't go through a wall, and there's something left to launch.
- Every leak lets in water at the same rate, and bailing keeps up with one. A smaller hull holds less
  before it sinks. The banks of the pond do no damage.

## What's proved

These hold for any walls and any presses. They say nothing about a call that panics, as one would if
the boat went ten kilometers from the workshop.

| It's proved that | In site/src/rules/ |
|-|-|
| Each tick takes off exactly the cells that are in a wall at the boat's new position, and nothing puts a cell back. | hull.stet, haul.stet |
| A compartment that has lost any cells has exactly one leak, and any other has none. | hull.stet |
| In every plan, pressing the button as the route recorded ends in the garden with every cell still there. That's by the same step that the player's presses go through. | plan.stet, route.stet, haul.stet |
| A push never turns the boat, a pivot never moves its mast, and its middle never goes into a wall. | carry.stet, haul.stet |
| A voyage keeps the hull that it was launched with, and each of that hull's leaks lets in the same water. A boat with no leaks can't sink. | voyage.stet |
| The veer is toward the side that has lost more, and is weaker than the rudder. | voyage.stet |
| Entering a score never makes any house's best worse. | logbook.stet |

## What's only tested

- The geometry that the proofs share with the code: where a cell is when the boat has turned, and
  which compartment it's in. Likewise how far a push or a pivot goes, and to which side.
- That a plan is worth playing. The proof would allow one with no doorways, or with its garden in the
  wrong place. Tests check, on a sample of houses, that every proposed wall is built, that there's no
  short cut, and that a player who is a twentieth of a second off can get out.
- How the boat moves on the pond, when it sinks, and the stars.
- The page: its keys and touches, that it launches the hull that came out, and what it shows. Tests
  play whole games, and read back the figures, both diagrams and some pixels of the canvas.

The scenery has only been looked at. Which sound goes with which event is tested, but nobody has
listened to them.

## The code

site/src/rules/ has no vars or views. A basement is made by itinerary.stet, which records a route,
then architect.stet, which proposes walls, and then plan.stet, which builds those that the boat
misses. game.stet has the state and the clock, paint/ draws the canvas, and views/ has the cards and
gauges over it.

The page uses Stet's look, dialogs, shortcuts, tooltips and icons. It leaves extra/data_table, since
the houses are a grid of buttons with nothing to sort, and extra/zoomable, since a press on the
picture is the game's button. It leaves the toasts too, because the builder's remarks have to come
from where he stands.
