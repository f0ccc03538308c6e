# Steering a Skipping Stone

This is a game for the browser. A spinning stone is thrown for you, and you tip it between skips to
steer it across one of three lakes. You take speed from the wakes of boats, pass through gates for
points, and race the ghost of your best run. At the end the camera rises over all the stone's rings,
and they play the run back as a tune.

## Your first throw

You need Stet, whose pages are experimental, and Node 22.15 or later. The game has only been tried in
Chromium. Run this, and open http://127.0.0.1:8080:

    stet run --watch

Leave Heron Reach chosen, press **Throw**, and keep your hands off the keys. After about 25 seconds the
stone sinks, and the card says "Out of speed", with 10 points, 1 gate of 5, 25 skips and 143 meters.
Each lake is the same at every throw, so you'll get just that. The far shore is 250 m away, and to
reach it you have to steer.

## How to play

Each time that the stone comes down on the water is a **touch**, at which it skips or sinks, and leaves
rings. Its flight from one touch to the next is a **hop**. You tip the stone during a hop, and that
decides what the touch will do. A run plays at half speed.

| Control | What it does |
|-|-|
| ↑ ↓, or W S | These tip the nose. A higher nose makes a longer hop, and about 20° to the water loses least. |
| ← →, or A D | These lean the stone, which turns toward its lower edge when it next touches. |
| Drag anywhere | This does both, like a joystick. |
| Esc | This pauses, as leaving the window does. |

- A **face** is the sloping side of a wave. It's a ramp, or a banked turn if you meet it at a slant.
  Tip the stone to match it.
- A **lift** is a skip that a boat's wake sends off faster than it came. Aim for a wake's rising face,
  and miss the boat.
- **Chop** is a dark patch of small, jumbled waves. It drains speed and spin.
- A **bite** is a skip with a slight lean, which wins back a little speed.
- The spin fades. At first the stone is slow to answer, answers a little sideways, and levels itself.
  Below about 43% spin it's quick to turn, and falls over if it's left alone.

The marker on the water is where the stone will touch. It's green for a clean skip, gold for a lift,
orange for a rough skip, and red for a sinking or for running aground. A violet diamond round it means
a face. The dots show the hop after that.

The dial shows the stone's angle to the water at the marker. Keep its dot near the cross, or in either
small zone to bite. The word over the dial says what's coming, or how to tip the stone.

The next gate has white poles on the water and a ring on the map. "How it works", on the first card and
in a pause, explains the gates, the map and the dial.

## The rules, and what's proved

A line marked "Proved" holds for every input, and nothing else here is proved. The proofs take the
code's formulas as given, and those are only tested: the stone's arc, the shapes of the waves, the boats
and the coast, what a poor angle costs, what a wake adds, and how a skip turns and climbs. The first
three rules are those of SPEC.md.

### A skip or a sinking is decided by the stone's speed and its angle to the water at that exact spot

- Proved: a touch is a skip just when the nose is between 0° and 45° to the water, the edge is within
  40°, and the stone is fast enough for that angle. At such an angle 8 m/s is always enough, under
  4 m/s never is, and more speed never sinks a stone. Nothing else has a say, not even spin or chop.
- Proved: each touch is judged in the first millisecond that the stone is down in the water, by the
  water at its own place. No millisecond of a hop is left out.
- Only tested: the angle that's judged is the water's true one, to a hundredth of a degree, and the
  speed that's judged is the speed at which the stone is moving.
- The stone moves up to 2 cm in a millisecond. In simulated runs that changed the water's angle by up
  to half a degree, and about one verdict in 10,000.

### Each touch counts once

- Proved: one touch is recorded each time that the stone comes down on the water, and none at any
  other time. Earlier touches never change, each scores one skip unless it sank the stone, and a run
  that's over stays as it is.
- Checked at every skip: a touch lasts 60 ms, and no two are closer than that. If a wave would catch
  the stone sooner, the stone rides up it, and leaves more steeply but no faster. The code panics if
  even straight up wouldn't do. It's proved that this check is never bypassed and changes nothing else.
- Only tested: less than 10° more climb is always enough, and the frame rate makes no difference to a
  steadily held push.
- Riding up a wave moves the next touch further on. In simulated runs it moved about one in 10,000, by
  up to 16 ms, and the stone sank either way.

### Still water never gives the stone more energy than it arrived with

- Proved: on perfectly still water the energy of the stone's speed and spin never rises. It leaves from
  the place and height at which it arrived.
- Proved: outside a wake every skip costs over 0.1 m/s. On any water, the faint edge of a wake
  included, only a lift leaves faster than it came.
- Proved: steering can't change a hop that has begun, and spin never comes back. If two touches in a
  row are on still water, the stone has less energy at the second.
- Only tested: the stone gains nothing in mid-air or on the way down to a wave, and the water counts as
  still away from the boats and the patches of waves.

### Bites

- Proved: a touch bites just when it's a skip with the nose at 15° to 25° to the water, the edge at 8°
  to 15° to the water on either side, and no chop at all. The bounds are inclusive.
- Proved: a bite adds 0.4 m/s, and a lift gets all of that. Any other bite is cut short if need be. In
  a wake it leaves no faster than it came. Outside one it still costs just over 0.1 m/s, but always
  gets something back. A skip that doesn't bite gets nothing extra.
- Proved: a bite never makes a lift, since a touch is one only if the wake alone would have sped it up.
  A bite doesn't change the turn or the spin, and the stone climbs as any does at its new speed.
- Outside a wake, bites are cut short below 8.7 to 13.3 m/s, depending on the angle. They earn no
  points, have no color or sound of their own, and have no limit to their number.
- Only tested: nothing bites if the stone is left alone.

### Gates and points

- A gate is two buoys 6 m apart, on a line that's parallel to the shores.
- Proved: a gate is decided once, in the first millisecond that the stone is on or beyond its line,
  even the run's last. It's passed if the stone is then within 3 m of its middle, inclusive, at any
  height. Otherwise it's missed.
- Proved: a passed gate is carved just when the hop that reached it began on a face.
- Proved: the nth gate passed in a row earns 10 × n, doubled if it's carved. A miss restarts the row,
  and crossing the lake adds 50.
- Proved: gates never change how the stone flies, so buoys are no obstacle.
- Only tested: a face is water that slopes 5° or more in any direction, with no chop at all, not even
  the faint rim of a patch. Each lake's gates and the count of gates passed are only tested too.

### How a run ends

- Proved: a run ends when the stone sinks, hits a boat or comes down on land, and at no other time, so
  it has no time limit. The ending says which.
- Proved: coming down on or beyond the far shore's line is a crossing, and only that is credited with
  the whole lake. On or behind the near line it's coming back, and on land between the two it's
  running aground. None of those is a touch, so the stone never skips or sinks on land.
- Each shore is straight for 200 m to either side of the throw, and then bends in as a headland. Rings
  stop at the land's edge. A run that ends on a headland says "Run aground", makes no rings there, and
  counts its meters, points, records and ghost as a sinking does.
- Meters are counted straight across, to where the run ended, even if the stone had been further.
- The boats sail at 1.3 m/s for 120 s of the stone's time, and then coast to a stop over 8 s. It's
  proved how far they've sailed until 120 s, and that it's 161.2 m from 128 s on. A boat that has
  stopped keeps its wake, which still lifts.
- The stone is a point, though it's drawn 84 cm wide. Its rim can brush a boat without ending the run,
  or overlap a gate that it misses, and it passes through a lamp's mast.
- Only tested: the land and the boats that the stone meets are those that are drawn, and no boat is ever
  on land, even in the last view. How a boat slows, a shorter run's meters, the count of lifts and the
  words on the card are only tested too.

### Records and the ghost

- Proved: a run that has ended raises its lake's best meters, skips and points wherever it beats them,
  and changes no other record. A run that hasn't ended changes none. Only the end of a run and the
  sound button can write to Stet's storage in the browser.
- Proved: a run becomes its lake's ghost just when it has ended and beats any that's there, by most
  points, then most whole meters, then least time. A full tie keeps the older, and the other lakes'
  ghosts don't change.
- Proved: in each millisecond a ghost is on the hop that its stone was on, even one that rode up a
  wave, and it stops when its own run did.
- Only tested: the page records the run that was played, under its own lake, and saves nothing if it's
  given up, reloaded or closed.
- Only tested: a throw shows the ghost that the lake had at that moment, as a faint stone on the water
  and the map. It flies on if your run ends first, makes no rings, and changes nothing in your run.
- A ghost makes no sound.
- Only tested: a ghost keeps the path that it was saved with, even an old one that would now bite or
  that skips over land. An unreadable ghost is dropped, while the records stay, best points included,
  and the next run to end there becomes the ghost.
- Only tested: records from before there were gates stay, with no points or ghost until a run ends on
  that lake.

### What the player is told

- Proved: the marker has the place, the water and the speed that the coming touch will have. It's red
  just when the stone's present tilt would sink it, or the hop will run aground. A hop that ends on a
  boat or beyond a shore's line has no marker.
- Proved: a touch's word is "Bite" just when it bites and isn't a lift. That takes the place of "Clean".
- Only tested: a lift's word is "Wake lift", whether or not it bites. If its angle is poor, the marker
  is still gold, but the word says how to tip the stone. A hop that will hit a boat says "Boat!".
- Only tested: the ring at the end of the dots supposes that you'll tip the stone well by then.
- While neither of the next gate's buoys is on screen, an arrow at the edge shows the side to turn
  toward. There's none if the stone is already heading between them, as when a gate is wider than a
  phone's screen. It's proved that there's none after the last gate or once the run is over.
- In a small window the map shows the water ahead, and slides as the stone goes.
- Only tested: the page draws the marker in that place and color, and shows that word and the dial's
  zones. The controls, the figures, the map and the rest of the arrow's rule are only tested too.

### The last view

- Proved: drawing a frame calls the code that draws a touch's rings, for every touch.
- Only tested: that code puts them on the canvas, which is read back for every touch of a sinking, a
  crossing and a run that hit a boat. Rings have their marker's color, and every touch lights up, even
  under a buoy.
- Only tested: the camera comes to hold every ring, from high enough that each looks like one. They're
  clear of the round buttons unless the card is showing in a tiny window. The gates reached are in view
  with their outcomes, and the water is painted to its edges.

### Large text and small windows

Text follows the browser's font size. These limits are for sizes up to 24, and a zoomed page counts as
a smaller window. They're only tested, in about 140 pairs of a font size and a window, with each
screen's longest words and only the test machine's typefaces.

- In a window of at least 390×800 or 960×700, nothing is cut off, and the rings are clear of the result
  card. No card scrolls, though "How it works" may.
- In a smaller one, down to 320×200, cards may scroll, and every word and button can be reached. The
  result keeps to 70% of the height, and may leave the rings little room.
- The score, the instruments, the map and the round buttons can't scroll. Under 390 pixels wide or 300
  high, they grow with the font only as far as there's room.
- At any font size and in any window, the button beside the sound button hides the result, and the rings
  then have all the window below it. The same button brings the card back. That's also tested at font
  size 72, and in a window of 256×130.

## Working on it

    stet prove          # proves the claims
    stet test           # needs Chromium, and takes a few minutes
    stet test --scripts # also tries large text and tiny windows, which needs Python 3.10 or later
    stet release        # writes the site to site/dist

The code is in site/src.

- rules/ has the physics, the lakes, the gates, the records and the ghosts, with no vars or views. Start
  at run.stet.
- picture/ draws the canvas. shading.stet works out the water a pixel at a time, as Wasm, from the
  same surface and coast that the stone meets. The finest ripples are just for show.
- game.stet has the state, stage.stet the frame loop, and app.stet the page. outlook.stet decides what
  the player is told about a landing.
- result.css has the result card's four layouts, and picture/room.stet has the room that each leaves.

Each file's tests are beside it. They share playing.tests, which drives the page, rules/pilots.tests,
which flies runs, and rules/helpers.tests. A helper that needs a module's private names is in that
module's .fakes file. A simulated player crosses each lake, and crosses the first through the page's own
keys. The tests run the sound, but don't listen to it. test/large_text.py drives Chromium itself,
because a page test can't set the browser's font size.

The page uses Stet's look and icons, and widgets/dialog for "How it works". The cards don't use that,
because they shouldn't dim the lake or shut out the sound button and the steering keys. The page leaves
out widgets/shortcuts, because steering needs keys that are held and not pressed.
