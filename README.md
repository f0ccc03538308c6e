# Steering a Skipping Stone

A game on a 2D canvas. The stone is thrown for you. Tip it between skips, take speed from the wakes
of boats, and carve through the gates of three reservoirs, against the ghost of your best run. At the
end the camera rises over all its rings, and they play the run back as a tune.

    stet run --watch    # serves it at http://127.0.0.1:8080
    stet test           # needs Node 22.15 or later and Chromium, and takes a few minutes
    stet test --scripts # also tries large text and tiny windows, which needs Python 3.10 or later
    stet release        # writes the site to site/dist

It's written in Stet, whose pages are experimental. It has only been tried in Chromium.

## How to play

| | |
|-|-|
| ↑ ↓, or W S | Tip the nose. A higher nose makes a longer hop. About 20° to the water loses least. |
| ← →, or A D | Lean. The stone turns toward its lower edge when it next touches. |
| Drag anywhere | Does both, like a joystick. |
| Esc | Pauses, as leaving the window does. |

The marker on the water is where the stone will touch. It's green for a clean skip, gold for a lift,
orange for a rough skip, and red for a sinking or for running aground. The dots show the hop after
that. The dial shows the stone's angle to the water at the marker, so keep its dot near the cross. A
violet diamond round the marker means that the touch is on a wave's face.

The next gate has white poles on the water, and a ring on the map. In a small window the map shows the
water ahead, and slides as the stone goes. "How it works", on the first card and in a pause, explains
the gates, the map and the dial.

While neither of the next gate's buoys is on screen, an arrow at the edge shows the side to turn
toward. There's none if the stone is already heading between them, as when a gate is wider than a
phone's screen, and none after the last gate or once the run is over.

- A wave's face is a ramp, or a banked turn if you meet it at a slant. Tip the stone to match it.
- A touch lasts 60 ms. If a wave rises into the stone's path in that time, the stone rides up it, and
  leaves a little more steeply but no faster.
- A wake's rising face adds speed. Chop drains speed and spin. Hitting a boat ends the run.
- Spin never comes back. At first the stone is slow to answer, answers a little sideways, and levels
  itself. Below about 43% spin it's quick to turn, and falls over if it's left alone.

A run plays at half speed, and each lake is the same at every throw. The browser keeps your best
distance, most skips and most points on each lake. A run that you give up sets no record.

### Land and boats

- Each shore is a straight line for 200 m to either side of the throw, and then bends in as a headland.
  Land is wherever it's drawn, and rings stop at its edge.
- Coming down on or beyond the far line is a crossing, and on or behind the near one is coming back.
- Coming down on land between the two lines is "Run aground". That's no skip, and makes no rings. The
  run counts its meters, records and ghost as a sinking does, without the 50 points.
- Meters are counted straight across, to where the run ended, even if the stone had been further.
- A ghost keeps the path that it was saved with, even an old one that skips over land.
- A run has no time limit. The boats sail for 120 s of the stone's time, and then coast to a stop over
  8 s, clear of any land. A boat that has stopped keeps its wake, which still lifts.

### The bite

- A skip bites when the nose is 15° to 25° to the water, the edge is 8° to 15° to the water on either
  side, and there's no chop at all. The bounds are inclusive. A sinking never bites.
- A bite adds 0.4 m/s, and a lift gets all of that. Any other bite in a wake gets less if need be, so
  that the stone leaves no faster than it came.
- Outside a wake a bite is cut short if need be, so that the skip still costs just over 0.1 m/s. That
  begins below 8.7 to 13.3 m/s, depending on the angle.
- The stone climbs as any does at its new speed, and its turn and spin don't change. Bites earn no
  points, and there's no limit to their number.
- The dial marks the two biting zones, and the word over it is "Bite" in place of "Clean". A bite has
  no color or sound of its own.
- A bite never makes a lift. A touch is a lift only if the wake would have sent the stone off faster
  without the bite.
- A lift's word is "Wake lift", whether or not it bites, unless its angle is poor. Then the marker is
  still gold, but the word says how to tip the stone.

### Gates and points

- A gate is two buoys 6 m apart, on a line parallel to the shores. Buoys are no obstacle.
- It's decided once, in the first millisecond that the stone is on or beyond its line, even the run's
  last. Within 3 m of the middle, inclusive, at any height, it's passed. Otherwise it's missed.
- A passed gate is carved if the hop that reached it began on a wave's face. That's water sloping 5°
  or more in any direction, with no chop at all, so not even the faint rim of a patch.
- The nth gate passed in a row earns 10 × n, doubled if it's carved. A miss restarts the row.
  Crossing adds 50.
- The last view shows the gates reached, with their outcomes, and colors each touch's rings as the
  marker would.

### The ghost

- Each lake keeps its best finished run: most points, then most whole meters, then least time. A full
  tie keeps the older.
- A throw shows the ghost that the lake had at that moment, as a faint stone on the water and the map.
  It flies until its own run ended, even if yours ends first, and makes no rings or sound.
- Records from before there were gates stay, with no points or ghost until a run ends on that lake.
- An unreadable ghost is dropped. The records stay, best points included, and the next run to end
  there becomes the ghost.

### Large text and small windows

Text follows the browser's font size. These limits are for sizes up to 24, and a zoomed page counts as
a smaller window.

- In a window of at least 390×800 or 960×700, nothing is cut off, and the rings are clear of the result
  card. No card scrolls, though "How it works" may.
- In a smaller one, down to 320×200, cards may scroll, and every word and button can be reached. The
  result keeps to 70% of the height, and may leave the rings little room.
- The score, the instruments, the map and the round buttons can't scroll. Under 390 pixels wide or 300
  high, they grow with the font only as far as there's room.
- At any font size and in any window, the button beside the sound button hides the result, and the rings
  then have all the window below it. The same button brings the card back.

### The limits of the rules

- **A stone rides up a wave that it would meet within 60 ms of a skip.** That keeps touches 60 ms
  apart, and moves the touch further on. In simulated runs it moved about one touch in 10,000, by up
  to 16 ms, and the stone sank either way.
- **Time goes in whole milliseconds,** in which the stone moves up to 2 cm. A touch is judged in its
  first millisecond under the water. In simulated runs the water's angle there was up to half a degree
  from that at the very point of entry, which changed about one verdict in 10,000.
- **The stone is a point,** at gates too, though it's drawn 84 cm wide. Its rim can brush a boat
  without ending the run, or overlap a gate that it misses, and it passes through a lamp's mast.

## The rules that it keeps

The proofs take the code's formulas as given, and those are only tested: the stone's arc, the shapes of
the waves, the boats and the coast, what a poor angle costs, what a wake adds, and how a skip turns
and climbs.

**A skip or a sinking is decided by the stone's speed and its angle to the water at that exact spot.**
- Proved: a touch is a skip just when the nose is between 0° and 45° to the water, the edge is within
  40°, and the stone is fast enough for that angle. At such an angle 8 m/s is always enough, under
  4 m/s never is, and more speed never sinks a stone. Nothing else has a say, not even spin or chop.
- Proved: each touch is judged in the first millisecond that the stone is down in the water, by the
  water at its own place. No millisecond of a hop is left out.
- Only tested: that the angle that's judged is the water's true one, to a hundredth of a degree, and
  that the speed that's judged is the speed at which the stone is moving.

**Each touch counts once.**
- Proved: one touch is recorded each time that the stone comes down on the water, and none at any
  other time. Earlier touches never change, each scores one skip unless it sank the stone, and a run
  that's over stays as it is.
- Checked at every skip: no two touches are less than 60 ms apart. If a wave would catch the stone
  sooner, its climb is raised until it's clear, and the code panics if even straight up wouldn't do.
  It's proved that this check is never bypassed, and changes nothing else. That less than 10° more
  climb is always enough is only tested.
- Only tested: that the frame rate makes no difference to a steadily held push.

**Still water never gives the stone more energy than it arrived with.**
- Proved: on perfectly still water the energy of its speed and spin never rises. Anywhere but in a
  wake it leaves over 0.1 m/s slower than it came, even if it bites. It leaves from the place and
  height at which it arrived.
- Proved: on any water, the faint edge of a wake included, a skip leaves faster than it came just when
  it's a lift.
- Proved: steering can't change a hop that has begun, and spin never comes back. If two touches in a
  row are on still water, the stone has less energy at the second.
- Only tested: that it gains nothing in mid-air or on the way down to a wave, and that the water counts
  as still away from the boats and the patches.

**A touch that doesn't bite goes as it did before there were bites, and "Bite" is never a false promise.**
- Proved: a touch bites just when it's a skip at the bite's angles, with no chop at all. It then leaves
  0.4 m/s faster than it would have. Unless it's a lift, it's held to the speed at which it came in a
  wake, and to 0.1 m/s less outside one, where it still always gets something.
- Proved: any other skip gets nothing extra. A bite costs the same spin as before, and its extra speed
  doesn't make a touch a lift.
- Proved: the word for a touch is "Bite" just when it bites and isn't a lift.
- Only tested: that skips turn and climb as they did before, bite or not. That the page shows the
  coming touch's word and the dial's zones, that nothing bites if the stone is left alone, and that an
  old ghost keeps its path.

**A run's ending is what the stone met.**
- Proved: a run ends when the stone sinks, hits a boat or comes down on land, and at no other time.
  The ending says which, and only a stone on the far shore is credited with the whole lake.
- Proved: no touch is on land, so the stone never skips or sinks there.
- Only tested: that the land and the boats that it meets are those that are drawn, the meters of a
  shorter run, the count of lifts, and the words on the card.

**No boat sails onto land.**
- Proved: the distance that a boat has sailed grows by 1.3 m/s for 120 s, and from 128 s on is 161.2 m.
- Only tested: how it slows in between, and that each lake's boats are on the water all the way, in a
  run and in its last view.

**The run ends with a view of all its rings.**
- Proved: drawing a frame calls the code that draws a touch's rings, for every touch.
- Only tested: that this code puts them on the canvas, which is read back for every touch of a
  sinking, a crossing and a run that hit a boat.
- Only tested: that the camera comes to hold them all, from high enough that each looks like a ring,
  and clear of the round buttons unless the card is showing in a tiny window.
- Only tested: the limits for large text and small windows, in about 140 pairs of a font size and a
  window, with each screen's longest words. With the card hidden, the rings are also counted at font
  size 72, and in a window of 256×130. Other typefaces than the test machine's haven't been tried.
- Only tested: the rings' colors, that every touch lights up, even under a buoy, that the water is
  painted to its edges, and that the gates reached are in view with their outcomes.

**Records are kept for runs that end.**
- Proved: a run that has ended raises its lake's best meters, skips and points wherever it beats them,
  and changes no other record. A run that hasn't ended changes none. Only the end of a run and the
  sound button can write to Stet's storage.
- Only tested: that the page records the run that was played, under its own lake, and saves nothing if
  it's given up, reloaded or closed.

**Each gate is decided at most once, by where the stone really was, and earns exactly its points.**
- Proved: a gate is decided in the first millisecond that the stone is on or beyond its line, even
  the run's last, and never again. It's passed just when the stone is then within 3 m of its middle,
  and carved just when the touch that began that hop also counted as a face.
- Proved: the points are 10 × n for the nth gate in a row, doubled if it's carved, and 50 for crossing.
- Only tested: which water counts as a face, that each lake has the right gates, and the count of
  gates passed.

**The ghost flies the very path of the lake's best run, and only a better finished run replaces it.**
- Proved: in each millisecond a ghost is on the hop that its stone was on, even one that rode up a
  wave. It stops when its run did.
- Proved: a run becomes the ghost just when it has ended and beats any that's there. The other lakes'
  ghosts don't change.
- Only tested: that a ghost is the same after a reload, that an unreadable one is dropped, and that
  the page shows the right lake's ghost at the right moment, with no rings.

**Neither gates nor ghost change how the stone flies.**
- Proved: with any other gates, decided in any way, each millisecond of a run goes just the same.
- Only tested: that a run goes the same beside a ghost. The rules of flight are never given one.

**The marker tells the truth about the coming touch.**
- Proved: the forecast behind it has the place, the water and the speed that the touch will have. It
  says "sinking" just when the stone's present tilt would sink it. A hop that will run aground gets
  the same color.
- Only tested: that the marker is drawn there, in that color.

The controls, the figures, the map and the arrow are only tested, though it's proved that the arrow
has no side to point to after the last gate or the run's end. A simulated player crosses each lake,
and crosses the first through the page's own keys. The tests run the sound, but don't listen to it.

## The code

In site/src:

- rules/ is the physics, the lakes, the gates, the records and the ghosts, with no vars or views. Start
  at run.stet.
- picture/ draws the canvas. shading.stet works out the water a pixel at a time, as Wasm, from the
  same surface and coast that the stone meets. The finest ripples are just for show.
- game.stet has the state, stage.stet the frame loop, and app.stet the page.

test/large_text.py drives Chromium itself, because a page test can't set the browser's font size.

The page uses Stet's look and icons, and widgets/dialog for "How it works". The cards don't use that,
because they shouldn't dim the lake or shut out the sound button and the steering keys. The page leaves
out widgets/shortcuts, because steering needs keys that are held and not pressed.
