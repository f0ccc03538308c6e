# Steering a Skipping Stone

A game on a 2D canvas. The stone is thrown for you. Tip it between skips, take speed from the wakes
of boats, and carve across one of three reservoirs. At the end the camera rises over all its rings,
and they play the run back as a tune.

    stet run --watch    # serves it at http://127.0.0.1:8080
    stet test           # needs Node 22.15 or later and Chromium, and takes a few minutes
    stet release        # writes the site to site/dist

It's written in Stet, whose pages are experimental. It has only been tried in Chromium.

## How to play

| | |
|-|-|
| ↑ ↓, or W S | Tip the nose. A higher nose makes a longer hop. About 20° to the water loses least. |
| ← →, or A D | Lean. The stone turns toward its lower edge when it next touches. |
| Drag anywhere | Does both, like a joystick. |
| Esc | Pauses, as leaving the window does. |

The marker on the water is where the stone will touch. It's green for a clean skip, gold for a lift,
orange for a rough skip and red for a sinking. The dots show the hop after that. The dial shows the
stone's angle to the water at the marker, so keep its dot near the cross.

- A wave's face is a ramp, or a banked turn if you meet it at a slant. Tip the stone to match it.
- A touch lasts 60 ms. If a wave rises into the stone's path in that time, the stone rides up it, and
  leaves a little more steeply but no faster.
- A wake's rising face adds speed. Chop drains speed and spin. Hitting a boat ends the run.
- Spin never comes back. At first the stone is slow to answer, answers a little sideways, and levels
  itself. Below about 43% spin it's quick to turn, and falls over if it's left alone.

A run plays at half speed, and each lake is the same at every throw. The browser keeps your best
distance and most skips on each lake. A run that you give up sets no record.

## The rules that it keeps

**A skip or a sinking is decided by the stone's speed and its angle to the water at that exact spot.**
- Proved: a touch is a skip just when the nose is between 0° and 45° to the water, the edge is within
  40°, and the stone is fast enough for that angle. At such an angle 8 m/s is always enough, under
  4 m/s never is, and more speed never sinks a stone. Each touch is judged by the water at the stone's
  own place, in that millisecond.
- Only tested: the stone's arc, the shape of the waves, and turning their slope into an angle.

**Each touch counts once.**
- Proved: a touch is recorded when a hop ends on the water, and at no other time. Earlier touches
  never change, no two are less than 60 ms apart, and a run that's over stays as it is.
- Only tested: finding where a hop ends, that the touches agree with counting the times that the stone comes down through the
  surface, and that the frame rate makes no difference to a steadily held push.

**Still water never gives the stone more energy than it arrived with.**
- Proved: on still water the energy of its speed and spin never rises. Anywhere but in a wake it
  leaves slower than it came, and no touch adds spin. It leaves from the place and height at which it
  arrived.
- Only tested: that it gains nothing in the air either, however it's steered, and that the water
  counts as still away from the boats and the patches.

It's also proved that a record is the better of the old one and the new run, and leaves the other
lakes' alone. Everything on the screen is only tested: the controls, the figures, the map, the marker,
and that the last view holds every ring. A simulated player crosses each lake, and crosses the first
through the page's own keys. The tests run the sound, but don't listen to it.

## The code

In site/src:

- rules/ is the physics, the lakes and the records, with no vars or views. Start at run.stet.
- picture/ draws the canvas. shading.stet works out the water a pixel at a time, as Wasm, from the
  same surface that the stone meets. The finest ripples and the distant headlands are just for show.
- game.stet has the state, stage.stet the frame loop, and app.stet the page.

The page uses Stet's look and icons. It leaves out widgets/dialog, because the cards shouldn't dim
the lake or shut out the sound button and the steering keys, and widgets/shortcuts, because steering
needs keys that are held and not pressed.
