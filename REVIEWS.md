# Reviews

The bugs in these two reviews have since been fixed, and the owner has answered their questions.
README.md gives the rules as they now stand.

## 2027-01-09, at 3f211a1

### Bug

**The stone skips across dry land, and on through the woods.**

- Input: on Long Water, turn right until the stone is heading back toward the near shore. Then follow
  that shore to the right, about 10 m out, with the nose at 21° and the edge at 11° to alternate sides,
  so that the skips bite. A simulated player did this through the page's arrow keys, choosing ten
  times a second.
- Right answer: the run ends where the stone comes down on the beach, 289 m to the right and 14 m
  out, after 59 skips. README.md says that a run ends when the stone comes down on a shore, and
  SPEC.md has skips decided by the water at that spot.
- What it did: the stone made 32 more skips over the beach and among the pines, up to 35 m inland,
  with spray, rings, a green marker and the word "Bite". It ended "Out of speed", with 91 skips as a
  "New best", and the last view drew those rings on the land.
- It takes a run that leaves the gates. Of 288 simulated runs along the near shores, 39 came down on
  land, some on each lake.

### For the owner to decide

1. **Should the invisible edge of a wake count as still water?** A slow bite there gains energy, which
   SPEC.md forbids on still water. On Long Water, 155 m out and 18 m to the right, a stone came in at
   6.704 m/s and left at 6.808, from water that was within 0.00001 mm of flat. In 3,000 simulated
   runs, 378 touches gained energy from water within 1 mm and 0.1° of flat.
2. **Should a bite be cut short where SPEC.md doesn't need it?** This is README.md's open question.
   At 10 m/s, nose 20° and edge 12°, the ticket gives 9.954 m/s, which is still a loss, and the stone
   leaves at 9.900. It's the same on a swell, which isn't still water. In those runs 26% of bites were
   cut short, and two in five of those would have lost speed even if whole.
3. **Should distance be the furthest that the stone got?** It's where the run ended. The run in the
   bug above reached the third gate, 114 m out, and scored 7 m.
4. **Should every lift say "Wake lift"?** README.md said so, but a lift at a poor angle shows advice.
   On a 7° face at 12 m/s, nose 20° and edge 20°, the marker is gold and the word is "Lean left". That
   was 11% of lifts. It looks deliberate, so README.md now says what it does.

### Tried, with nothing wrong

- The ticket's cases 1 to 6. In the 3,000 runs: the points, the loss at each skip outside a wake, and
  each ghost saved and read back. Circling a wake to keep a run going lasted 64 s at most.
- The arrow, in every frame of 900 runs at 390×800. It never pointed away from a gate in front of the
  camera. With no buoy on screen, it was missing only within 0.7 m of a gate's middle.
- In Chromium: the result card for a crossing and three more kinds of sinking, in over 150 windows;
  full storage, and a throw after it; double clicks; keys held across "How it works"; and a drag that
  ends on the sound button.
- Not tried: play by hand, other browsers, and listening to the sound.

## 2027-01-09, a second review, at 38007fc

This one looked where the first didn't, mostly at the released site in Chromium. The code hasn't
changed, so the bug and the questions above still stand.

### Bugs

**1. With the browser's text enlarged, the result card hides every ring.**

- Input: set Chromium's default font size to 24 ("Very large"), in a window of 1024×700 or 960×900.
  Throw on Heron Reach, and leave the keys alone.
- Right answer: the rings are in view above the card, as they are at the usual 16. SPEC.md says that
  the run ends with a view of all its rings.
- What it did: the card's words went one or two to a line, and it grew from 128 pixels high to 475
  at 1024×700, and to 564 at 960×900. It covered the rings of all 26 touches and all three gates, and
  it can't be closed without leaving the run.
- At 390×800 with that setting, the card's contents ran off the right of the screen, taking the count
  of lifts and part of "Change lake". At 20 ("Large") and 950×700, it covered only a gate's badge and
  the rim of the nearest ring.

**2. In an upright window, the last view has white dashes along its top edge.** This is only a blemish.

- Input: at 390×800 on Heron Reach, throw and hold → until the stone sinks at 25 m. Wait for the camera
  to rise.
- Right answer: water up to the top of the window.
- What it did: it drew thin white dashes there, up to 56 pixels long in all, which stayed and shifted
  with the wake. They showed after 9 of 12 short runs at 390×800 and 768×1024, and after none of 12 at
  800×360 and 1280×800.

### For the owner to decide

1. **Should the rings show in a window that's both narrow and under 320 pixels high?** README.md says
   that the card wasn't tried there, but a page that's zoomed to 300% or 400% can be that small. At
   455×217 and 320×256 the card hid every ring of the hands-off run, and the first card ran off the
   top. Sideways phones, at 568×260 and 640×280, showed the rings.

### Tried, with nothing wrong

- `stet release` passes. Its site played a hands-off run in real time to 143 m and 25 skips. The sound
  never clipped, and no note began while it was off.
- A ghost saved by the build from before bites (26c4f36) followed its old path in all 83 frames.
- 548 throws in one tab, with no panic and under 5 MB of heap. Leaving the page and coming back.
- Play by the keyboard alone, a second finger, two mouse buttons, and a drag over selected text.
- Blocked storage, forced colors, pixel ratios of 0.25 to 3, and resizing from 1×1 to 5120×1440 during
  and after a run, none of which stopped the game.
- In 900 simulated runs, some steered wildly, the stone and the marker stayed on screen at 390×800 and
  1280×800, and the last view held every ring in five windows.
- Not tried: play by hand, other browsers, a real phone, and listening to the sound.
