# Reviews

## 2027-01-09, at 3f211a1

### Bug

**The stone skips across dry land, and on through the woods.**

- Input: on Long Water, turn right until the stone is heading back toward the near shore. Then follow
  that shore to the right, about 10 m out, with the nose at 21° and the edge at 11° to alternate sides,
  so that the skips bite. A simulated player did this through the page's arrow keys, choosing ten
  times a second.
- Right answer: the run ends where the stone comes down on the beach, 289 m to the right and 14 m
  out, after 59 skips. README.md says that a run ends when the stone comes down on a shore, and
  SPEC.md has skips decided by the water at that spot.
- What it did: the stone made 32 more skips over the beach and among the pines, up to 35 m inland,
  with spray, rings, a green marker and the word "Bite". It ended "Out of speed", with 91 skips as a
  "New best", and the last view drew those rings on the land.
- It takes a run that leaves the gates. Of 288 simulated runs along the near shores, 39 came down on
  land, some on each lake.

### For the owner to decide

1. **Should the invisible edge of a wake count as still water?** A slow bite there gains energy, which
   SPEC.md forbids on still water. On Long Water, 155 m out and 18 m to the right, a stone came in at
   6.704 m/s and left at 6.808, from water that was within 0.00001 mm of flat. In 3,000 simulated
   runs, 378 touches gained energy from water within 1 mm and 0.1° of flat.
2. **Should a bite be cut short where SPEC.md doesn't need it?** This is README.md's open question.
   At 10 m/s, nose 20° and edge 12°, the ticket gives 9.954 m/s, which is still a loss, and the stone
   leaves at 9.900. It's the same on a swell, which isn't still water. In those runs 26% of bites were
   cut short, and two in five of those would have lost speed even if whole.
3. **Should distance be the furthest that the stone got?** It's where the run ended. The run in the
   bug above reached the third gate, 114 m out, and scored 7 m.
4. **Should every lift say "Wake lift"?** README.md said so, but a lift at a poor angle shows advice.
   On a 7° face at 12 m/s, nose 20° and edge 20°, the marker is gold and the word is "Lean left". That
   was 11% of lifts. It looks deliberate, so README.md now says what it does.

### Tried, with nothing wrong

- The ticket's cases 1 to 6. In the 3,000 runs: the points, the loss at each skip outside a wake, and
  each ghost saved and read back. Circling a wake to keep a run going lasted 64 s at most.
- The arrow, in every frame of 900 runs at 390×800. It never pointed away from a gate in front of the
  camera. With no buoy on screen, it was missing only within 0.7 m of a gate's middle.
- In Chromium: the result card for a crossing and three more kinds of sinking, in over 150 windows;
  full storage, and a throw after it; double clicks; keys held across "How it works"; and a drag that
  ends on the sound button.
- Not tried: play by hand, other browsers, and listening to the sound.
