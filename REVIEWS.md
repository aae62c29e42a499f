# Reviews

## 2027-01-08, of commit 6f10596

One bug, which loses a kept farm's edits. None was found in the moves, the farmer or the commentary.

### Bug: Play in a builder left open in another tab wipes out kept work, without warning

1. In tab A, choose Farms, "Build a farm" and Keep.
2. In tab B, choose Farms and Edit on Nýibær. Change nothing.
3. In tab A, add a lane, paint grass on its squares 3 and 4, name the farm Hóll, then Keep and Leave.
   Farms lists Hóll.
4. In tab B, press Play.

**The right answer:** Hóll is still kept, or the player is asked before it's replaced. She edited
nothing in tab B and asked only to play. The page asks before it deletes a farm or discards even
unkept changes, and README.md says that it's tested for following another tab's changes.

**What it did:** the one-lane Nýibær replaced Hóll, with no question or notice in either tab. After a
reload Hóll was gone, and Undo couldn't bring it back. Tab B's only sign was that "Kept" had turned to
"Keep". This isn't a race, since it happened with seconds between the steps. If Hóll has a medal, that
goes too, and tab B then warns only that "this change gives up her medal here".

### For the owner to decide

- **Should Play ask first when 20 farms are kept?** It closes the builder, and a passing notice says
  that the new farm isn't kept. Deleting another and pressing "Keep this farm" does save it. But it
  can't be edited until then, and choosing any other farm discards it without asking.
- **Should a damaged career get a sentence?** With its save cut short, the page opened at Heat 1 and
  began a new career, and said nothing. A damaged farm does get one.
- **Are counts that two tabs lose in the same instant acceptable,** like the race for the 20th place?
  Two scripted tabs, lifting her at once, counted 33 of 40 lifts. Taking turns 150 ms apart, they
  counted all 40, so a player at one keyboard shouldn't meet it.
- **Is 568 by 260 a window to support?** There, the bottom 8 pixels of "Call the farmer" are below the
  fold. It can still be read.

### What was tried

All of it was on the released page in Chromium, with real storage and workers, and emulated touch.

- 2,970 random keys on the seven farms and 20 random built ones, with 54 lifts and 442 reviews, against
  a model written for this review. Her square, the moves, perfect scores, hints' lengths, "chances are
  gone" and the career's mouthfuls, rows, lifts and reviews all agreed.
- 160 random edits in the builder, whose verdicts, rings and perfect scores agreed with that model.
- The highlights of a round with a crash, a lift and struck moves. A lift that's double-clicked, F as a
  capital, and Keep and Play twice. A save from before the farmer.
- Farms of 1, 32 and 33 green squares. Twenty farms of 249,968 positions were listed in 0.7 s, and the
  slowest of 500 keys on one took 0.2 s.
- Links that were cut short, mangled, deeply nested, outside the limits or opened while building.
  Names with markup, emoji and control characters. The Back button, and a worker that wouldn't load.
- Five built farms with 30-letter names, in 15 windows from 320 to 1366 wide, at rest and stuck.

Not tried: other browsers, a real phone, and a tab that's still running an older build.
