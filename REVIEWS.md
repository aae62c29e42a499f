# Reviews

The bug below has since been fixed, and the questions decided. README.md says what holds today.

## 2027-01-08, of commit 6f10596

One bug, which loses a kept farm's edits. None was found in the moves, the farmer or the commentary.

### Bug: Play in a builder left open in another tab wipes out kept work, without warning

1. In tab A, choose Farms, "Build a farm" and Keep.
2. In tab B, choose Farms and Edit on Nýibær. Change nothing.
3. In tab A, add a lane, paint grass on its squares 3 and 4, name the farm Hóll, then Keep and Leave.
   Farms lists Hóll.
4. In tab B, press Play.

**The right answer:** Hóll is still kept, or the player is asked before it's replaced. She edited
nothing in tab B and asked only to play. The page asks before it deletes a farm or discards even
unkept changes, and README.md says that it's tested for following another tab's changes.

**What it did:** the one-lane Nýibær replaced Hóll, with no question or notice in either tab. After a
reload Hóll was gone, and Undo couldn't bring it back. Tab B's only sign was that "Kept" had turned to
"Keep". This isn't a race, since it happened with seconds between the steps. If Hóll has a medal, that
goes too, and tab B then warns only that "this change gives up her medal here".

### For the owner to decide

- **Should Play ask first when 20 farms are kept?** It closes the builder, and a passing notice says
  that the new farm isn't kept. Deleting another and pressing "Keep this farm" does save it. But it
  can't be edited until then, and choosing any other farm discards it without asking.
- **Should a damaged career get a sentence?** With its save cut short, the page opened at Heat 1 and
  began a new career, and said nothing. A damaged farm does get one.
- **Are counts that two tabs lose in the same instant acceptable,** like the race for the 20th place?
  Two scripted tabs, lifting her at once, counted 33 of 40 lifts. Taking turns 150 ms apart, they
  counted all 40, so a player at one keyboard shouldn't meet it.
- **Is 568 by 260 a window to support?** There, the bottom 8 pixels of "Call the farmer" are below the
  fold. It can still be read.

### What was tried

All of it was on the released page in Chromium, with real storage and workers, and emulated touch.

- 2,970 random keys on the seven farms and 20 random built ones, with 54 lifts and 442 reviews, against
  a model written for this review. Her square, the moves, perfect scores, hints' lengths, "chances are
  gone" and the career's mouthfuls, rows, lifts and reviews all agreed.
- 160 random edits in the builder, whose verdicts, rings and perfect scores agreed with that model.
- The highlights of a round with a crash, a lift and struck moves. A lift that's double-clicked, F as a
  capital, and Keep and Play twice. A save from before the farmer.
- Farms of 1, 32 and 33 green squares. Twenty farms of 249,968 positions were listed in 0.7 s, and the
  slowest of 500 keys on one took 0.2 s.
- Links that were cut short, mangled, deeply nested, outside the limits or opened while building.
  Names with markup, emoji and control characters. The Back button, and a worker that wouldn't load.
- Five built farms with 30-letter names, in 15 windows from 320 to 1366 wide, at rest and stuck.

Not tried: other browsers, a real phone, and a tab that's still running an older build.

## 2027-01-08, of commit d59a8d8

A second review of the same code, which looked where the first didn't. **It found no new bug.** The one
above is still open.

### For the owner to decide

- **Should a farm that couldn't be saved still look kept?** With storage blocked or failing, Farms lists
  it among the kept ones, Leave doesn't ask, and "Keep this farm" takes its link out of the address. A
  reload then loses it. She is warned, by "Your changes couldn't be saved on this device" and by the
  browser before the reload.
- **Should a tab that's left open across a release be told to reload?** Once a newer tab had saved her
  career, a tab from before the farmer could no longer save it, and a medal won there was gone after a
  reload. It said only that changes couldn't be saved. It overwrote nothing, and could still keep farms.
- **Is "no key waits over half a second" meant for slow phones?** On the farm of 249,968 positions, the
  first steps and R took 0.1 to 0.2 s, where README.md says about 50 ms. With the processor slowed four
  times they took up to 0.6 s, and slowed six times, up to 1 s.

### What was tried

All of it was on the released page in Chromium, but for the older tab, a development build of 9dfe10a.

- Saves: a browser that's closed or crashed, a reload straight after Keep, blocked storage and failing
  writes. A tab that's frozen, or brought back by Back, after another has won a medal and kept a farm.
  Deleting a farm while another tab edits it or shows its highlights.
- 806 taps and reviews on 31 random built farms in four phone windows, against a new model. At rest,
  she and the center of each step and red ring were in view and uncovered. One more tap, just after a
  link was opened on a busy machine, did nothing, and that didn't happen again in four tries.
- Her place at every frame of four-row slides, reviews, lifts and highlights, in the back lane of the
  tallest roofs, in five windows.
- 24 built farms with 40 hurried keys each. The drawing always ended the same as in a new tab that made
  only the moves that stood.
- The builder: that each of 69 squares can be hit in eight windows, drags that leave the farm, and
  building, playing and finishing by keyboard alone.
- Keys while a dialog is open or its focused button has gone, and with Ctrl, Alt, Shift or Meta. Double
  clicks on Edit, Play and Delete. Reduced motion and forced colors. An attempt of 4,002 moves.
- A link through the real clipboard, with a query before it, and by Back and Forward. Keeping its farm
  and score from the result, with 20 kept already and after making room.

Not tried: other browsers, a real phone, and a screen reader.
