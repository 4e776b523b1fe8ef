# Reviews

Of the bugs below, 3, 4 and 10 are still open, and the others have been fixed. The owner has answered
the questions, and README.md gives those limits.

## 2027-01-09, at 6105f45

I drove the built page in Chromium: tracing, Undo, reloads, two tabs, full and unreadable storage,
four window sizes, a saved SVG, and mandalas of up to 2,400 strokes. Uncommitted tests ran up to 20
random edits on each of 600 sheets, 6,900 traces that follow their ghost's own route, and 5,500
objects completed from their ghosts. Nothing panicked, and I saw no proved rule broken. I didn't try
touch, the PNG, a killed browser, or any other browser.

Places are in the paper's units, on a blank wide sheet, and strokes go straight from point to point.

### Bugs, worst first

**1. Evening flattens two matching leaves into sticks.**

- **Input:** Draw (600,500), (660,440), (700,360), (780,320), (740,400), (660,440). Then draw
  (600,500), (540,440), (460,400), (420,320), (500,360), (540,440). Slide to 100%. These are two
  leaves on stalks, and exact mirror images, with both blades drawn clockwise, as a hand tends to.
- **Right answer:** Both stay as they are, since they already have their shared shape. README.md has
  exact copies keep their corners within 4 units.
- **What it did:** The card says "Mirror, 2 strokes, very alike", and both blades close up into
  lines. Corners move 27 units, each blade's area goes from 4,800 to 338, and the SVG is saved that
  way. With the second blade drawn the other way round, the picture is the same at zero, and nothing
  moves by more than 1.5. A stem with six slim, curved, slightly shaky leaves lost all six blades too.

**2. A trace that lies exactly on its ghost stays out, if it goes round a loop the other way.**

- **Input:** Draw (600,370), (600,300), (640,215), (600,130), (560,215), (600,300). Make it an object,
  name it "4-fold turn", and drag its center to (600,400). With the pen, follow the right-hand ghost
  through (630,400), (700,400), (785,360), (870,400), (785,440), (700,400).
- **Right answer:** It joins. The ticket and README.md say that direction doesn't matter, and a dotted
  ghost doesn't show which way its loop was drawn. It does join if the blade is traced by way of
  (785,440) first.
- **What it did:** The ghost goes, and the card stays at "1 stroke, 1 has no partner". Given by
  "Change strokes", it reads "2 strokes, 2 have no partner". With blades half as wide, the trace
  joins, and then both leaves are flattened as in bug 1.

**3. The search takes over a minute on a mandala that the page itself completed.**

- **Input:** Draw 40 small ovals, curls and hooks, up to 50 units across, in a narrow wedge from 50
  to 370 units above (600,400). Make them an object, name it "12-fold kaleidoscope", drag its center
  there, and add its ghosts, which made 817 strokes. Press "Release", slide to 100%, and save an SVG.
- **Right answer:** Seconds. The same strokes took a second as an object of mine, and README.md gives
  two or three seconds for 400 strokes.
- **What it did:** The file came after 80 seconds. After a reload, the page had no cards for 83
  seconds. Half as many strokes took 7 seconds, and a mandala of 264 made from "Cat and heart" took 8.

**4. A choice on a large object is silently lost if the next one comes while its guide is placed.**

- **Input:** Make an object of 151 scribbles, and take the eraser. Name "12-fold kaleidoscope", and at
  once (a) erase one of its strokes, or (b) press "Leave as drawn". That had to be within about half
  a second here. README.md says that placing can take three and a half.
- **Right answer:** (a) The object is a 12-fold kaleidoscope, since the kind that you name stands.
  (b) It's left as drawn, since that was the later choice.
- **What it did:** (a) The card stayed "Two mirrors". (b) The card became a 12-fold kaleidoscope that
  isn't left as drawn.

### For the owner to decide

- **Should the page ask before it replaces an example that has objects of yours?** I made an object of
  the example's flower, named its kind and moved its guide. "New sheet" didn't ask, and after a reload
  that work was gone. README.md said that only an "untouched" example goes without asking.
- **Should grass join a figure above it?** Of 40 blades just under four wings, 17 to 28 joined the
  wings' mirror on each of four sheets. They moved by up to 23 units, and the card offered 6 to 12
  ghosts. README.md names this limit, but SPEC.md leaves strokes with no convincing partner alone.
- **Should a tap anywhere inside a closed ghost add it?** A dot inside the example's ghost petal, 25
  units from its outline, added the whole petal and no dot. To dot it, you have to hide the ghosts.
- **Is one stored drawing enough?** After "Replace it", one dot in a second tab ended Undo in the
  first, so the old drawing was gone, though the dialog promises it until you close or reload. And
  with storage full, the page warned me, and a reload lost the later strokes, as README.md says.

## 2027-01-09, a second look, at 46276f4

I looked where the review above didn't. In Chromium I tried touch and a stylus (both emulated), the
PNG, double clicks, a missing worker, a killed browser, long shading, and quick drawing and 210 steps
of history on crowded sheets. I evened 34 everyday shapes as pairs, as rings of six or on a mirror
line, and traced them 119 times, backward too and from other starts. Every trace joined. Uncommitted
tests pressed the search's card buttons: runs of up to four presses on each example, and up to six
random steps on each of 700 sheets. Nothing panicked, and I saw no proved rule broken. I didn't try a
real touch screen or another browser, and didn't retry the four bugs above, whose code is unchanged.

Each bug below was seen in the built page, on the wide sheet.

### Bugs, worst first

**5. A stroke that's already symmetric is flattened into a line, if it lies on the mirror.**

- **Input:** Draw two wings, (640,340), (820,180), (790,310), (660,380) and (560,340), (380,180),
  (410,310), (540,380). Between them draw an arrow in one stroke: (600,490), (600,310), (570,350),
  (600,310), (630,350). Slide to 100%.
- **Right answer:** The arrow stays as it is, since it's its own exact mirror image.
- **What it did:** The card says "Mirror, 3 strokes, fairly alike", and the arrow's head is gone: its
  width goes from 60 to 0. A one-stroke T loses most of its bar. A leaf on a stalk, (600,500),
  (600,400), (625,310), (600,220), (575,310), (600,400), also becomes a line once it's made an object
  by itself. This looks like bug 1, but it takes no second stroke.

**6. Evening draws a bar across the open base of each petal.**

- **Input:** Take the petal (565,350), (545,260), (600,180), (655,260), (635,350). Draw it once with
  its tip a little longer, at (600,170), and three times as given, turned by each quarter about
  (600,400). Slide to 100%.
- **Right answer:** The bases stay open. Every petal has the same gap of 70 units, so that's their
  shared shape. README.md closes only a loop "whose ends nearly meet", and a gap of 40 is kept.
- **What it did:** As a "4-fold kaleidoscope", which is the best guess, each petal gains a 70-unit line
  that nobody drew. A gap of 90 is kept, and so is this one under "4-fold turn". With a gap of 60, ten
  of ten slightly shaky flowers were closed. Four round petals of six, with gaps of 43 to 59, were
  closed too, and so were their ghosts.

**7. The symmetry that you chose for one object is lost when you add to another.**

- **Input:** Open "Butterfly and flower", and erase the upper left wing at (138,109). Press "Two
  mirrors" on the butterfly's card, and then "Add 2 missing strokes" on the flower's.
- **Right answer:** The butterfly stays "Two mirrors". README.md lets a choice lapse only when you
  draw on that object or erase from it.
- **What it did:** The butterfly went back to "Mirror" with no notice, and "Two mirrors" was no longer
  on its card, even after a reload. Drawing a fifth petal by hand did the same.

**8. Choosing a symmetry can switch "Leave as drawn" on.**

- **Input:** Open "Butterfly and flower". On the butterfly's card, press "Two mirrors", "Leave as
  drawn", "Mirror", and "Two mirrors".
- **Right answer:** It's evened under two mirrors. README.md says that "Leave as drawn" lasts until you
  choose a symmetry on the card, and two have been chosen since.
- **What it did:** The last press lit "Leave as drawn" instead of "Two mirrors", and the butterfly's
  ghosts went. Without the "Mirror" it ends the same way, and there a second press worked.

**9. A button on one card undoes the choice on another.**

- **Input:** Open the sheet that `two_figures(420)` gives in figures.tests, a butterfly and a pinwheel.
  Press "Half turn" on the butterfly's card, which leaves four of its strokes on a second card. On
  that card press "Mirror", which is already lit.
- **Right answer:** Nothing changes. README.md says that each control acts on its own card's strokes.
- **What it did:** The "Half turn" card went, and all nine strokes became one Mirror.

**10. A ghost that's added by a card's button doesn't always join that card.**

- **Input:** Open "Butterfly and flower", and erase the body at (349,440). Press "5-fold turn", and
  then "Add 15 missing strokes".
- **Right answer:** All 15 join, as README.md says of a chosen symmetry, and nothing is missing.
- **What it did:** One was left with no partner, and the card offered "Add 1 missing stroke". Adding
  that as well completed it.

### For the owner to decide

- **Should a stylus win over a resting hand?** With a touch already down on the sheet, a whole stylus
  line was ignored, and the touch left a dot. When it rested on a ghost for two seconds, it counted as
  a tap and added the ghost. A two-finger pinch draws a line.
- **Should two like figures side by side be able to become one?** On `two_figures(160)`, each cat has
  its own mirror. Adding the first one's whisker made them one Mirror of 22 strokes, each evened
  toward the other cat, even with "Mirror" chosen on the second's card. No runner-up parts them.
  `two_figures(438)` opens that way. README.md says that the search can guess wrongly.
- **Should the second click of a double click draw?** A double click on "Keep it" left a dot on the
  drawing that I was keeping. So did one on "Replace it" or on an example's name, on the new sheet.
- **Is it all right that a killed browser loses the latest strokes?** It lost a stroke that was half a
  second old, and kept one from eight seconds before. README.md names this limit.
