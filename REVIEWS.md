# Reviews

## 2027-01-09, at 6105f45

I drove the built page in Chromium: tracing, Undo, reloads, two tabs, full and unreadable storage,
four window sizes, a saved SVG, and mandalas of up to 2,400 strokes. Uncommitted tests ran up to 20
random edits on each of 600 sheets, 6,900 traces that follow their ghost's own route, and 5,500
objects completed from their ghosts. Nothing panicked, and I saw no proved rule broken. I didn't try
touch, the PNG, a killed browser, or any other browser.

Places are in the paper's units, on a blank wide sheet, and strokes go straight from point to point.

### Bugs, worst first

**1. Evening flattens two matching leaves into sticks.**

- **Input:** Draw (600,500), (660,440), (700,360), (780,320), (740,400), (660,440). Then draw
  (600,500), (540,440), (460,400), (420,320), (500,360), (540,440). Slide to 100%. These are two
  leaves on stalks, and exact mirror images, with both blades drawn clockwise, as a hand tends to.
- **Right answer:** Both stay as they are, since they already have their shared shape. README.md has
  exact copies keep their corners within 4 units.
- **What it did:** The card says "Mirror, 2 strokes, very alike", and both blades close up into
  lines. Corners move 27 units, each blade's area goes from 4,800 to 338, and the SVG is saved that
  way. With the second blade drawn the other way round, the picture is the same at zero, and nothing
  moves by more than 1.5. A stem with six slim, curved, slightly shaky leaves lost all six blades too.

**2. A trace that lies exactly on its ghost stays out, if it goes round a loop the other way.**

- **Input:** Draw (600,370), (600,300), (640,215), (600,130), (560,215), (600,300). Make it an object,
  name it "4-fold turn", and drag its center to (600,400). With the pen, follow the right-hand ghost
  through (630,400), (700,400), (785,360), (870,400), (785,440), (700,400).
- **Right answer:** It joins. The ticket and README.md say that direction doesn't matter, and a dotted
  ghost doesn't show which way its loop was drawn. It does join if the blade is traced by way of
  (785,440) first.
- **What it did:** The ghost goes, and the card stays at "1 stroke, 1 has no partner". Given by
  "Change strokes", it reads "2 strokes, 2 have no partner". With blades half as wide, the trace
  joins, and then both leaves are flattened as in bug 1.

**3. The search takes over a minute on a mandala that the page itself completed.**

- **Input:** Draw 40 small ovals, curls and hooks, up to 50 units across, in a narrow wedge from 50
  to 370 units above (600,400). Make them an object, name it "12-fold kaleidoscope", drag its center
  there, and add its ghosts, which made 817 strokes. Press "Release", slide to 100%, and save an SVG.
- **Right answer:** Seconds. The same strokes took a second as an object of mine, and README.md gives
  two or three seconds for 400 strokes.
- **What it did:** The file came after 80 seconds. After a reload, the page had no cards for 83
  seconds. Half as many strokes took 7 seconds, and a mandala of 264 made from "Cat and heart" took 8.

**4. A choice on a large object is silently lost if the next one comes while its guide is placed.**

- **Input:** Make an object of 151 scribbles, and take the eraser. Name "12-fold kaleidoscope", and at
  once (a) erase one of its strokes, or (b) press "Leave as drawn". That had to be within about half
  a second here. README.md says that placing can take three and a half.
- **Right answer:** (a) The object is a 12-fold kaleidoscope, since the kind that you name stands.
  (b) It's left as drawn, since that was the later choice.
- **What it did:** (a) The card stayed "Two mirrors". (b) The card became a 12-fold kaleidoscope that
  isn't left as drawn.

### For the owner to decide

- **Should the page ask before it replaces an example that has objects of yours?** I made an object of
  the example's flower, named its kind and moved its guide. "New sheet" didn't ask, and after a reload
  that work was gone. README.md said that only an "untouched" example goes without asking.
- **Should grass join a figure above it?** Of 40 blades just under four wings, 17 to 28 joined the
  wings' mirror on each of four sheets. They moved by up to 23 units, and the card offered 6 to 12
  ghosts. README.md names this limit, but SPEC.md leaves strokes with no convincing partner alone.
- **Should a tap anywhere inside a closed ghost add it?** A dot inside the example's ghost petal, 25
  units from its outline, added the whole petal and no dot. To dot it, you have to hide the ghosts.
- **Is one stored drawing enough?** After "Replace it", one dot in a second tab ended Undo in the
  first, so the old drawing was gone, though the dialog promises it until you close or reload. And
  with storage full, the page warned me, and a reload lost the later strokes, as README.md says.
