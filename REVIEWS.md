# Reviews

## 2027-01-09, at 6801070

I drove the built page in Chromium with a mouse, keys and a tap: the switch, Undo, Try on, sending zebras away and back, two tabs, full storage, a cut-off save, odd entries in Cut, and the saved cloth. Designs of up to 20,000 points retrace in about a second at most. In tests that I didn't commit, I tried some 45,000 generated designs, V-shaped lines, and 496 of Cut's settings.

I found three bugs, all small. I saw no panic, and no refused stripe or loose fork in the designs where I looked for those (7,000 and 4,000). Places are in the suit's pixels. To get the same stripes, move the pointer straight from each point to the next, in one event, unless a step is given.

### Bugs

**1. With *A stripe on each line*, a line that's dragged past the mat's edge can get no stripe.**

- **Input:** Press Blank suit, set Spacing to 30 and Waviness to 0, and turn the switch on. Draw a line through 300,320, 300,400 and 300,480. Then drag from 622,500 straight down the front leg to 622,860, which is 60 pixels past the mat, in steps of 2.
- **Right:** The line is shown from 622,500 to 622,800, so a stripe starts at about 622,650, as the ticket asks. That's on the suit, with room. Letting go at 622,798 does give one, at 622,652.
- **Seen:** The line gets no stripe, and the leg is white at 622,650. Its middle is taken to be 622,764, which is off the suit. README.md only warns that a very quick stroke can be off center, and this one is slow and steady. The slower it is, the farther off the middle is.

**2. One stripe can have two threads, and count as two pairs, where it meets a seam once.**

- **Input:** At a first visit, set Spacing to 48 and Boldness to 75. Draw a Direction line through 300,400, 290,410 and 280,420, and open Seams.
- **Right:** "Rump to back leg" has 2 pairs, and there are 16 in all. One stripe's ink stays on that seam all the way from 251,417 to 315,427, and README.md says that "ink that stays on the seam… is still the same pair". It also called "no extra pairs" proved.
- **Seen:** 3 pairs, and "17 matched pairs", with a thread to that stripe at each of those places. With Pull apart at 0, pointing at its black ink at 282,422 or 290,423 doesn't color it, though 278,422 and 294,424 do.
- It's rare: 2 of 4,000 doodles, half of which had very broad stripes.

**3. A broad stripe can have a white hole in it at a tight turn, which is printed.**

- **Input:** At a first visit, set Spacing to 48 and Boldness to 75. Draw a Direction line through 340,460, 320,490 and 300,520. Turn off "Show my marks", and look at 226,470.
- **Right:** It's black. No plain mark is there, and it's under the stripe's dabs, with the same stripe's ink on all sides.
- **Seen:** A white half-moon of about 9 by 4 pixels. It's on both back legs in the file from "Save for printing", where it's about 3 cm long.
- A line through 310,470, 350,450 and 390,430 instead gives a sharp white wedge at 346,425, some 25 pixels long.

Mending 1 or 3 could change designs that are already saved, and the ticket says that with the switch off they keep their stripes.

### For the owner to decide

README.md names these gaps, apart from the last two. I tried each.

- **Should Undo outlast a reload?** Blank suit and then a reload lost my design for good.
- **Should saving outlast a crash?** Killing Chromium a second after a change lost it. A save that I cut short gave way to the starter without a word.
- **Should the page say when a line gets no stripe?** With the switch on and ordinary straight lines, 1 in 8 was too near an earlier line's stripe. Another 4 of 12,000 were beside a seam, and got none.
- **Should a line's middle be measured along it?** A flick from 560,400 to 560,620 has its middle at its very end. A stroke from 560,260 to 560,540 that speeds up had it 41 pixels early.
- **Should a ring's stripe be full width at the line's middle?** On three rings it was 1 or 2 pixels wide there, where stripes are about 15. The ticket says that these "look like any other stripe".
- **May a small island stay bare?** One that was 34 pixels wide, inside a ring of Plain, got no stripe.
- **Should the saved cloth do without clipping paths?** With them taken out, as by a printer that ignores them, stripes run across the neighboring pieces and spoil the cloth.
- **Should Try on keep a design that has painted marks but no Direction line?** No zebra gets it, so Try on and then a reload loses it.
- **May a very broad stripe stop just short of the outline?** With Spacing 48, Boldness 75 and Broad all over, 1 design in 6 had a stripe with a corner cut off inside the outline. The deepest was 4 pixels, or 15 mm of cloth.
