# Reviews

## 2027-01-09, at 6801070

I drove the built page in Chromium with a mouse, keys and a tap: the switch, Undo, Try on, sending zebras away and back, two tabs, full storage, a cut-off save, odd entries in Cut, and the saved cloth. Designs of up to 20,000 points retrace in about a second at most. In tests that I didn't commit, I tried some 45,000 generated designs, V-shaped lines, and 496 of Cut's settings.

I found three bugs, all small. I saw no panic, and no refused stripe or loose fork in the designs where I looked for those (7,000 and 4,000). Places are in the suit's pixels. To get the same stripes, move the pointer straight from each point to the next, in one event, unless a step is given.

### Bugs

**1. With *A stripe on each line*, a line that's dragged past the mat's edge can get no stripe.**

- **Input:** Press Blank suit, set Spacing to 30 and Waviness to 0, and turn the switch on. Draw a line through 300,320, 300,400 and 300,480. Then drag from 622,500 straight down the front leg to 622,860, which is 60 pixels past the mat, in steps of 2.
- **Right:** The line is shown from 622,500 to 622,800, so a stripe starts at about 622,650, as the ticket asks. That's on the suit, with room. Letting go at 622,798 does give one, at 622,652.
- **Seen:** The line gets no stripe, and the leg is white at 622,650. Its middle is taken to be 622,764, which is off the suit. README.md only warns that a very quick stroke can be off center, and this one is slow and steady. The slower it is, the farther off the middle is.

**2. One stripe can have two threads, and count as two pairs, where it meets a seam once.**

- **Input:** At a first visit, set Spacing to 48 and Boldness to 75. Draw a Direction line through 300,400, 290,410 and 280,420, and open Seams.
- **Right:** "Rump to back leg" has 2 pairs, and there are 16 in all. One stripe's ink stays on that seam all the way from 251,417 to 315,427, and README.md says that "ink that stays on the seam… is still the same pair". It also called "no extra pairs" proved.
- **Seen:** 3 pairs, and "17 matched pairs", with a thread to that stripe at each of those places. With Pull apart at 0, pointing at its black ink at 282,422 or 290,423 doesn't color it, though 278,422 and 294,424 do.
- It's rare: 2 of 4,000 doodles, half of which had very broad stripes.

**3. A broad stripe can have a white hole in it at a tight turn, which is printed.**

- **Input:** At a first visit, set Spacing to 48 and Boldness to 75. Draw a Direction line through 340,460, 320,490 and 300,520. Turn off "Show my marks", and look at 226,470.
- **Right:** It's black. No plain mark is there, and it's under the stripe's dabs, with the same stripe's ink on all sides.
- **Seen:** A white half-moon of about 9 by 4 pixels. It's on both back legs in the file from "Save for printing", where it's about 3 cm long.
- A line through 310,470, 350,450 and 390,430 instead gives a sharp white wedge at 346,425, some 25 pixels long.

Mending 1 or 3 could change designs that are already saved, and the ticket says that with the switch off they keep their stripes.

### For the owner to decide

README.md names these gaps, apart from the last two. I tried each.

- **Should Undo outlast a reload?** Blank suit and then a reload lost my design for good.
- **Should saving outlast a crash?** Killing Chromium a second after a change lost it. A save that I cut short gave way to the starter without a word.
- **Should the page say when a line gets no stripe?** With the switch on and ordinary straight lines, 1 in 8 was too near an earlier line's stripe. Another 4 of 12,000 were beside a seam, and got none.
- **Should a line's middle be measured along it?** A flick from 560,400 to 560,620 has its middle at its very end. A stroke from 560,260 to 560,540 that speeds up had it 41 pixels early.
- **Should a ring's stripe be full width at the line's middle?** On three rings it was 1 or 2 pixels wide there, where stripes are about 15. The ticket says that these "look like any other stripe".
- **May a small island stay bare?** One that was 34 pixels wide, inside a ring of Plain, got no stripe.
- **Should the saved cloth do without clipping paths?** With them taken out, as by a printer that ignores them, stripes run across the neighboring pieces and spoil the cloth.
- **Should Try on keep a design that has painted marks but no Direction line?** No zebra gets it, so Try on and then a reload loses it.
- **May a very broad stripe stop just short of the outline?** With Spacing 48, Boldness 75 and Broad all over, 1 design in 6 had a stripe with a corner cut off inside the outline. The deepest was 4 pixels, or 15 mm of cloth.

## 2027-01-09, a second look, at 34d0326

I looked where the review above didn't. In Chromium I tried touch drags, a second finger, small and dark screens, the shortcuts, double clicks, Undo's depth, the photo, the saved pattern and a herd of 300, whose longest stall was 1.3 seconds. In tests that I didn't commit, I tried:

- All 1,911 pairs of Face height and Seam allowance. Each was laid out, with the near side's cutting lines one allowance out and its marks inside the allowances.
- Every Cloth width, at 19 face heights.
- Some 3,700 rings, spirals, hairpins, crosses, stars and scribbles, for the stripe at the first line's middle and for holes.
- 3,000 mixes of spirals, crosses, stars, zigzags and lines along the seams, with small plain dots and the sliders at their ends. None had a refused stripe, a loose fork or a band that broke a rule.

I found three more bugs, all small, and no panic. Places and strokes are given as above.

### Bugs

**4. A line that's drawn as a hairpin gets no stripe at its middle, with *A stripe on each line* on or off.**

- **Input:** At a first visit, press Blank suit and turn the switch on. Draw one line through 475,345, 555,345, 565,355, 555,365 and 475,365. Turn off "Show my marks".
- **Right:** A stripe starts at 565,355, as the ticket asks. None of README.md's exceptions applies. It's the only line, on the suit, some 90 pixels from a seam, with no plain mark. Its stripe would be no speck, since the blended directions lead on from there for over 400 pixels.
- **Seen:** "38 stripes, 4 forks". The suit is white at 565,355, and "Show the gap where each stripe started" shows no start near it. It's white there with the switch off too, though README.md says that the first line gets a stripe. With the two arms 30 pixels apart in place of 20, it's black.
- It happened to 69 of 419 hairpins that were 24 pixels wide, and to 6 of 437 spirals.

**5. If a touch on a slider is interrupted, the page shows and prints a coat that it hasn't saved.**

- **Input:** At a first visit on a touch screen, drag Spacing from 27 to 39, and have the touch canceled before the finger lifts, as a phone does when a call or a system gesture takes over. I sent the cancel through Chromium's DevTools protocol. Go to Cut, and then reload.
- **Right:** Either Spacing goes back to 27 at once, or 39 is kept and is a step to undo. README.md says that the design is kept in the browser, and the keeper may already have had this cloth printed.
- **Seen:** Spacing stays at 39, with "44 stripes, 2 forks", and Cut lays out that coat. But Undo is disabled, and after the reload it's 27 and "62 stripes, 10 forks" again, without a word.

**6. A strip between two plain marks can stay bare for the whole length of the body.**

- **Input:** At a first visit, press Blank suit and set Spacing to 48. Draw a Direction line through 400,300, 400,400 and 400,500. Paint Plain, size 40, from 100,330 to 800,330, and from 100,475 to 800,475.
- **Right:** Stripes cross the unpainted strip between the marks, which is 65 pixels wide and about 600 long. That's 23 cm by over 2 m of cloth, and wider than the spacing. The owner settled that *small* patches may stay bare, and README.md's example is "an island some 30 pixels wide".
- **Seen:** The strip has no ink at all, in Brush or in Cut, and both rumps are wholly white. At the first Spacing of 27, a strip of that length that's 40 pixels wide is bare too.

Mending 4 with the switch off, or 6, would change designs that are already saved.

### For the owner to decide

README.md names the last two gaps, and not the first three. I tried each.

- **Should Undo go back more than 200 steps?** Each arrow key on a slider is a step. After Blank suit and 200 presses on Forking, Undo couldn't bring my marks back.
- **Should a change in another tab end Undo?** After Blank suit in one tab, moving Boldness in a second disabled Undo in the first, so my marks were gone.
- **Should "Bring back" say when it does nothing?** I tried on Dizzy's stripes, sent Dizzy away during the trot, and skipped to the end. A new zebra got the design, and "Bring back" then didn't bring Dizzy back.
- **Should two lines that cross at their middles get a stripe there?** On a blank suit with the switch on, a line through 515,305, 565,355 and 615,405 is black at its middle. Adding one through 615,305, 565,355 and 515,405 turns it white, and neither has a stripe. That may count as a speck. The first line got none in 61 of 489 square crosses.
- **May wider cloth take more length?** At the first settings, 150 cm takes 7.4 m and 152 cm takes 7.6 m, though the narrower layout would fit. The worst that I saw was 30 cm more.
