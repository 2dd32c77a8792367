# Stripes for the Zebra Suit

The zoo's escape drill is today, and you're the zebra. This web page designs your costume. You brush a few lines over a baggy suit, and a whole coat of stripes grows from them, forking and tapering to stay evenly spaced. You then try it on the herd, and save it at true size for a fabric printer.

## From a suit to the printer

The page is written in Stet, whose pages are experimental, and it has only been tried in Chromium. With Stet and Node 22.15 or later installed, run this in the project's folder, and open http://127.0.0.1:8080.

    stet run --watch

A first visit has a design on the suit already, so you can go straight through the four steps.

1. **Brush** says "62 stripes, 10 forks". Leave the design as it is for now, and press *Check the seams*.
2. **Seams** takes the suit apart into five parts, with a thread from each stripe to its partner, and says "27 matched pairs". Point at a stripe, or slide *Follow a pair*, to color it on both sides. *Save the pattern* gives the parts as SVG.
3. Open **Trot**, and let it end. It says "You fooled 2 of 4 zebras", and a new zebra called Domino arrives in your design. Press *Cut it out*.
4. **Cut** lays out ten pieces, which are the five parts for each side of the suit, and you can choose one to see it close up. The cloth to buy is 7.4 m. The settings are *Face height*, *Seam allowance* and *Cloth width*. Set *Cloth width* to 152, and it's 7.6 m. *Save for printing* then gives zebra-suit-cloth.svg, which is drawn in millimeters.

To make your own design, go back to Brush and press *Blank suit*, which takes all the marks off. Drag *Direction* lines the way the stripes should run, and paint where they should be *Broad*, *Fine* or *Plain*. *Erase* takes one mark off. Press `?` for the keys, which can also draw.

## The rules, and their limits

Distances are in pixels of the mat that the suit lies on, which is 1000 by 800. A *spacing* is the distance that's wanted at some place from the middle of one stripe to the middle of the next. It's what you set with *Spacing*, except that a Fine mark takes it down as far as 58%, and a Broad one up as far as 160%. A *fork* is where the end of a stripe runs into an earlier one, which is called its *host*.

### Stripes

- **Stripes never cross one another or themselves.** They touch only at a fork, which is at most four spacings long and stops just short of its host's middle, within 2 pixels.
- **No stripe enters a Plain mark,** whatever is painted over it later. The mark is what's tinted. It leaves out moves of under 7 pixels, so the brush's ring can have been a little outside it.
- **A stripe starts only in a gap,** more than a spacing from the middle of every earlier stripe. A switch in Brush shows each start, with a ring of that size.
- **A stripe is solid black from edge to edge,** however tightly it turns. A very broad one that leaves the suit at a slant can lack a corner just inside the outline.
- **A strip of cloth that isn't Plain gets stripes** if it's at least 40 pixels wide and three spacings long. They're about as far apart as elsewhere, however short that makes them. These short stripes go beside Plain marks after all the others, which may thin to make room. A smaller patch may get one or stay bare. A strip also stays bare if it has no gap, because all of it is within a spacing of stripes beyond its marks. That has only been seen with thin Plain marks on Broad cloth.
- **No stripe of a saved design moves** when the program is changed.

### Direction lines

- **The first line starts a stripe at its middle,** and with *A stripe on each line* turned on, so do the others. Those stripes grow first, in the order that you drew their lines, and the rest fill in around them. They follow the blended directions, the marks and the sliders as any other does, so they needn't hug your line. On a ring, the stripe may start beside its own tip, where it's thin.
- **A line's middle is the middle one of the points that were kept as you drew it,** so a very quick stroke can have it off center. A line ends where it leaves the mat, unless you drag back onto it.
- **A line's middle can still be white,** even the first line's, and the page doesn't mention it. Usually an earlier line's stripe passes within a spacing, and that isn't cut short to make room. Nor does a stripe start in or right beside a Plain mark, or off the suit, or if it couldn't get clear of a seam, or would be only a speck, as at a hairpin's tip or where two lines cross. The later lines still get theirs. If the middle is left in a bare strip, the strip's first short stripe starts at or near it.

### Seams

- **Every stripe that reaches one of the five seams has exactly one partner on the other side.** Along the outline a stripe meets its own reflection, since the suit's far side mirrors the near one.
- **A stripe has one thread, and counts as one pair, each time that it meets a seam,** however thin it is. It meets one wherever its middle crosses, or its ink lies on a stitch. The stitches are 2 pixels apart, with a last one at the outline, and ink that only grazes the seam between two doesn't count. Ink that stays on the seam, or is back within four stitches, is still the same pair.
- **No stripe ends or forks at a seam,** or within 5 pixels of its stitches. So fine stripes can leave a gap of about two and a half spacings beside one, or be only hairs there.

### The herd

- **The herd begins with four zebras, and its newest six watch each trot.** Each wears an earlier design, and follows you if it finds your stripes at least half like its own.
- **Your design goes to a new zebra** when the trot ends, and before *Try on* replaces it with a zebra's. That doesn't happen if it has no Direction line, or a zebra wears it already.
- **A zebra that you send away can be brought back,** but *Bring back* does nothing once another wears its design.

### The cloth

- **Every piece lies wholly on the cloth that you're told to buy, and no two overlap.** Cutting lines are at least 1 cm from each other and from the cloth's edges. A piece is upright or upside down, with the suit's length across the cloth. If one is too wide, nothing is shrunk, laid out or saved, and the page says what width it needs.
- **The layout depends on the three settings alone,** and the first ones take 9 m at most. It's good, but not the shortest that there is, so wider cloth or a smaller suit can take a little more length.
- **Sewn with the notches matched, each side is the coat that you designed.** A cutting line is one seam allowance outside its sewing line, with rounded corners.
- **Stripes carry on into the allowance, and keep their rules there.** Beyond a seam, it shows what the neighboring piece does. Beyond the outline, a stripe runs on for at least 5 mm, unless it's tapering off.
- **No stripe is printed outside a cutting line,** so long as the printer honors SVG's clipping paths. The file has only been drawn in Chromium, and never printed.
- **Only stripes and the face hole are printed inside a sewing line.** The hole is 20 cm across, and on the near shoulders alone. The sewing line itself isn't printed, since it would show. Notches, letters and names are in the allowance, at least 5 mm from it.
- **Each seam has two notches and a letter, on both its pieces.** The near side has A to E, and the far side F to K, without I. The notches are uneven, so they don't match if a piece is the wrong way round.

### Undo and saving

- **Your design, the herd and Cut's settings are kept in the browser.** A browser that's killed can lose its latest changes, and a save that can't be read gives way to what a first visit has, without a word.
- **The stripes' four sliders and *A stripe on each line* are part of a design.** That switch is off at a first visit, for the first four zebras, and in a save that doesn't mention it. *Blank suit* leaves it as it is. Cut's settings aren't part of a design, so Undo, *Try on* and the herd ignore them.
- **Turning that switch is one step to undo, and so is a whole drag of one of those sliders.** If the drag is interrupted, or you go to another step before you let go, the slider and the coat go back at once, and Undo and Redo are as they were.
- **Undo goes back 200 steps, and a reload or a change in another tab ends it.** So *Blank suit* and then a reload loses a design that no zebra wears.

## What's proved

The code that grows stripes is called the *tracer*. It only proposes them, and **each is checked against the rules every time a coat is traced,** by `Coat.add`, which is the only way into a coat. It's proved to accept exactly the stripes that keep them. Any other is left out, and the page doesn't mention it. Each later fork then still runs into the host that was meant, or becomes an ordinary end if that was the one left out.

To the proofs, a stripe is a row of round *dabs* of ink on flat cloth. What you see and print is a *band* that's drawn along those dabs. The proofs say nothing of a call that panics.

- **For any design, the dabs keep the rules** about crossing, forks, Plain marks, starting in a gap, and ending or forking at a seam. No dab of a fork covers the whole of one of its host's, and no end or fork covers a stitch.
- **The spacing is the one that you set,** and can be less only if the design has a Fine mark, or more only if it has a Broad one. The code clamps it to their range.
- **In Seams, a stripe has exactly one partner.** Where its dabs cover a stitch, or its middle crosses, both parts have that stripe there and no other. A stretch that has no width at all doesn't count.
- **Each crossing of a stripe's middle belongs to exactly one of its pairs.** Each pair is one whole meeting with the seam, by the rule of four stitches, and its thread is tied there. Its stripe is on both its parts, once.
- **Every cutting line that's laid is on the cloth, and keeps its 1 cm** from the edges and the other lines, and none is inside another. A search proposes each piece's place across the cloth, which is checked on every call. The length to buy is the least multiple of 10 cm that holds that layout, and the width that's worked out for a piece is the narrowest that leaves that 1 cm on each side.
- **Picking the stripes for a rectangle of the suit** misses none that has a dab there, and takes none twice.
- **A design that's offered to the herd** gets a new zebra just when the rule says, and the other zebras are left as they were.

## What's only tested

Everything else is only tested, mostly on *doodles*, which are generated designs, and by page tests that read the stripes back from the canvases.

- **The bands** are tested to keep the rules as the dabs do, to be solid at turns and kinks of any angle, and to join their hosts' ink however thin they are. A trotting animal's have half the detail. It's tested that no pose folds or tears the cloth, and that those bands keep out of Plain marks and touch only their hosts and forks.
- **The tracer** is tested to follow your lines, to fork and taper, to start a stripe on each line that has room, in order, and to have no stripe refused. So is just where a mark changes the spacing.
- **That the suit is filled** is only tested, and a bare one would keep every proved rule. On doodles and circles, no place that's tried is over one and a half spacings from a stripe, except within a spacing of a Plain mark or 7 pixels of a seam. Down the middle of a strip that has a gap, it's one and a quarter spacings, or 7 pixels more near a seam.
- **Saved designs** are compared with fingerprints. Those cover every dab of six doodles, the dabs and bands of the five designs that come with the page, and the middle lines of nineteen designs with a strip or a bare patch. A design and a herd in an older format are opened too.
- **Finding which stitches a stripe is drawn on, and where two lines cross,** is only tested, and the claims about pairs share those helpers with the code. The threads and pointing are compared with the drawn bands, even where only an edge lies on a seam, and with a separate model of what a canvas fills. It's also tested that the stitches go right up to the outline.
- **On the cloth that you print, it's only tested that each stripe meets its partner,** since finding each piece's rectangle and printing its stripes aren't proved. The tests read the file back, mirror the far pieces, and lay each seam's two pieces together by their notches. They also check that all ten are laid out whenever the widest fits, which one that is, their sizes and marks, and what their allowances show. An allowance's width is checked to a tenth of a millimeter, before it's rounded.
- **The rest of the page** is tested, including how alike two coats are, that the trot and *Try on* offer your design to the herd, dragging past the mat's edge, saving and Undo. Touches are interrupted in Chromium, and not on a real phone.

## The code

    stet prove      # proves the claims
    stet test       # runs the tests, which need Chromium
    stet release    # writes the site to site/dist

It's all in site/src, and each test file lies beside the code that it tries.

| Folder | Has |
|-|-|
| rules/ | The rules and their proofs, in whole numbers. Start with promises.stet and stripe.stet |
| stripes/ | A design and its strokes, the blend of its directions, and the tracer, which follows Jobard and Lefer's evenly spaced streamlines. Start with grow.stet |
| shapes/ | The sewing pattern and its five parts, the stripes' bands, their pairs at the seams, and the poses |
| cutting/ | The settings, each piece's lines and marks, the search for a layout, and the file for printing. Start with plan.stet |
| drill/ | The herd, its verdicts, and who is where during the trot |
| art/ | Drawing on a canvas |
| state/, views/ | The page |
| helpers/ | The designs, measurements and steps on the page that tests share |
| old_saves/ | A design and a herd in an older format, for the tests |

The page uses Stet's look, icons, tabs, toasts, dialog, shortcuts and undo, and extra/zoomable for a piece's close-up. It leaves that out of Brush, since a drag on the suit has to brush and not pan. It leaves out tooltips, since each tool shows its name and a hint, which a finger can see too.
