# Stripes for the Zebra Suit

The zoo's escape drill is today, and you're the zebra. Brush a few lines over a baggy suit, and a whole coat of stripes grows from them, forking and tapering to stay evenly spaced.

1. **Brush.** Drag *Direction* lines the way the stripes should run, and paint where they should be *Broad*, *Fine* or *Plain*. *Erase* takes one mark off, and *Blank suit* takes them all. Press `?` for the keys, which can also draw. Your first line gets a stripe at its middle, and with *A stripe on each line* turned on, so do the others.
2. **Seams.** The suit comes apart into five pieces, with a thread from each stripe to its partner. Point at a stripe, or slide *Follow a pair*, to color it on both sides. You can save the pattern as SVG.
3. **Trot.** Trot past real zebras, which wear earlier designs. Those that find your stripes at least half like their own follow you. When the trot ends, a new zebra wears your design. *Try on* puts a zebra's design on the suit, and first gives yours to a new zebra if none wears it.
4. **Cut.** Give your *Face height*, *Seam allowance* and *Cloth width*, and all ten pieces are laid out on cloth at true size. Choose a piece to see it close up. *Save for printing* gives one SVG, in millimeters, for a fabric printer.

Your design, the herd and Cut's settings are kept in the browser. The settings aren't part of a design, so Undo, *Try on* and the herd ignore them. The herd begins with four zebras, and its newest six watch each drill.

A drag of one of the stripes' four sliders is kept when you let go. If the touch is interrupted, or you go to another step first, the slider and the coat go back at once, and Undo and Redo are as they were.

It's written in Stet, whose pages are experimental. It has only been tried in Chromium.

    stet run --watch    # serves it at http://127.0.0.1:8080
    stet prove          # proves the claims
    stet test           # runs the tests, which need Node 22.15 or later, and Chromium
    stet release        # writes the site to site/dist

## Limits

- **A patch that's under 40 pixels wide, or under three local spacings long, may stay bare.** No stripe may end at a seam, so fine stripes can also leave a gap of about two and a half spacings beside one, or be only hairs there.
- **A strip stays bare where all of it is within one spacing of stripes beyond its plain marks,** since no stripe may start there. It's only been seen with thin plain marks, on cloth that's painted Broad.
- **A line's middle can still be white with *A stripe on each line*.** The rules below say when, and the page doesn't mention it. The usual cause is an earlier line's stripe that passes within one spacing, which isn't cut short to make room. On a line that's drawn as a ring, the stripe may start beside its own tip, where it's thin.
- **A line may get no stripe at a hairpin's tip, or where another crosses its middle,** even if it's the first line.
- **Undo doesn't outlast a reload.** *Blank suit* and then a reload loses a design that no zebra wears.
- **Undo goes back 200 steps,** and a change in another tab ends it.
- ***Try on* gives no zebra a design that has no Direction line.**
- ***Bring back* does nothing once another zebra wears that design.**
- **Saving may not outlast a crash.** A browser that's killed can lose its latest changes, and a save that can't be read gives way to the starter without a word.
- **The nest is good, but not the shortest that there is.** The first settings take 7.4 m.
- **Wider cloth, or a smaller suit, can take a little more length.**
- **The printer has to honor SVG's clipping paths,** which trim the stripes to each cutting line. The file has only been drawn in Chromium, and never printed.

## The rules

- **Black stripes never cross one another.** Nor does one cross itself. They touch only at a fork, where one runs into its neighbor, for at most four spacings, and stops short of that one's middle.
- **They never enter an area marked plain,** whatever is painted over it later.
- **A stripe is solid black from edge to edge,** however tightly it turns.
- **A new stripe starts only where the gap exceeds the local spacing.** Both are measured from the middles of stripes. A switch on the page shows each start, with a ring of that size.
- **Unpainted cloth that's at least 40 pixels wide and three local spacings long gets stripes,** about as far apart as elsewhere, however short that makes them. The short ones go on bare cloth beside plain marks, after all the others. So they move none, though their neighbors may thin to make room. A smaller bare patch can get one too.
- **Every stripe that reaches a seam has exactly one partner on the other side.** No stripe ends or forks at a seam. The seams are the five between the pieces. The suit's far side is the mirror image of the near one, so along the outline a stripe meets its own reflection.
- **A stripe has one thread, and counts as one pair, each time that it meets a seam,** however thin it is. It meets a seam wherever its middle crosses, or its ink lies on a stitch. The stitches are 2 pixels apart, with a last one at the outline, so ink that only grazes the seam between two of them doesn't count. Ink that stays on the seam, or leaves it and is back within four stitches, is still the same pair.

With *A stripe on each line*:

- **A stripe starts at the middle of each Direction line.** Those stripes are grown first, in the order that you drew their lines, and the rest fill in around them. They follow the blended directions, the marks and the sliders as any other does, so they needn't hug your line. A line's middle is the middle one of the points that were kept as you drew it, so a very quick stroke can have it off center. A line ends where it leaves the mat, however far you drag on, unless you come back onto it.
- **The rules above come first.** A line starts no stripe if its middle is within the local spacing of an earlier line's stripe, in or right beside a plain mark, or off the suit. Nor does it if its stripe would be a speck, as at a hairpin's tip or a crossing, or couldn't get clear of a seam. The later lines still get theirs. If that leaves its middle in a bare strip, the strip's first short stripe starts at or near it.
- **The switch is part of the design.** Turning it is one step to undo. It outlasts a reload, a zebra wears it, and *Try on* brings it back. *Blank suit* leaves it as it is.
- **While it's off, a design has the stripes that it had before there was a switch,** and any short ones for its bare strips. It's off at a first visit, for the first four zebras, and in whatever was saved before.

On the cloth:

- **Every piece lies wholly on the cloth that you're told to buy, and no two overlap.** Cutting lines are at least 1 cm from each other and from the cloth's edges. A piece is upright or upside down, with the suit's length across the cloth. The layout depends on the three settings alone, and the first ones take 9 m at most. If a piece is too wide, nothing is shrunk, laid out or saved.
- **Sewn with the notches matched, each side is the coat that you designed.** The far side's five pieces mirror the near side's. A cutting line is one allowance outside its sewing line, with rounded corners.
- **Stripes carry on into the allowance, and keep their rules there.** Beyond a seam, it shows what the neighboring piece does. Beyond the outline, a stripe runs on for at least 5 mm, unless it's tapering off. No stripe is printed outside a cutting line.
- **Only stripes and the face hole are printed inside a sewing line.** The hole is 20 cm across, and on the near shoulders alone. The sewing line itself isn't printed, since it would show. Notches, letters and names are in the allowance, at least 5 mm from it.
- **Each seam has two notches and a letter, on both its pieces.** The near side has A to E, and the far side F to K, without I. The notches aren't evenly placed, so they don't match if a piece is the wrong way round.

## What's proved

The tracer proposes stripes, and **each is checked against the rules every time a coat is traced,** by `Coat.add`. One that breaks a rule is left out, and the page doesn't mention it. That check is proved to accept exactly the stripes that keep the rules, and it's the only way into a coat.

To the proofs, a stripe is a row of round dabs of ink. What you see and print is a band that's drawn along those dabs, and **that the band keeps the rules is only tested.** The proofs also say nothing of a call that panics.

For the coat of any design, with the switch on or off:

- The middle lines of two stripes never meet, even at a fork, and none crosses itself.
- Two stripes' dabs touch only where one end of the later stripe forks into the earlier. A fork is at most four local spacings long, and stops within 2 pixels of its host's middle. None of its dabs covers the whole of one of its host's.
- No dab is on a plain mark, as it's tinted on the suit. A mark leaves out moves of under 7 pixels, so the brush's ring can have been a little outside it.
- Each stripe started farther than the local spacing from the middle of every dab of every earlier stripe.
- The local spacing is the one that you chose. It can be less only if the design has a fine mark, down to 58%, and more only if it has a broad one, up to 160%. The code clamps it to that range.
- No stripe ends or forks within 5 pixels of any stitch of a seam, and no end or fork covers one.
- If a stripe is left out, each later fork still runs into the host that was meant. A fork into the missing stripe becomes an ordinary end.

For the five pieces in the Seams step:

- A stripe has exactly one partner across a seam. Where its dabs cover a stitch, or its middle crosses, both pieces have that stripe there and no other. A stretch of stripe that has no width at all doesn't count.
- Each place where a stripe's middle crosses a seam belongs to exactly one of that stripe's pairs. Each pair's stripe is on both its pieces, once.
- Each pair is one whole visit of a stripe to the seam, by the rule of four stitches, and its thread is tied on that visit. **Finding which stitches a stripe is drawn on is only tested.**

For the cloth in the Cut step:

- Every cutting line that's laid is on cloth of the width that you chose and the length that you're told to buy, at least 1 cm from all four edges. That length is a multiple of 10 cm, and 10 cm less wouldn't hold that layout. A search proposes each piece's place across the cloth, which is checked on every call.
- No two pieces' cutting lines cross or come within 1 cm, and neither is inside the other.
- The cloth width that's worked out for a piece is the narrowest that leaves 1 cm on each side of it. Choosing the widest piece to warn you about is only tested.
- Picking the stripes for a rectangle of the suit misses none that has a dab there, and takes none twice. Finding each piece's rectangle and printing its stripes are only tested. So **on the cloth that you print, it's only tested that each stripe meets its partner.**

When a design is offered to the herd, a new zebra gets it just when it has a Direction line and no zebra wears it already. The other zebras are left as they were. That the trot and *Try on* offer it, and that the herd is saved, are only tested.

## What's only tested

- That the tracer follows your lines, forks and tapers, and that none of its stripes is refused. That's tried on generated doodles, lines that double back, and forks inside tight turns.
- That each line's middle starts a stripe, in order, when the switch is on and there's room. That's tried on doodles, and on lines that are crowded, on a plain mark, on a seam or off the suit.
- That no stripe of a saved design has moved. The five designs that come with the page and six doodles are compared, dab for dab, with fingerprints of earlier pages, and so are the five designs' bands. For nineteen designs with a strip or a bare patch, the middle lines of the stripes that they had are compared. A design and a herd from before the switch are opened too.
- That a fork's ink joins its host's, however thin they are. The proof only brings their middles close.
- That it fills the cloth, since a bare suit would keep every proved rule. On doodles and circles, no place that's tried is over one and a half spacings from a stripe, except within a spacing of a plain mark or 7 pixels of a seam.
- That strips get stripes. They're tried at any angle and spacing, down to the smallest size, across seams and beside the outline. No place down a strip's middle is over one and a quarter spacings from one of its stripes, or 7 pixels more near a seam, unless it's within a spacing of a stripe beyond the marks.
- That dragging on past the mat's edge leaves a line as it was, and that an interrupted slider changes nothing. The touches are canceled in Chromium, and not on a real phone.
- Just where a broad or fine mark changes the spacing, and that a seam's stitches go right up to the outline.
- That the bands that are drawn keep the rules as the dabs do. And that they're black from edge to edge, which is tried on turns and kinks of any angle, and on the broadest doodles.
- Working out whether a stripe is drawn on a stitch, and where two lines cross. The claims about threads share those helpers with the code. The first is compared with a separate model of what a canvas fills, and so are the threads and pointing, for stripes that turn tightly on a seam.
- That no pair is missed where only a stripe's edge lies on a seam. The threads are compared with the drawn shapes, for bold and thin doodles and for single stripes of any width and angle.
- That all ten pieces are laid out whenever the widest fits, and their sizes. That a cutting line is one allowance outside its sewing line, to a tenth of a millimeter before it's rounded, and that the marks lie between the two.
- That a piece shows the coat on both sides of its sewing line, runs its stripes on past the outline, and leaves plain marks bare. In an allowance there's no ink but the coat's own bands and the dabs at their ends, so that rests on the coat's rules.
- That the saved cloth is what was laid out. The tests read the file back, mirror the far pieces, and lay each seam's two pieces together by their notches.
- How alike two coats are, the trot, saving, Undo and the rest of the page. The page tests read stripes back from the canvases.

The proofs are about the flat cloth. A trotting animal's stripes are drawn with half the detail and bend with its body. It's tested that no pose folds or tears the cloth, and that those stripes keep out of plain marks and touch only their hosts and forks.

## The code

It's all in site/src.

| Folder | Has |
|-|-|
| rules/ | The rules and their proofs, in whole numbers. Start with promises.stet and stripe.stet |
| stripes/ | A design and its strokes, the blend of its directions, and the tracer, which follows Jobard and Lefer's evenly spaced streamlines |
| shapes/ | The sewing pattern, the outlines of stripes, where they meet the seams, and the poses |
| cutting/ | The settings, each piece's lines and marks, the search for a nest, and the file for printing. Start with plan.stet |
| drill/ | The herd, its verdicts, and who is where during the trot |
| art/ | Drawing on a canvas |
| state/, views/ | The page |
| old_saves/ | What an earlier page saved, for the tests |

It uses Stet's look, icons, tabs, toasts, dialog, shortcuts and undo, and extra/zoomable for a piece's close-up. It leaves that out of Brush, since a drag on the suit has to brush and not pan, and it leaves tooltips, since each tool shows its name and a hint, which a finger can see too.
