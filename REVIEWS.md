# Reviews

The two reviews of 2027-01-08 have nothing open. The ticket "Five faults in printing and marking"
settled their bug and their questions.

## 2027-01-08, after gray worksheets (b39b301)

**No bug found.** Five things about `--gray` are for the owner to decide, below.

### What was tried
- The 14 given cases all match.
- 300 random labs, in color and in gray, with up to 26 groups and sometimes a named mystery. A
  separate model worked out the grays, the points and the dealing from the colored sheets, and agreed
  with every sheet's strips and every group's pen in the key. Gray never changed a frame, the liquid
  or the stop.
- Names with markup, emoji, other scripts, invisible characters or 5,000 letters, odd CSS colors, and
  misused options. Lab files that were empty, doubled, cut short at 438 places, not UTF-8, or piped
  in, even from the program itself. Nothing panicked, and the sheets with odd names were valid XML.
- The lab file as a worksheet, the key or a frame, by name and by both kinds of link: it was always
  kept. Output folders that were linked, nested or blocked.
- 80 rounds of three runs in one folder, most of them killed part way. No sheet was left beside
  another run's key.
- With `--gray --groups 26`, 30 pens in six liquids took 6 s, 100 pens in three took 21 s, and 30
  pens for 1,440 minutes took 53 s.
- Gray sheets, with emoji, and a frame were looked at on screen. Nothing was printed, and no viewer
  but Chromium was tried.

### For the owner to decide
Each follows a rule in README.md or NOTES.md, but could hurt a teacher. The first three use this lab,
with `--gray --groups 3`:

    liquid Water: 14 minutes
    dye Sky: #18a8e8, 10% in water
    dye Rose: #f03c8c, 40% in water
    dye Green: #20a868, 47% in water
    dye Lemon: #fade28, 70% in water
    dye Navy: #2848b8, 90% in water
    pen Close: 1 part rose, 1 part green
    pen Faint: 7 parts sky, 1 part lemon
    pen Five: 2 parts sky, 2 parts rose, 2 parts green, 1 part lemon, 2 parts navy

1. **Should dyes that only their hue parts be one band in gray?** Group A's strip has a single dark
   band, darkest at 54 mm, with no lighter gap. Its answers give two, "Rose: 57 mm" and "Green:
   50 mm", as they're over 5 mm apart. A student who writes down what's there is marked wrong.
   README.md warns that the rule may join too much, but here it joins too little.
2. **Should the answers list a faint gray band?** Group C's strip has one of #f0f0f0 at 28 mm, which
   is easy to see on screen. It's 0 points from blank paper, so the answers leave it out, and say
   that the band which clings most is "Sky", at 85 mm. A student who sees the lower one is marked
   wrong. In color, the answer is "Lemon".
3. **May gray change the number of rows in question 2?** The ticket says "the same layout", but the
   rows follow the bands in the answers. These sheets have five in color and four in gray. The number
   changed in 16 of the random labs, and in two it grew.
4. **Should she be told when gray passes over a pen?** With `examples/black-pens.txt --minutes 1
   --groups 5 --gray`, the key says that 5 of 5 pens are distinct, and that Felt tip and Fineliner are
   87 points apart. Yet neither is dealt, and groups A and D share a mystery, as do B and E. It exits
   with 0, and nothing says why.
5. **Should she be told when another liquid has a gray mystery?** With `--gray`, the lab below gets
   no sheet, exit code 1 and "no pen can be told from all the others in gray", as Water beats Alcohol
   by 207 points to 204. With Water taken out, she gets a gray sheet.

       liquid Water: 10 minutes
       liquid Alcohol: 90 minutes
       dye Rose: #f03c8c, 40% in water, 40% in alcohol
       dye Green: #20a868, 40% in water, 48% in alcohol
       pen A: 1 part rose
       pen B: 1 part green

## 2027-01-08, a second look, mostly in color (fe9abaa)

**One bug found, which only affects a worksheet's looks.** Three things are for the owner to decide.

### The bug
**Pen names in capitals can print on top of each other.** Run this lab with no options, and open
`worksheet.svg`. It happens with `--groups` too.

    liquid Water: 14 minutes
    dye Amber: #f8b020, 20% in water
    dye Rose: #f03c8c, 60% in water
    pen ORANGE MARKER: 1 part amber
    pen MAROON MARKER: 1 part rose

- **The right answer:** each name stays under its own strip, clear of the next. NOTES.md says that
  long names are cut short in the pictures, and the class set's ticket said "Nothing overlaps".
- **What it did:** the two names run together as one line, with the second's first M over the first's
  last R. The first ends 77.9 mm across the page, and the second starts at 76.9 mm. That's in Chromium
  with Liberation Sans, which has Arial's widths. The pens' numbers are still clear.

### What was tried
- 300 random labs against a second program, which follows the same rules from the lab file on. They
  had clings of 0% and 100%, liquids of 1 to 1,440 minutes, and shares down to a millionth. It agreed
  on each liquid's row, the picked trial, the exit code, each dye's units and height, and each strip's
  colors in all 61 frames, allowing for the paper's grain. So did each Rf, except that exactly 0.995
  prints as 0.99.
- Every pair of the example's pens, as a class set.
- Printing to PDF on A4, with five, six and seven pens. Seven take two pages, as the owner has
  accepted. Nothing was printed on paper.
- Names that look like the file's own words, such as "2 parts" and "Alcohol 70% in water", and files
  with a byte-order mark. All were read correctly. UTF-16 is refused with a message. So is a
  `--mystery` that has ' for the file's ’, or the Turkish ı for its I.
- A lab file replaced during a run, a frame that couldn't be written, a full standard output, output
  sent to the key's own file, and hard links to an earlier run's sheets. Nothing was lost or mismatched.
- 100 liquids took 5 s, and six pens of 200 dyes each took 6 s.

### For the owner to decide
1. **Should the clearest trial have to pull the dyes apart?** For this lab, she's told to stop at
   0:30, with the wet edge at 13 mm. Both strips are one dark blue and red smear, and they differ only
   in a fringe about 3 mm high. With `--groups 2`, the color that clings most is "Sky + Rose + Lemon".
   On a full strip those dyes would be 30 mm apart, but the points favor a faint dye before it spreads.
   Of the 280 random labs that had a mystery, 27 stopped at 0:30.

       liquid Water: 14 minutes
       dye Sky: #18a8e8, 10% in water
       dye Rose: #f03c8c, 40% in water
       dye Lemon: #fade28, 70% in water
       pen A: 10 parts sky, 10 parts rose, 1 part lemon
       pen B: 10 parts sky, 10 parts rose

2. **Should two dyes of one color be one band if there's no gap between them?** The last review's
   first question isn't only about gray. With `--groups 1`, this mystery has a single red band, darkest
   at 56 mm. Its answers give two, at 59 mm and 52 mm, so a student who reads it correctly is marked
   wrong.

       liquid Water: 14 minutes
       dye Allura red: #ee4430, 40% in water
       dye Ponceau: #ee4430, 47% in water
       dye Sky: #18a8e8, 10% in water
       dye Lemon: #fade28, 70% in water
       pen A: 1 part allura red, 1 part ponceau, 1 part sky
       pen B: 1 part allura red, 1 part sky, 1 part lemon

3. **Should she be told to print with no margins?** With its default margins, Chromium prints the
   example's worksheet on A4 at 91%, and with none it's life size. The printed ruler shrinks too, so
   it stays right. But a student who uses her own ruler gets 91 mm for 100, and the sheet doesn't say
   which to use.
