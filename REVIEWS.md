# Reviews

## 2027-01-08, after gray worksheets (b39b301)

**No bug found.** Five things about `--gray` are for the owner to decide, below.

### What was tried
- The 14 given cases all match.
- 300 random labs, in color and in gray, with up to 26 groups and sometimes a named mystery. A
  separate model worked out the grays, the points and the dealing from the colored sheets, and agreed
  with every sheet's strips and every group's pen in the key. Gray never changed a frame, the liquid
  or the stop.
- Names with markup, emoji, other scripts, invisible characters or 5,000 letters, odd CSS colors, and
  misused options. Lab files that were empty, doubled, cut short at 438 places, not UTF-8, or piped
  in, even from the program itself. Nothing panicked, and the sheets with odd names were valid XML.
- The lab file as a worksheet, the key or a frame, by name and by both kinds of link: it was always
  kept. Output folders that were linked, nested or blocked.
- 80 rounds of three runs in one folder, most of them killed part way. No sheet was left beside
  another run's key.
- With `--gray --groups 26`, 30 pens in six liquids took 6 s, 100 pens in three took 21 s, and 30
  pens for 1,440 minutes took 53 s.
- Gray sheets, with emoji, and a frame were looked at on screen. Nothing was printed, and no viewer
  but Chromium was tried.

### For the owner to decide
Each follows a rule in README.md or NOTES.md, but could hurt a teacher. The first three use this lab,
with `--gray --groups 3`:

    liquid Water: 14 minutes
    dye Sky: #18a8e8, 10% in water
    dye Rose: #f03c8c, 40% in water
    dye Green: #20a868, 47% in water
    dye Lemon: #fade28, 70% in water
    dye Navy: #2848b8, 90% in water
    pen Close: 1 part rose, 1 part green
    pen Faint: 7 parts sky, 1 part lemon
    pen Five: 2 parts sky, 2 parts rose, 2 parts green, 1 part lemon, 2 parts navy

1. **Should dyes that only their hue parts be one band in gray?** Group A's strip has a single dark
   band, darkest at 54 mm, with no lighter gap. Its answers give two, "Rose: 57 mm" and "Green:
   50 mm", as they're over 5 mm apart. A student who writes down what's there is marked wrong.
   README.md warns that the rule may join too much, but here it joins too little.
2. **Should the answers list a faint gray band?** Group C's strip has one of #f0f0f0 at 28 mm, which
   is easy to see on screen. It's 0 points from blank paper, so the answers leave it out, and say
   that the band which clings most is "Sky", at 85 mm. A student who sees the lower one is marked
   wrong. In color, the answer is "Lemon".
3. **May gray change the number of rows in question 2?** The ticket says "the same layout", but the
   rows follow the bands in the answers. These sheets have five in color and four in gray. The number
   changed in 16 of the random labs, and in two it grew.
4. **Should she be told when gray passes over a pen?** With `examples/black-pens.txt --minutes 1
   --groups 5 --gray`, the key says that 5 of 5 pens are distinct, and that Felt tip and Fineliner are
   87 points apart. Yet neither is dealt, and groups A and D share a mystery, as do B and E. It exits
   with 0, and nothing says why.
5. **Should she be told when another liquid has a gray mystery?** With `--gray`, the lab below gets
   no sheet, exit code 1 and "no pen can be told from all the others in gray", as Water beats Alcohol
   by 207 points to 204. With Water taken out, she gets a gray sheet.

       liquid Water: 10 minutes
       liquid Alcohol: 90 minutes
       dye Rose: #f03c8c, 40% in water, 40% in alcohol
       dye Green: #20a868, 40% in water, 48% in alcohol
       pen A: 1 part rose
       pen B: 1 part green
