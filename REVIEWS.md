# Reviews

## 2027-01-09, at a9f67fa

I found two small bugs, both at the edge of a tolerance. I saw no wrong answer, wrong key or panic.

### What I tried

- About 1,150 made-up figures with every look-alike that they allow, each also with its lines split
  and shuffled, and about 60 familiar ones, such as grids, stars and the cube. Their saved pages
  went through the checks in test/, and I looked at one key in Chromium.
- About 690 new seeds over the three levels, three quarters of them with `--fill`. About 210 of
  those sheets went through the checks in test/.
- 300 ringed figures beside a copy at a random angle, half of them mirrored. Every exact copy was
  refused.
- 250 crowded lattices, and a search for the slowest look-alike.
- Files with a byte order mark, CRLF, tabs, UTF-16, two million lines or a number of 50,000 digits,
  and files reached by a link or a pipe. File names with markup, control characters or bytes that
  aren't UTF-8. Wrong command lines, and a full standard output.

### Bugs

Run each as `tmp/main sheets --figures FILE`.

**1. The same figure is printed twice, if the copy is turned and slightly off.**

    figure
    circle 0,0 5,0
    line 4,-3 0,-3 0,-5
    figure
    circle 0,0 5,0
    line 5,0 1.864,-2.402 3,-4

It should be refused, with both places. The second figure is the first with one corner moved by
0.346 mm and then turned by 37 degrees. NOTES.md says that a difference under 0.35 mm doesn't
count, and its rule 9 forbids a turned repeat. The program saves both, and exits with 0. It does
refuse the same copy unturned, which is `line 4,-3 0.05,-3.04 0,-5`.

This isn't only so right at the limit. I moved the ends of one to three chords along their ring, and
turned the copy at random. Of 300 such pairs, none was accepted at 0.15 mm, 1 at 0.2 mm, 126 at
0.25 mm and 189 at 0.3 mm.

**2. Splitting a line very near a corner gets a good figure refused.**

    figure
    polygon 0,7 7,3 7.0000000003,3 8,3 9,9

It should be saved, with "1 stroke, 0 odd junctions", as it is without the third point. The ink is
the same, so rule 11 applies, and the corners at 7,3 and 8,3 are exactly 6 mm apart, which is far
enough. The program exits with 1, and says "the junctions or corners at 7,3 and 8,3 are too close".
It accepts a split at 7.000000001. Nobody is likely to type this, but a script could write it.

### For the owner to decide

1. **Is a figure at another size the same figure?** Turning a figure can change how far it's scaled,
   and then the sheet is accepted. That follows the ticket's "once scaled", but a child can copy her
   answer. It's so for a square with its diagonals beside the same square on its corner, and for
   `regular 12 0,0 0,1` beside `regular 12 0,0 1,1`, which differ in size by under 4%.
2. **Should one of her sheets replace another without warning?** In one folder, `week2/start.txt`
   replaces the pages of `week1/start.txt`, and `start.txt` filled from easy 7 replaces those of
   `start-easy-7.txt`. NOTES.md allows both. She can make the pages again if she has kept the file.
3. **Should a failed run leave new puzzles beside an old key?** Save a sheet, change its file, and
   run it again with `> /dev/full`. It exits with 1 and says that it can't print, but it has
   replaced the puzzles and not the key. Both pages still have the same name printed on them.
4. **Is over a minute too long for a crowded sheet?** README.md's "ten seconds or so" is for each
   look-alike. A lattice of 6 mm squares with eight `alike 6` took 77 s, with no sign of progress.
   The slowest single look-alike that I found took 14 s.
5. The open question in NOTES.md stands. A ringed triangle with its middle triangle, filled from
   easy 7, is refused as it describes, and nothing is saved.

## 2027-01-09, second review, at e913891

I found one small bug, in what a refusal says. I saw no panic, and no wrong answer or key from a
single run on a plain text file. I didn't try the findings above again. The code hasn't changed, so
they stand.

### What I tried

- Refusals. About 30,000 figures of straight lines, half of them refused, went through an exact
  model of the rules. It agreed on every verdict, count of odd junctions and fault named, and on the
  coordinates of loose ends and crowded junctions. 660 figures were also moved, scaled, mirrored or
  given quarter turns, with each `alike`, and no answer changed.
- About 510 figures built on regular polygons, rounded to 6, 7 and 8 decimals, which is around the
  tolerance for a point. Splitting, shuffling and repeating their lines changed nothing.
- About 2,000 figures with forks near 26 degrees, lines near 6 mm and circles near 2 mm. Their pages
  passed the checks in test/.
- About 1,700 new seeds, of which about 400 went through the checks in test/. I compared about 420
  with the program at 8cfba5b, before rows were replaced. No answer differed, and only two rows did,
  each of which had repeated a figure.
- Look-alikes of spirals, combs and nested rings. None of those sheets took over 3 s.
- Odd numbers, spaces and line breaks, odd folders, two runs at once, and the width in Chromium of
  names in other scripts.

### Bug

Run it as `tmp/main sheets --figures FILE`.

**1. If a line just misses a corner, the refusal can name one point twice, and give the wrong
advice.** This is a house with an equilateral roof, whose walls are typed to two decimals:

    figure
    regular 3 0,0 0,5
    polygon -4.33,-2.5 4.33,-2.5 4.33,-8 -4.33,-8

NOTES.md says that it's refused, and the ticket that a refusal says what to mend. So it should tell
her that the wall misses the roof's corner, or show two points that she can tell apart. The program
exits with 1, and says:

    strokes: 1a: the junctions or corners at -4.33,-2.5 and -4.33,-2.5 are too close. They have to be 6 mm apart on the page

She meant them to be one point, and it tells her to move them apart. With 4.330127 the house is
saved. The same happens with NOTES.md's own example, `line 0,5 4.33,-2.5` in a ringed
`regular 3 0,0 0,5`. A teacher is likely to meet this when she first builds on a `regular` shape.

### For the owner to decide

1. **May a seed's sheet have the same figure at two sizes?** The first question above isn't only
   about her own figures. On `--level easy --seed 500861`, 3c is the 2c just above it, turned by 45
   degrees and a tenth smaller. That was one of about 1,000 easy sheets, and none of about 680
   others. NOTES.md's test of sameness allows it, and rule 7 forbids changing it as things stand.
2. **Should two runs at once be able to leave one sheet's puzzles with another's key?** I ran
   `w1/s.txt` and `w2/s.txt` into one folder at the same time. Both always exited with 0, and in 48
   of 100 tries the two pages showed different figures, under the same name. It needs the clash of
   names in the second question above, and a script that makes sheets in parallel.
3. **Should an unusual line break end a comment?** Pasted text can have U+2028 or a lone CR, which
   some editors show as a new line. If one follows `polygon 0,0 6,0 6,6 0,6 # walls`, the next
   instruction, `line 0,0 6,6`, is taken as part of the comment. The square is saved without its
   diagonal, and there's no warning.
4. **Should a refusal point out a character that she can't see?** With a no-break space after
   `polygon`, it says "`polygon 0,0` isn't figure, alike, line, polygon, circle or regular". If two
   files with byte order marks are joined, it says the same of `figure`.
5. **Is it right to refuse lines that all cross at wide angles?** Take `polygon 0,0 54,0 54,54 0,54`
   with `line 22,0 54,24` and `line 32,0 0,24`. The two cross 3.75 mm above the base, and she's told
   that lines have to stay 4 mm apart "or meet at an angle of about 26 degrees or more". They meet
   the base at 37 degrees. The rule counts each stretch between junctions as its own line, which
   README.md doesn't say. The same small triangle is accepted if its sides stop at its tip.
