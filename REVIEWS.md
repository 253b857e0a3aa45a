# Reviews

## 2027-01-09, at a9f67fa

I found two small bugs, both at the edge of a tolerance. I saw no wrong answer, wrong key or panic.

### What I tried

- About 1,150 made-up figures with every look-alike that they allow, each also with its lines split
  and shuffled, and about 60 familiar ones, such as grids, stars and the cube. Their saved pages
  went through the checks in test/, and I looked at one key in Chromium.
- About 690 new seeds over the three levels, three quarters of them with `--fill`. About 210 of
  those sheets went through the checks in test/.
- 300 ringed figures beside a copy at a random angle, half of them mirrored. Every exact copy was
  refused.
- 250 crowded lattices, and a search for the slowest look-alike.
- Files with a byte order mark, CRLF, tabs, UTF-16, two million lines or a number of 50,000 digits,
  and files reached by a link or a pipe. File names with markup, control characters or bytes that
  aren't UTF-8. Wrong command lines, and a full standard output.

### Bugs

Run each as `tmp/main sheets --figures FILE`.

**1. The same figure is printed twice, if the copy is turned and slightly off.**

    figure
    circle 0,0 5,0
    line 4,-3 0,-3 0,-5
    figure
    circle 0,0 5,0
    line 5,0 1.864,-2.402 3,-4

It should be refused, with both places. The second figure is the first with one corner moved by
0.346 mm and then turned by 37 degrees. NOTES.md says that a difference under 0.35 mm doesn't
count, and its rule 9 forbids a turned repeat. The program saves both, and exits with 0. It does
refuse the same copy unturned, which is `line 4,-3 0.05,-3.04 0,-5`.

This isn't only so right at the limit. I moved the ends of one to three chords along their ring, and
turned the copy at random. Of 300 such pairs, none was accepted at 0.15 mm, 1 at 0.2 mm, 126 at
0.25 mm and 189 at 0.3 mm.

**2. Splitting a line very near a corner gets a good figure refused.**

    figure
    polygon 0,7 7,3 7.0000000003,3 8,3 9,9

It should be saved, with "1 stroke, 0 odd junctions", as it is without the third point. The ink is
the same, so rule 11 applies, and the corners at 7,3 and 8,3 are exactly 6 mm apart, which is far
enough. The program exits with 1, and says "the junctions or corners at 7,3 and 8,3 are too close".
It accepts a split at 7.000000001. Nobody is likely to type this, but a script could write it.

### For the owner to decide

1. **Is a figure at another size the same figure?** Turning a figure can change how far it's scaled,
   and then the sheet is accepted. That follows the ticket's "once scaled", but a child can copy her
   answer. It's so for a square with its diagonals beside the same square on its corner, and for
   `regular 12 0,0 0,1` beside `regular 12 0,0 1,1`, which differ in size by under 4%.
2. **Should one of her sheets replace another without warning?** In one folder, `week2/start.txt`
   replaces the pages of `week1/start.txt`, and `start.txt` filled from easy 7 replaces those of
   `start-easy-7.txt`. NOTES.md allows both. She can make the pages again if she has kept the file.
3. **Should a failed run leave new puzzles beside an old key?** Save a sheet, change its file, and
   run it again with `> /dev/full`. It exits with 1 and says that it can't print, but it has
   replaced the puzzles and not the key. Both pages still have the same name printed on them.
4. **Is over a minute too long for a crowded sheet?** README.md's "ten seconds or so" is for each
   look-alike. A lattice of 6 mm squares with eight `alike 6` took 77 s, with no sign of progress.
   The slowest single look-alike that I found took 14 s.
5. The open question in NOTES.md stands. A ringed triangle with its middle triangle, filled from
   easy 7, is refused as it describes, and nothing is saved.
