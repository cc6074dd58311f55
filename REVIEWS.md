# Reviews

## 2027-01-09, at e841d82

One bug, a small one.

### Bug: a suggestion joins an end, and then lists that end as still open

This loop has a hole, and overshoots by two curves, so ends 2b and 9b are in the same place:

    piece E curve 202 left flips
    lay 2*E:left
    skip E:left
    lay 7*E:left
    spare E

With no options, the report ends:

    Suggestion:
      from 2b lay E:left  # joins 3a
      That takes 1 piece, and leaves 2 open ends.
      Still spare after that: nothing

    Ends still open:
      2b: peg of E at (202, 202), facing north
      8a: socket of E at (0, 0), facing west

    Gaps that remain:
      2b to 8a: 285.67 mm apart, 90° out of line

The sketch labels 2b twice. The file that `--save` writes reads back with `9b=10a`, and 2b open.

The right answer agrees with itself: the bridge is from 2b and leaves 9b open, or it's from 9b and
leaves 2b open. NOTES.md's rule for stacked track calls for the second. README.md says that a
suggestion "joins the ends that it names", and by rule 5 a bridge really closes when it's laid.
Someone who lays it from 2b is told of a gap at an end that they've just joined, and not of 9b.

About 100 of 13,600 random suggestions did this. Those that I looked at all had two open ends that
were stacked. The counts of open ends and spares were right.

### For the owner to decide

The first two are known limits that I tried, and that could cost you something.

- **A suggestion can leave a hole that the spares would fill.** README.md says so, but the report
  doesn't. Here it leaves 4b and 5a open, with just the six pieces that join them still spare, and
  running the saved file then closes it. That happened to 7 of about 145,000 loops with holes whose
  spares were the missing pieces.

      piece A straight 144
      piece A2 straight 54
      piece E curve 202 left flips
      piece E1 curve 110 left flips
      lay E:left A2 E:left
      skip E1:left E:left E1:left
      lay E:left
      skip 2*E1:right A E:left A2 E:left
      lay E1:left E:left E1:left E:left
      skip 2*E1:right
      lay A
      spare 6*E1 3*E A A2

- **A file that's only part of a piped layout isn't protected.** `cat pieces oval | tmp/main --svg
  oval` replaces `oval` with the picture, and says nothing. Only the whole input is recognized.
- **A borrowed piece that's laid becomes yours in the saved file,** as NOTES.md's open question
  says. It's marked by a comment, and no piece was gained or lost that way.

### What I tried, and found nothing in

- About 15,800 random layouts with switches, mixed connectors, `own`, `spare` and `lift` lines, CR
  LF and a byte order mark, each saved and read back up to four times, with and without `--lift`.
  Pieces were conserved, the open ends, gaps and spares were as promised, no bridge added an
  overlap, and the report equaled that of a hand count.
- About 145,000 loops that were closed but for a wrong run of up to four pieces at the end. `--lift`
  closed them all, except where the loop already closed and the rest lay on top, joined to nothing.
  That limit is settled.
- Saving over the layout by a link, a hard link, another path, standard input and a pipe; both
  outputs to one file; a folder or a device as the output; and the report piped back in.
- Pieces named `spare`, `lay`, `2` and `<&"é{`, stray CRs and odd spaces, bad counts and lengths,
  the least and greatest sizes, and the largest values of `-n`, `-w` and `--lift`.
- Wooden, N gauge and garden sets with many spares, up to `-n 40`, took at most 16 s and 450 MB.
  Pieces 10 m long and 5 mm wide took 100 s at `-n 14`, but no toy is like that.

## 2027-01-09, second review, at 22bc3c7

One more bug, also a small one. The code hasn't changed, so the first review's bug still stands.

### Bug: `--lift` takes up a piece only to put it straight back

This oval lacks 7 straights on one side and 11 on the other, and 18 are spare:

    piece A straight 144
    piece A1 straight 108
    piece A2 straight 54
    piece A3 straight 72
    piece D straight 216
    piece E curve 202 left flips
    piece E1 curve 110 left flips
    lay D 4*E:left 5*D
    skip 7*D
    lay 4*E:left
    own 24*D 8*A 4*A1 12*A2 8*A3 10*E 8*E1

With `-n 11 --lift 1`, the report says that the search stopped at bridges of 10 pieces, and then:

    Suggestion:
      lift 10  # D
      from 1a lay 11*D  # joins 14b
      from 9b lay 8*D  # joins 11a
      That lifts 1 piece, lays 19 pieces, and closes the layout exactly.

The first D from 9b goes just where piece 10 was. The right answer lifts nothing: `from 1a lay 11*D`
and `from 10b lay 7*D` build the same track, and the program agrees that they close it. Rule 9 says
that lifting "takes up nothing unless the result is better", and README.md ranks fewer lifts first.
The title doesn't say "the best of those there was time to try", and `--save` writes the needless
lift too. The track does close, and the spares are right.

I only saw it where the search for bridges had given up. It happened to 9 of 1,500 such ovals with
these pieces, all at `-n 11` or `-n 12`, and to 18 of 500 at the usual `-n`, all with ten or more
kinds of straight.

### For the owner to decide

These follow from limits or rules in NOTES.md and README.md, but could mislead you.

- **A figure of eight can't be finished at its overpass.** This is told "The spares make no bridge
  of up to 8 pieces", though laying the spare A closes it exactly. Only NOTES.md says plainly that a
  bridge never crosses track. The report doesn't say that one was turned down for that.

      piece A straight 202
      piece E curve 202 left flips
      lay 2*A 6*E:left A
      skip A
      lay 6*E:right
      spare A

- **"Lifting up to N pieces doesn't help" can be untrue,** since each handful of pieces is tried in
  one order. I saw that twice in over 20,000 layouts. Rule 10 doesn't mention that limit.
- **Short pieces can overlap by far more than a graze.** Two rows of 18 mm straights, 40 mm wide and
  18 mm apart, get no note, though over half of each lies on the other. With 144 mm ones they do.
- **Lifting can leave more open ends than not lifting,** since joining old ends ranks first. In one
  yard it moved a siding's curve, laid two more switches, and left 11 ends open in place of 10.

### What I tried, and found nothing in

- Over 20,000 small layouts with switches, curves of up to 270° and mixed connectors, against a
  brute force of my own that tries every order of pieces, every set of bridges and every lift. The
  open ends and the listed bridges always agreed. It beat the suggestion 14 times, all by limits
  that README.md gives: 8 by another order of the same pieces, and 6 by two switches' third ends.
- The SVG of each of those: it parses, the laid track ends where it should, no suggested piece is
  cut off, and the ends that it marks as open are the report's. I had no way to view one.
- 300 ovals with up to ten pieces taken out by a `lift` line, and `own` lines. All were closed.
- 680 wooden and N gauge yards with sidings, large boxes of spares and up to 97 kinds of piece. The
  80 that I timed took at most 5 s.
- `-`, an empty path, a named pipe, a loop of links, a missing folder and `/dev/stdout` as outputs;
  a closed or full standard output; and a save that's cut short, which leaves the old file whole.
