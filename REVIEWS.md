# Reviews

## 2027-01-09, at e841d82

One bug, a small one.

### Bug: a suggestion joins an end, and then lists that end as still open

This loop has a hole, and overshoots by two curves, so ends 2b and 9b are in the same place:

    piece E curve 202 left flips
    lay 2*E:left
    skip E:left
    lay 7*E:left
    spare E

With no options, the report ends:

    Suggestion:
      from 2b lay E:left  # joins 3a
      That takes 1 piece, and leaves 2 open ends.
      Still spare after that: nothing

    Ends still open:
      2b: peg of E at (202, 202), facing north
      8a: socket of E at (0, 0), facing west

    Gaps that remain:
      2b to 8a: 285.67 mm apart, 90° out of line

The sketch labels 2b twice. The file that `--save` writes reads back with `9b=10a`, and 2b open.

The right answer agrees with itself: the bridge is from 2b and leaves 9b open, or it's from 9b and
leaves 2b open. NOTES.md's rule for stacked track calls for the second. README.md says that a
suggestion "joins the ends that it names", and by rule 5 a bridge really closes when it's laid.
Someone who lays it from 2b is told of a gap at an end that they've just joined, and not of 9b.

About 100 of 13,600 random suggestions did this. Those that I looked at all had two open ends that
were stacked. The counts of open ends and spares were right.

### For the owner to decide

The first two are known limits that I tried, and that could cost you something.

- **A suggestion can leave a hole that the spares would fill.** README.md says so, but the report
  doesn't. Here it leaves 4b and 5a open, with just the six pieces that join them still spare, and
  running the saved file then closes it. That happened to 7 of about 145,000 loops with holes whose
  spares were the missing pieces.

      piece A straight 144
      piece A2 straight 54
      piece E curve 202 left flips
      piece E1 curve 110 left flips
      lay E:left A2 E:left
      skip E1:left E:left E1:left
      lay E:left
      skip 2*E1:right A E:left A2 E:left
      lay E1:left E:left E1:left E:left
      skip 2*E1:right
      lay A
      spare 6*E1 3*E A A2

- **A file that's only part of a piped layout isn't protected.** `cat pieces oval | tmp/main --svg
  oval` replaces `oval` with the picture, and says nothing. Only the whole input is recognized.
- **A borrowed piece that's laid becomes yours in the saved file,** as NOTES.md's open question
  says. It's marked by a comment, and no piece was gained or lost that way.

### What I tried, and found nothing in

- About 15,800 random layouts with switches, mixed connectors, `own`, `spare` and `lift` lines, CR
  LF and a byte order mark, each saved and read back up to four times, with and without `--lift`.
  Pieces were conserved, the open ends, gaps and spares were as promised, no bridge added an
  overlap, and the report equaled that of a hand count.
- About 145,000 loops that were closed but for a wrong run of up to four pieces at the end. `--lift`
  closed them all, except where the loop already closed and the rest lay on top, joined to nothing.
  That limit is settled.
- Saving over the layout by a link, a hard link, another path, standard input and a pipe; both
  outputs to one file; a folder or a device as the output; and the report piped back in.
- Pieces named `spare`, `lay`, `2` and `<&"é{`, stray CRs and odd spaces, bad counts and lengths,
  the least and greatest sizes, and the largest values of `-n`, `-w` and `--lift`.
- Wooden, N gauge and garden sets with many spares, up to `-n 40`, took at most 16 s and 450 MB.
  Pieces 10 m long and 5 mm wide took 100 s at `-n 14`, but no toy is like that.
