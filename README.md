# toytrack

Checks whether a layout of toy track really closes, or only seems to because its joints are
strained. It reports which ends meet and every gap, searches your spare pieces for bridges, and
draws the result. Each coordinate is kept as a + b√2 with integers a and b, so nothing is rounded.

    stet build                                           # writes tmp/main
    tmp/main examples/strained.track                     # looks closed, but is 4.66 mm off
    tmp/main examples/shortcut.track --svg tmp/plan.svg  # two gaps, bridged from the spares

The second example's report ends with this, and a sketch:

    Suggestion:
      from 1a lay D  # joins 13b
      from 1c lay 2*E:left  # joins 8c
      That takes 3 pieces, and closes the layout exactly.
      Still spare after that: 2*A1 2*A2 E

To take a suggestion, add its `from` lines to the file, and update your `spare` line. A gap that's
too small for any piece can't be bridged as it is, so move a few pieces from `lay` to `spare`.

| Option | Meaning |
|-|-|
| `-n N`, `--max-pieces N` | the most pieces in one bridge (8) |
| `-w N`, `--ways N` | how many bridges to show for each pair of ends (3) |
| `--svg FILE` | save a picture of the layout, the suggestion and the bridges |
| `--no-sketch` | don't draw in the terminal |

With no file, it reads standard input. It exits with 0 if the layout closes, 1 if an end is open,
2 for bad input, and 3 if output couldn't be written.

## The layout file

    piece A straight 144                        # lengths are in mm, with up to 3 decimals
    piece E curve 202 left flips                # center line's radius; it has rails on both faces
    piece Q curve 110 left 90 ends clip clip    # 45 degrees, unless a multiple of that is given
    piece L switch straight 144 curve 202 left  # routes from end a to b, and from a to c
    width 40                                    # of the track, for overlaps and pictures

    lay L:ab 4*E:left    # the first piece starts at (0, 0), heading east
    skip A               # leave a hole in the shape of these pieces
    lay 4*E:left
    from 1c lay E:right  # go on from the first piece's end c
    spare 2*A E          # what you have besides the pieces that are laid

- A piece has ends a and b, and a switch also has c. Pieces are numbered as they're laid, so `3b` is
  an end of the third.
- `ends` gives each end's connector, in that order. A `peg` fits a `socket`, and a `clip` fits a
  `clip`. Unless you say otherwise, a is a socket and the others are pegs.
- Lay a straight as `A`, and a curve as `E:left` or `E:right`. Each is turned so that its connector
  fits, if it can be. Lay a switch by the ends that you enter and leave by, as `L:ab`, `L:ac`,
  `L:ba` or `L:ca`, and add `:flipped` to turn over one that `flips`.
- A length is at most 10,000 mm, a width at least 5 mm, and a count before `*` at most 1,000.

## Which ends make a gap

Every open end is listed. Which of them belong together is a guess, made by this rule:

1. Two open ends face each other when each lies strictly ahead of the line drawn squarely across
   the other. Nothing is rounded to decide that, and connectors don't matter.
2. Each open end has a gap to the nearest open end that faces it, on any piece, if there is one.
3. It also has a gap to its nearest open end, so a loop that overshoots is reported. That's the
   nearest on another piece, unless no other piece has one. This gap is dropped only if the end has
   a gap by rule 2, and the two ends point the same way (180° out of line).

Ties go to the end listed first. Gaps are listed in the order of the open ends, rule 2's before rule
3's, and each pair once, its earlier end first. "Gaps that remain" follows the same rule.

The rule's limit is that it can't know what you meant to build. It may pair ends that you never
meant to join, such as two sidings, and it may not pair the two ends of a real hole:

- if each of them faces some other end that's nearer;
- if they don't face each other, as when a loop overshoots, and each has some other end nearer;
- if they point the same way, as when a half circle is missing, and each faces some other end.

Bridges are searched for between all of the open ends, whichever are paired.

## What's proved, and what's tested

Proved:
- Two ends are joined only if their positions are equal, they point opposite ways and their
  connectors fit. No end joins two others, and no two ends that could join are both left open.
- Every end that's surveyed is in a joint or in the list of open ends.
- If an open end faces others, it has a gap to the nearest of them. It also has one to the nearest
  open end on another piece, unless those two point the same way. Facing, distances and ties are
  decided exactly.
- Two different pairs of integers never stand for the same coordinate. A step keeps its exact length
  in all eight directions, and backing out of a piece returns to where you came in.
- No bridge uses more of any piece than is spare, and nor do a suggestion's bridges taken together.

Checked on every run: each bridge is followed piece by piece, and has to join both of its ends.

Only tested:
- Reading the file, and working out where each piece's ends are (against trigonometry).
- That the search misses no bridge (against trying every sequence, up to three pieces), and that
  the suggestion is the best one (against trying every choice, for straight track).
- The rest of the rule for gaps (against a plain model): rule 3 for ends that point the same way or
  are on one piece, that no other gap is listed, and their order.
- The report's text, overlaps and the drawings.
