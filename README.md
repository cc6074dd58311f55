# toytrack

Checks whether a layout of toy track really closes, or only seems to because its joints are
strained. It reports which ends meet and every gap, searches your spare pieces for bridges, and
draws the result. Each coordinate is kept as a + b√2 with integers a and b, so nothing is rounded.

    stet build                                           # writes tmp/main
    tmp/main examples/strained.track                     # looks closed, but is 4.66 mm off
    tmp/main examples/shortcut.track --svg tmp/plan.svg  # two gaps, bridged from the spares

The second example's report ends with this, and a sketch:

    Suggestion:
      from 1a lay D  # joins 13b
      from 1c lay 2*E:left  # joins 8c
      That takes 3 pieces, and closes the layout exactly.
      Still spare after that: 2*A1 2*A2 E

To take a suggestion, add its `from` lines to the file, and update your `spare` line. A gap that's
too small for any piece can't be bridged as it is, so move a few pieces from `lay` to `spare`.

A suggestion that leaves ends open doesn't mean that your spares can't close them. It tries each
handful of pieces in one order, and no bridge starts from a switch that's only been suggested.

| Option | Meaning |
|-|-|
| `-n N`, `--max-pieces N` | the most pieces in one bridge (8) |
| `-w N`, `--ways N` | how many bridges to show for each pair of ends (3) |
| `--lift N` | let the suggestion first lift up to N pieces in all |
| `--svg FILE` | save a picture of the layout, the suggestion and the bridges |
| `--save FILE` | save the layout with the suggestion taken |
| `--no-sketch` | don't draw in the terminal |

With no file, it reads standard input. It exits with 0 if the layout closes, 1 if an end is open,
2 for bad input, and 3 if output couldn't be written. If the report is cut off, as by `| head`, it
may stop with 141 before the picture is saved.

## The layout file

    piece A straight 144                        # lengths are in mm, with up to 3 decimals
    piece E curve 202 left flips                # center line's radius; it has rails on both faces
    piece Q curve 110 left 90 ends clip clip    # 45 degrees, unless a multiple of that is given
    piece L switch straight 144 curve 202 left  # routes from end a to b, and from a to c
    width 40                                    # of the track, for overlaps and pictures

    lay L:ab 4*E:left    # the first piece starts at (0, 0), heading east
    skip A               # leave a hole in the shape of these pieces
    lay 4*E:left
    from 1c lay E:right  # go on from the first piece's end c
    lift 3 4             # take up the third and fourth pieces
    spare 2*A E          # what you have besides the pieces that are laid

- A piece has ends a and b, and a switch also has c. Pieces are numbered as they're laid, so `3b` is
  an end of the third.
- `lift` takes up pieces that are laid above it. They're no longer counted or drawn, have no ends
  and cover no floor. Nothing else moves or is renumbered, and they aren't added to your spares.
- `ends` gives each end's connector, in that order. A `peg` fits a `socket`, and a `clip` fits a
  `clip`. Unless you say otherwise, a is a socket and the others are pegs.
- Lay a straight as `A`, and a curve as `E:left` or `E:right`. They're turned so that their
  connectors fit, if they can be, so the first piece may start with its end b. Lay a switch by the
  ends that you enter and leave by, as `L:ab`, `L:ac`, `L:ba` or `L:ca`, and add `:flipped` to turn
  over one that `flips`.
- A length is at most 10,000 mm, a width at least 5 mm, and a count before `*` at most 1,000.

## Which ends make a gap

Every open end is listed. Which of them belong together is a guess, made by this rule:

1. Two open ends face each other when each lies strictly ahead of the line drawn squarely across
   the other. Nothing is rounded to decide that, and connectors don't matter.
2. Each open end has a gap to the nearest open end that faces it, on any piece, if there is one.
3. It also has a gap to its nearest open end, so a loop that overshoots is reported. That's the
   nearest on another piece, unless no other piece has one. This gap is dropped only if the end has
   a gap by rule 2, and the two ends point the same way (180° out of line).

Ties go to the end listed first. Gaps are listed in the order of the open ends, rule 2's before rule
3's, and each pair once, its earlier end first. "Gaps that remain" follows the same rule.

The rule's limit is that it can't know what you meant to build. It may pair ends that you never
meant to join, such as two sidings, and it may not pair the two ends of a real hole:

- if each of them faces some other end that's nearer;
- if they don't face each other, as when a loop overshoots, and each has some other end nearer;
- if they point the same way, as when a half circle is missing, and each faces some other end.

Bridges are searched for between all of the open ends, whichever are paired.

## What's proved, and what's tested

Proved:
- Two ends are joined only if their positions are equal, they point opposite ways and their
  connectors fit. No two ends that could join are both left open.
- Each end of each laid piece is listed exactly once: in one joint, or as open.
- The gaps are just those that the three rules above call for, and each is listed once. Facing,
  distances and ties are decided exactly.
- Two different pairs of integers never stand for the same coordinate. A step keeps its exact length
  in all eight directions, and backing out of a piece returns to where you came in.
- No bridge uses more of any piece than is spare, and nor do a suggestion's bridges taken together.
  That holds for all advice that's handed to the report or the SVG. What's still spare afterwards is
  what you had, less what the suggestion uses.
- A bridge runs between two open ends, and has no more pieces than you allowed. Each of its pieces
  has the shape and the connectors of the spare that it's counted as, and is only face down if it
  flips. No open end is counted for two of a suggestion's bridges.
- A piece's list of ways to be laid has every way that it can be, or one that lays the same track.
  Laid in one of those ways, it's entered and left where the search expects.

The proofs start from the layout as it was read, and stop before anything is put into words or
drawn. They say nothing about a run that panics, as one would if a coordinate outgrew 64 bits. Those
about bridges would also hold for a search that found none.

Checked on every run: each bridge is followed piece by piece, and has to join both of its ends.

Only tested, mostly against a model that shares no code with the program (src/model.tests). It
draws small sets of straights, curves and switches, with any connectors:
- Reading the file, turning its pieces to fit, working out where each piece's ends are, and the
  joints and open ends that the report prints.
- That the search misses no bridge that has room, and offers none that runs across track (against
  trying every sequence, up to eight pieces). Longer bridges have only an example.
- That a switch's third end joins the open end that it's said to.
- That a whole suggestion, as it's printed, can be laid from the spares and joins the ends that it
  names. Added to the file, it leaves the open ends and gaps that the report promised.

Only tested, in other ways:
- That the suggestion is the best one (against trying every choice of the bridges that were found).
- That a run of pieces with a switch in it, once it's taken up, is put back or bettered.
- That the picture never replaces the layout, however that was read.
- The order of the gaps, that only a gap of 0 reads as 0 mm, and that an exact offset reads back.
- That the floor which a piece is taken to cover lies inside the piece, at any size.
- The rest of the report's text, the overlaps that it notes, and the drawings.
