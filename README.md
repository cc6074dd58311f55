# toytrack

Checks whether a layout of toy track really closes, or only seems to because its joints are
strained. It reports which ends meet and every gap, searches your spare pieces for bridges, and
draws the result. Each coordinate is kept as a + b√2 with integers a and b, so nothing is rounded.

    stet build                                           # writes tmp/main
    tmp/main examples/strained.track                     # looks closed, but is 4.66 mm off
    tmp/main examples/shortcut.track --svg tmp/plan.svg  # two gaps, bridged from the spares

The second example's report ends with this, and a sketch:

    Suggestion:
      from 1a lay D  # joins 13b
      from 1c lay 2*E:left  # joins 8c
      That takes 3 pieces, and closes the layout exactly.
      Still spare after that: 2*A1 2*A2 E

To take a suggestion, add its `from` lines to the file, and update your `spare` line. A gap that's
too small for any piece can't be bridged as it is, so move a few pieces from `lay` to `spare`.

| Option | Meaning |
|-|-|
| `-n N`, `--max-pieces N` | the most pieces in one bridge (8) |
| `-w N`, `--ways N` | how many bridges to show for each pair of ends (3) |
| `--svg FILE` | save a picture of the layout, the suggestion and the bridges |
| `--no-sketch` | don't draw in the terminal |

With no file, it reads standard input. It exits with 0 if the layout closes, 1 if an end is open,
2 for bad input, and 3 if output couldn't be written.

## The layout file

    piece A straight 144                        # lengths are in mm, with up to 3 decimals
    piece E curve 202 left flips                # center line's radius; it has rails on both faces
    piece Q curve 110 left 90 ends clip clip    # 45 degrees, unless a multiple of that is given
    piece L switch straight 144 curve 202 left  # routes from end a to b, and from a to c
    width 40                                    # of the track, for overlaps and pictures

    lay L:ab 4*E:left    # the first piece starts at (0, 0), heading east
    skip A               # leave a hole in the shape of these pieces
    lay 4*E:left
    from 1c lay E:right  # go on from the first piece's end c
    spare 2*A E          # what you have besides the pieces that are laid

- A piece has ends a and b, and a switch also has c. Pieces are numbered as they're laid, so `3b` is
  an end of the third.
- `ends` gives each end's connector, in that order. A `peg` fits a `socket`, and a `clip` fits a
  `clip`. Unless you say otherwise, a is a socket and the others are pegs.
- Lay a straight as `A`, and a curve as `E:left` or `E:right`. Each is turned so that its connector
  fits, if it can be. Lay a switch by the ends that you enter and leave by, as `L:ab`, `L:ac`,
  `L:ba` or `L:ca`, and add `:flipped` to turn over one that `flips`.
- A length is at most 10,000 mm, a width at least 5 mm, and a count before `*` at most 1,000.

## What's proved, and what's tested

Proved:
- Two ends are joined only if their positions are equal, they face each other and their connectors
  fit. No end joins two others, and no two ends that could join are both left open.
- Every end that's surveyed is in a joint or in the list of open ends.
- Two different pairs of integers never stand for the same coordinate. A step keeps its exact length
  in all eight directions, and backing out of a piece returns to where you came in.
- No bridge uses more of any piece than is spare, and nor do a suggestion's bridges taken together.

Checked on every run: each bridge is followed piece by piece, and has to join both of its ends.

Only tested:
- Reading the file, and working out where each piece's ends are (against trigonometry).
- That the search misses no bridge (against trying every sequence, up to three pieces), and that
  the suggestion is the best one (against trying every choice, for straight track).
- Pairing open ends into gaps, the report's text, overlaps and the drawings.
