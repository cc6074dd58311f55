# toytrack

toytrack is a command that checks whether a layout of toy track really closes, or only seems to
because its joints are strained. You describe your track in a text file. It reports which ends meet
and every gap, searches your spare pieces for ways to bridge the gaps, and draws the result. It
keeps each coordinate as a + b√2 with integers a and b, so nothing is rounded.

## A first layout

The file `examples/oval.track` describes a straight and a curve, lays an oval with a hole in one
side, and says that two straights are spare:

    # An oval that's one straight short.
    piece A straight 144
    piece E curve 202 left flips
    lay A 4*E:left
    skip A
    lay 4*E:left
    spare 2*A

Build the program, and run it on that file:

    stet build
    tmp/main examples/oval.track --no-sketch

It prints this report:

    The layout doesn't close: 9 pieces, 8 joints, 2 open ends.

    Ends that meet:
      1a=9b  1b=2a  2b=3a  3b=4a  4b=5a  6b=7a  7b=8a  8b=9a

    Open ends:
      5b: peg of E at (144, 404), facing west
      6a: socket of E at (0, 404), facing east

    Gaps:
      5b to 6a: 144 mm apart
        exactly -144 mm east and 0 mm north

    Bridges, if you build just one:
      5b to 6a (1 way)
        from 5b lay A

    Suggestion:
      from 5b lay A  # joins 6a
      That takes 1 piece, and closes the layout exactly.
      Still spare after that: A

Pieces are numbered as they're laid. Each has ends a and b, and a switch also has c, so `5b` is an
end of the fifth piece. The suggestion says to lay a spare straight there. Leave out `--no-sketch`
to see it drawn in the terminal.

There are three more examples to try:

    tmp/main examples/strained.track                     # looks closed, but is 4.66 mm off
    tmp/main examples/shortcut.track --svg tmp/plan.svg  # two gaps, bridged from the spares
    tmp/main examples/pushed.track --lift 4              # closed by lifting and relaying

## The layout file

These are all the kinds of line that a file can have:

    piece A straight 144                        # lengths are in mm, with up to 3 decimals
    piece E curve 202 left flips                # center line's radius; it has rails on both faces
    piece Q curve 110 left 90 ends clip clip    # 45 degrees, unless a multiple of that is given
    piece L switch straight 144 curve 202 left  # routes from end a to b, and from a to c
    width 40                                    # of the track, for overlaps and pictures

    lay L:ab 4*E:left    # the first piece starts at (0, 0), heading east
    skip A               # leave a hole in the shape of these pieces
    lay 4*E:left
    from 1c lay E:right  # go on from the first piece's end c
    lift 3 4             # take up the third and fourth pieces
    own 12*E 4*A         # all that you have of these kinds, on the floor or not
    spare 2*A Q          # what you have besides, such as borrowed pieces

- `ends` gives the connectors of a piece's ends a, b and c, in that order. A `peg` fits a `socket`,
  and a `clip` fits a `clip`. Unless you say otherwise, a is a socket and the others are pegs.
- Lay a straight as `A`, and a curve as `E:left` or `E:right`. They're turned so that their
  connectors fit, if they can be, so the first piece may start with its end b. Lay a switch by the
  ends that you enter and leave by, as `L:ab`, `L:ac`, `L:ba` or `L:ca`, and add `:flipped` to turn
  over one that `flips`.
- `lift` takes up pieces that are laid above it. They're no longer counted or drawn, have no ends
  and cover no floor. Nothing else moves or is renumbered. They're only added to your spares if an
  `own` line names their kind.
- `own` saves you counting spares. For each kind that it names, even as `0*D`, they're what you own
  less what's on the floor once the whole file is read. Skipped and lifted pieces aren't on the
  floor. It may stand anywhere below the `piece` lines that it names, and several add up.
- `spare` adds its pieces on top of that. They're the only spares of a kind that no `own` line
  names.
- Having more of a kind on the floor than you own is bad input, whatever the `spare` lines say. If
  you lay a borrowed piece, move it to an `own` line.
- A length is at most 10,000 mm, a width is at least 5 mm, and a count before `*` is at most 1,000.

## Options and exit codes

The command reads the file that you name, or standard input if you name none.

| Option | What it does |
|-|-|
| `-n N`, `--max-pieces N` | Allows up to N pieces in one bridge. The default is 8. |
| `-w N`, `--ways N` | Shows up to N bridges for each pair of ends. The default is 3. |
| `--lift N` | Lets the suggestion first lift up to N pieces in all. |
| `--svg FILE` | Saves a picture of the layout, the suggestion and the bridges. |
| `--save FILE` | Saves the layout with the suggestion taken. |
| `--no-sketch` | Leaves out the drawing in the terminal. |

It exits with 0 if the layout closes, 1 if an end is open, 2 for bad input, and 3 if output couldn't
be written. The code describes the layout as it was read, even if the suggestion closes it. If the
report is cut off, as by `| head`, the command may stop with 141 before anything is saved.

## Reading the report

### Gaps

Every open end is listed. Which of them belong together as a gap is a guess, made by this rule:

1. Two open ends face each other when each lies strictly ahead of the line drawn squarely across
   the other. Nothing is rounded to decide that, and connectors don't matter.
2. Each open end has a gap to the nearest open end that faces it, on any piece, if there is one.
3. It also has a gap to its nearest open end, so a loop that overshoots is reported. That's the
   nearest on another piece, unless no other piece has one. This gap is dropped only if the end has
   a gap by rule 2, and the two ends point the same way (180° out of line).

Ties go to the end listed first. Gaps are listed in the order of the open ends, with rule 2's before
rule 3's. Each pair is listed once, with its earlier end first. "Gaps that remain", below a
suggestion, follows the same rule.

The rule can't know what you meant to build. It may pair ends that you never meant to join, such as
two sidings, and it may not pair the two ends of a real hole:

- if each of them faces some other end that's nearer;
- if they don't face each other, as when a loop overshoots, and each has some other end nearer;
- if they point the same way, as when a half circle is missing, and each faces some other end.

### Overlaps

A layout may cross itself, since it could have an overpass, so a piece that lies across earlier ones
only gets a note, against the earliest of them. A strained joint isn't a crossing, so two pieces get
no note against each other if each has an open end, and those ends point opposite ways and are
strictly less than the track's width apart. Bridges still keep off both.

Overlap is approximate. Pieces that are shorter than the track is wide may overlap unnoticed.

### Bridges and the suggestion

A bridge is a run of spare pieces from one open end to another. The search tries all of the open
ends, whichever are paired as gaps. But if open ends are stacked, with the same place, direction and
connector, only the one laid last can be joined, so bridges and suggestions name only that one.

The suggestion is a choice of bridges that you can build all at once. It's the one that joins the
most open ends. Among those, it leaves the fewest new ones, then lifts the fewest pieces, then lays
the fewest, and then lifts the lowest numbers.

A bridge never crosses track, so an overpass has to be laid by hand. Until it is, a figure of eight
is told that the spares make no bridge there.

A suggestion that leaves ends open doesn't mean that your spares can't close them, with or without
lifting. It tries each handful of pieces in one order, and no bridge starts from a switch that's
only been suggested. Nor does it look for two suggested switches whose third ends would meet, though
if they happen to, they count as joined.

## Lifting track

A gap that's too small for any piece can't be bridged as it is. With `--lift N`, the suggestion may
first take some pieces off the floor. The report above it still describes the track as it lies. For
`examples/pushed.track`, `--lift 4` gives this:

    Suggestion:
      lift 1 11 12 13  # 2*A 2*E
      from 2a lay E:right D E:right  # joins 10b
      That lifts 4 pieces, lays 3 pieces, and closes the layout exactly.
      Still spare after that: 2*A

- Pieces come up in runs. A run starts at an open end, has no switch, and stops at a piece that
  stays, whose end it lays bare. So track that's joined to nothing isn't lifted: `lay 9*E:left` is
  told that lifting doesn't help, though `lift 9` would close the circle.
- Every bare end has to be joined again, by a bridge or by meeting another end directly.
- Lifted pieces are spare for any of the suggestion's bridges, and their floor is free.
- No bridge begins or finishes by laying a lifted piece's kind back on its bare end, just where that
  piece lay. The piece stays down, and the bridge is shorter. So lifting may find a suggestion that
  lifts nothing, if the search for bridges gave up before it.
- When suggestions are ranked, a bare end stands for the open end that its run started at. Joining
  old ends comes first, so lifting may leave more ends open in all than not lifting.

The sketch leaves the lifted pieces out, and the picture shows them faintly. If nothing is lifted
and ends stay open, the report says "Lifting up to N pieces doesn't help", unless not even one piece
was fully tried.

Lifting gives up after a few seconds' work. The report then says how many pieces were fully tried,
and the suggestion is the best so far. A loop of 40 pieces with a dozen spares usually finishes
`--lift 6` in under a second. Many open ends make it stop sooner, and so do half a dozen spare
switches that both flip and have clips. A smaller `-n` lets it get further.

## Saving a suggestion

To take a suggestion, use `--save FILE`. It writes your lines and comments as they were, less the
`spare` lines and any comments on those. Then come the suggestion's `lift` and `from` lines, and a
`spare` line for anything that's still spare. With no suggestion, nothing is saved, and standard
error says so.

Your `own` lines stay, so that `spare` line leaves out the spares that they give. Your own pieces
are used before borrowed ones. If the suggestion does lay borrowed pieces of a kind that you own,
they move to a line such as `own A # borrowed, and now laid`, or the saved file would be refused.
Delete that line once you've lifted them and given them back.

Neither `--save` nor `--svg` will overwrite the layout, and they can't share a file. If the layout
comes from standard input or a pipe, as in `cat oval box | tmp/main --svg oval`, both options also
refuse any file that isn't empty and whose whole contents appear, unbroken, in what was read. A file
that's altered on its way in, as by `sed`, isn't recognized, and can be overwritten.

## What's proved, and what's only tested

Each promise below is backed in one of three ways.

- **Proved** means that the compiler has proved it for every input. The proofs start from the layout
  as it was read, and stop before anything is put into words or drawn. They say nothing about a run
  that panics, as one would if a coordinate outgrew 64 bits. Those about bridges and lifting would
  also hold for a search that found none.
- **Checked** means that the program checks its own answer on every run, before it shows it.
- **Tested** means that it's only been tried, on examples and on generated layouts. Many of those
  tests compare the program with a model that shares no code with it (src/model.tests), which draws
  small sets of straights, curves and switches, with any connectors.

### Positions and joints

- **Proved:** A coordinate can be written as a + b√2 in only one way. A straight has its exact
  length in all eight directions, and backing out of a piece returns to where you came in.
- **Proved:** Two ends are joined only if their positions are equal, they point opposite ways and
  their connectors fit. No two ends that could join are both left open.
- **Proved:** Each end of each laid piece is listed exactly once, in one joint or as open. A lifted
  piece has no ends.
- **Tested:** The file and its `lift` lines are read correctly, its pieces are turned to fit, and
  their ends are put in the right places. The report prints the same joints and open ends as the
  model has.

### Gaps and overlaps

- **Proved:** The gaps are just those that the three rules above call for, and each is listed once.
  Facing, distances and ties are decided exactly.
- **Tested:** The gaps come in the right order, only a gap of 0 reads as 0 mm, and an exact offset
  reads back as the same number.
- **Tested:** The overlap notes, and the strained joints that get none, agree with comparing every
  pair of pieces. The floor that a piece is taken to cover lies inside the piece, at any size.

### Your spares

- **Proved:** Of a kind that you own, the spares are what you own, less what's on the floor, plus
  its `spare` lines. Other kinds keep their spares. A layout is refused as short of pieces if, and
  only if, it has more of some kind on the floor than you own.
- **Proved:** No bridge that's listed on its own uses more of any piece than is spare. A
  suggestion's bridges together use no more than the spares and the pieces that it lifts.
- **Proved:** What's still spare afterwards is what you had, plus what the suggestion lifts, less
  what it uses. Of each kind, you have as many pieces as before, on the floor and spare.
- **Tested:** `own` lines are read and added up correctly, and give the same report and picture as
  spares that are counted by hand. Of several kinds that fall short, the one that's defined first is
  named.

### Bridges and suggestions

- **Proved:** A bridge has no more pieces than you allowed. Each of its pieces has the shape and the
  connectors of the spare that it uses, and is only face down if it flips.
- **Proved:** No two of a suggestion's bridges name the same end. Each bridge runs between two ends
  that are open once the suggestion's pieces are lifted.
- **Proved:** The program knows every way to lay a piece: along each route, from either end, and
  face down if it flips.
- **Checked:** Each bridge is followed piece by piece, and has to fit both of its ends.
- **Tested:** The search tries all of those ways, misses no bridge that has room, and offers none
  that runs across track. It's compared with trying every sequence of up to eight pieces, and longer
  bridges have only an example.
- **Tested:** Each bridge that's listed joins the ends that it names, even where open ends are
  stacked, and a switch's third end joins the open end that it's said to.
- **Tested:** A whole suggestion, as it's printed, can be laid from the spares and joins the ends
  that it names. Added to the file, it leaves the open ends and gaps that the report promised.
- **Tested:** The suggestion is the best one. It's compared with every choice of the bridges that
  were found, after every lift of up to three pieces. A run of pieces with a switch in it, once it's
  taken up, is put back or bettered.

### Lifting

- **Proved:** A suggestion lifts no more pieces than you allowed.
- **Checked:** The joints are worked out afresh for the layout that each lift would leave. A lift is
  only suggested if every end that's then open was open before or is on an added piece, none of them
  is named by a bridge, and the result is better than without lifting. It's proved that no lift gets
  past this check, even when the search gives up.
- **Tested:** The lifts that are tried are just the runs that the rule allows, and a suggestion that
  lifts can be laid as it's printed.
- **Tested:** No piece is lifted only to go straight back, wherever a search gives up, and the
  suggestion joins as much without it.
- **Tested:** Lifting stops within seconds, and the number that it then gives was fully tried.

### Saved files and drawings

- **Proved:** The counts that `--save` works out for its `own` and `spare` lines give just the
  spares that the suggestion leaves, with no kind short. Borrowed pieces only move to an `own` line
  once all of your own of that kind are on the floor.
- **Checked:** Each file that would be saved is first compared with the layout. It's proved that no
  file is saved unless it has passed this check.
- **Tested:** That check recognizes the layout, and any file that's piped in whole. Neither saved
  file replaces the other.
- **Tested:** A saved layout reads back with the open ends and spares that the report promised, and
  with the same pieces in all, when it's lifted and saved again and again, with or without `own`
  lines.
- **Tested:** The rest of the report's text is right, and so are the sketch and the picture.
