# Notes

## Open questions about the spec
None.

## Rules that must always hold
1. Two ends join only when they're in exactly the same place, point opposite ways, and have
   connectors that fit. Nothing is rounded to decide that.
2. Ends that do meet are never called a gap, and no end joins more than one other.
3. Every remaining gap is reported, however small, and a gap never reads as 0 mm unless it is.
4. A suggestion never uses more pieces than my spares and those it lifts, even when it bridges
   several gaps.
5. A suggested bridge really closes when I lay it.
6. If I'm told that my spares make no bridge of some length, none would fit on the free floor.
7. If an open end faces others, I'm told its gap to the nearest of them, however many ends lie
   beside it.
8. A strained joint's gap is reported, however small, whether it falls short or overshoots, unless
   each of its ends has some other open end that's at least as near. Its ends are always listed.
9. Lifting never leaves a new break in my track, and takes up nothing unless the result is better.
10. If I'm told that lifting up to some number of pieces doesn't help, that number was fully tried,
    with each handful of pieces in one order.
11. A saved layout reads back with just the open ends and spares that the report promised. No piece
    is gained or lost, however often I repeat this.
12. A `lift` line moves, turns and renumbers nothing else. It puts a piece back with the spares only
    if an `own` line names its kind.
13. A file with `own` lines gets the same report as it would if I had counted the spares correctly
    by hand: what I own, less what's on the floor, plus any `spare` lines.
14. A file with no `own` line gets its spares from its `spare` lines alone, and nothing about
    owning affects its answers.
15. A layout with more of a kind on the floor than its `own` lines give is refused.
16. A layout file that I piped in whole is never overwritten, whatever came with it.
17. Every bridge or suggestion, added to my file, joins the ends that it names.
18. No piece is lifted only to go straight back on its bare end, even if a search gave up.

## Other rules
- The end of a siding is an open end.
- A layout may cross itself, since it could have an overpass, so that only earns a note.
- Distances are shown to 0.01 mm, or to three digits if they're under 1 mm, beside the exact offset.
- A piece whose connector doesn't fit is still laid, and the misfit is reported as a gap.
- The pieces up to each `from` are turned for the fewest misfits between laid pieces, and then for
  the fewest at holes. A misfit comes as late as it can. If it makes no difference, the first piece
  goes down socket first.
- Where stacked track offers an end several partners, joints are made in the order of laying: an
  end joins the latest open one before it. So a ninth curve on a circle of eight has both ends open.
- A `lay` or `skip` after a `lift` line goes on from where the track had got to, even if that piece
  was lifted.
- A file that lays no pieces, or lifts them all, is refused.
- A mistake on any line is reported before having too many of a kind on the floor.
- Neither a picture nor a layout is ever saved over the layout's file, or over one with just the
  same contents. `/dev/stdin` and `/dev/fd/0` count as standard input, and not as named files.
- The lines that `--save` adds end in CR LF if the file's first line does. A count of over 1,000
  is split, so that it reads back.
- A suggestion uses my own pieces before borrowed ones, so `--save` keeps those on the `spare` line
  for as long as it can.
- If the picture can't be written, the layout isn't saved either.
- A bridge doesn't overlap itself, or another bridge in the suggestion, any more than laid track,
  and "no bridge" means none of that kind. Pieces that only graze each other may pass.
- Bridges between the same ends count as one way if they use the same pieces in any order,
  unless a switch joins some other end in only one of them.
- A spare switch may be part of a bridge. The report says if its third end joins an open end too,
  and otherwise lists it as open. That end is never stacked on an open end, however short its piece.
- The suggestion is ranked as README.md says for lifting, even without `--lift`. It chooses among
  the ways that were found, in the one order that was found for each.
- A bare end counts as joined again if the third end of a suggested switch joins it.
- The search gives up after 4 million tries, and says what length it finished. Choosing the
  suggestion has a limit too, and the report says when it was reached.
- A search that finished no length says that it stopped, but not that the spares make no bridge.
- Lifting tries every way to lift one piece, then two, and so on, within one limit on all of its
  work. If it gives up, it keeps the best that it found, and the number that it finished may be 0.
  What it found is then "the best of those there was time to try", even if every piece stays down.
- The SVG has panels for at most 40 single bridges, and says so if there are more.
- The terminal sketch leaves out an end's label if there's no room for it.
