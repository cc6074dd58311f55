# Notes

## Rules that must always hold
1. Two ends join only when they're in exactly the same place, point opposite ways, and have
   connectors that fit. Nothing is rounded to decide that.
2. Ends that do meet are never called a gap, and no end joins more than one other.
3. Every open end is listed and every remaining gap is reported, however small. A gap never reads as
   0 mm unless it is. An end that faces others has a gap to the nearest of them, however many ends
   lie beside it. A strained joint has a gap whether it falls short or overshoots, unless each of
   its ends has some other open end that's at least as near.
4. A suggestion never uses more pieces than my spares and those it lifts, even when it bridges
   several gaps.
5. Every bridge or suggestion really joins the ends that it names, when I lay it or add it to my
   file.
6. If I'm told that my spares make no bridge of some length, none would fit on the free floor.
7. Lifting never leaves a new break in my track, and takes up nothing unless the result is better.
   No piece is lifted only to go straight back on its bare end, even if a search gave up.
8. If I'm told that lifting up to some number of pieces doesn't help, that number was fully tried,
   with each handful of pieces in one order.
9. A saved layout reads back with just the open ends and spares that the report promised. No piece
   is gained or lost, however often I repeat this.
10. A `lift` line moves, turns and renumbers nothing else. It puts a piece back with the spares only
    if an `own` line names its kind.
11. A file gets the same report as it would if I had counted its spares correctly by hand. They are
    what its `spare` lines give and, only for a kind that an `own` line names, what I own less
    what's on the floor.
12. A layout with more of a kind on the floor than its `own` lines give is refused.
13. A layout file that I piped in whole is never overwritten, whatever came with it.

## Other rules
- The end of a siding is an open end.
- Distances are shown to 0.01 mm, or to three digits if they're under 1 mm, beside the exact offset.
- A piece whose connector doesn't fit is still laid, and the misfit is reported as a gap.
- The pieces up to each `from` are turned for the fewest misfits between laid pieces, and then for
  the fewest at holes. A misfit comes as late as it can. If it makes no difference, the first piece
  goes down socket first.
- Where stacked track offers an end several partners, joints are made in the order of laying: an
  end joins the latest open one before it. So a ninth curve on a circle of eight has both ends open.
- A `lay` or `skip` after a `lift` line goes on from where the track had got to, even if that piece
  was lifted.
- A file that lays no pieces, or lifts them all, is refused.
- A mistake on any line is reported before having too many of a kind on the floor.
- Nothing is saved over a file that has just the same contents as a named layout. `/dev/stdin` and
  `/dev/fd/0` count as standard input, and not as named files.
- The lines that `--save` adds end in CR LF if the file's first line does. A count of over 1,000
  is split, so that it reads back.
- If the picture can't be written, the layout isn't saved either.
- A bridge doesn't overlap itself, or another bridge in the suggestion, any more than laid track,
  and "no bridge" means none of that kind. Pieces that only graze each other may pass.
- Bridges between the same ends count as one way if they use the same pieces in any order,
  unless a switch joins some other end in only one of them.
- A spare switch may be part of a bridge. The report says if its third end joins an open end too,
  and otherwise lists it as open. That end is never stacked on an open end, however short its piece.
- A bare end counts as joined again if the third end of a suggested switch joins it.
- The search gives up after 4 million tries, and says what length it finished. Choosing the
  suggestion has a limit too, and the report says when it was reached.
- A search that finished no length says that it stopped, but not that the spares make no bridge.
- Lifting tries every way to lift one piece, then two, and so on. If it gives up, what it found is
  "the best of those there was time to try", even if every piece stays down.
- The SVG has panels for at most 40 single bridges, and says so if there are more.
- The terminal sketch leaves out an end's label if there's no room for it.
