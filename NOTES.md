# Notes

## Open questions about the spec
- Should a joint that overshoots be reported even when each of its ends has some other open end
  that's nearer still? Rule 8 below asks for it, but README.md's rule for gaps doesn't pair them,
  and that rule is followed. Take two ovals, one 50 mm inside the other, that both overshoot by
  54 mm. The gaps are given as 50 mm, from one oval to the other, and neither 54 mm is given. The
  open ends and the overlaps are listed. A fourth rule could pair ends that have passed each other.
- Should the suggestion try every order of a bridge's pieces? It tries one, so on double track it
  may fill one of two holes, though both would fit with a straight moved past a bend. Trying them
  all would use up its limit sooner. With U a 180° curve of radius 30, this fills only one:
  `lay A`, `skip E:right E:left D`, `lay A U:left A`, `skip D E:right E:left`, `lay A`,
  `spare 2*D 4*E`.
- Should a bridge be able to start at the third end of a suggested switch? It can't, so if track is
  missing from both of a missing switch's branches, the suggestion may leave an end open even when
  the spares would close the layout.

## Rules that must always hold
1. Two ends join only when they're in exactly the same place, point opposite ways, and have
   connectors that fit. Nothing is rounded to decide that.
2. Ends that do meet are never called a gap, and no end joins more than one other.
3. Every remaining gap is reported, however small, and a gap never reads as 0 mm unless it is.
4. A suggestion never uses more pieces than I have spare, even when it bridges several gaps.
5. A suggested bridge really closes when I lay it.
6. If I'm told that my spares make no bridge of some length, none would fit on the free floor.
7. If an open end faces others, I'm told its gap to the nearest of them, however many ends lie
   beside it.
8. A strained joint's gap is reported, however small, whether it falls short or overshoots.

## Other rules
- The end of a siding is an open end.
- A layout may cross itself, since it could have an overpass, so that only earns a note.
- Distances are shown to 0.01 mm, or to three digits if they're under 1 mm, beside the exact offset.
- A piece whose connector doesn't fit is still laid, and the misfit is reported as a gap.
- The pieces up to each `from` are turned for the fewest misfits between laid pieces, and then for
  the fewest at holes. A misfit comes as late as it can. If it makes no difference, the first piece
  goes down socket first.
- Where stacked track offers an end several partners, joints are made in the order of laying: an
  end joins the latest open one before it. So a ninth curve on a circle of eight has both ends open.
- A file that lays no pieces is refused.
- A picture is never saved over the layout's file, or over one with just the same contents, since a
  layout that's piped in may have come from there.
- A bridge doesn't overlap laid track, itself, or another bridge in the suggestion, and "no bridge"
  means none of that kind. Overlap is approximate: pieces that only graze each other may pass.
- Bridges between the same ends count as one way if they use the same pieces in any order,
  unless a switch joins some other end in only one of them.
- A spare switch may be part of a bridge. The report says if its third end joins an open end too,
  and otherwise lists it as open.
- The suggestion joins the most open ends, then leaves the fewest new ones at its switches, then
  uses the fewest pieces. It chooses among the ways that were found, in the one order that was
  found for each.
- The search gives up after 4 million tries, and says what length it finished. Choosing the
  suggestion has a limit too, and the report says when it was reached.
- The SVG has panels for at most 40 single bridges, and says so if there are more.
- The terminal sketch leaves out an end's label if there's no room for it.
