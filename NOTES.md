# Notes

## Open questions about the spec
- The spec gives no file format, units or connectors. README.md has the ones that were chosen.
- Is the end of a siding a gap? It's taken to be one, since every remaining gap has to be reported.
- May track cross other track? The spec doesn't mention heights. A layout may, since it could have
  an overpass, so that only earns a note. A suggestion has to lie flat on free floor.

## Rules that must always hold
1. Two ends join only when they're in exactly the same place, face each other, and have connectors
   that fit. Nothing is rounded to decide that.
2. Ends that do meet are never called a gap, and no end joins more than one other.
3. Every remaining gap is reported, however small, and a gap never reads as 0 mm unless it is.
4. A suggestion never uses more pieces than I have spare, even when it bridges several gaps.
5. A suggested bridge really closes when I lay it.
6. If I'm told that no bridge of some length exists, there is none.
