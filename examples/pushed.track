# Closes only with a push, and no spare is small enough for the gap. Try it with --lift 4.
piece A straight 144
piece D straight 216
piece E curve 202 left flips

lay A 2*E:left A E:left D 3*E:left 2*A 2*E:left

spare D
