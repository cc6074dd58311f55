# An oval that's one straight short.
piece A straight 144
piece E curve 202 left flips
lay A 4*E:left
skip A
lay 4*E:left
spare 2*A
