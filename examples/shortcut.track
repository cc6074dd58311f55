# An oval that lacks part of one side, with a switch for a shortcut that isn't built yet.
piece A  straight 144
piece A1 straight 108
piece A2 straight 54
piece D  straight 216
piece E  curve 202 left flips
piece L  switch straight 144 curve 202 left
piece M  switch straight 144 curve 202 right ends peg socket socket

lay L:ab D 4*E:left D M:ba D 4*E:left

spare D 2*A1 2*A2 3*E
