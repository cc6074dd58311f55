# It looks closed, and a push will make it so. But the bump is 4.66 mm shorter than four straights.
piece A  straight 144
piece E  curve 202 left flips

lay 4*A 4*E:left E:right 2*E:left E:right 4*E:left
