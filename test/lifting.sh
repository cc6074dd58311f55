#!/bin/sh
# Checks that the built program, $PROGRAM, finishes lifting when it should, and otherwise gives up.
set -e

cat > wooden <<'END'
piece A straight 144
piece A1 straight 108
piece A2 straight 54
piece D straight 216
piece E curve 202 left flips
piece E1 curve 110 left flips
piece L switch straight 144 curve 202 left
END

expect_text() {
  grep -qF -- "$1" out || { echo "expected '$1' in: $(head -n 20 out)"; exit 1; }
}

# Each of these runs needs under 10 s on an ordinary machine.
lift() {
  timeout 60 "$PROGRAM" --lift "$@" > out || [ $? = 1 ] || { echo "--lift $* failed"; exit 1; }
}

expect_to_finish() {
  ! grep 'too many ways' out || exit 1
  expect_text "Lifting up to 6 pieces doesn't help."
}

# A loop of 40 pieces and a dozen spares finishes, even with switches or with long, fine pieces.
cat wooden - > loop <<'END'
piece M switch straight 144 curve 202 right ends peg socket socket
lay 3*A 2*D 2*A1 A2 E1:left E1:right E:right 3*E:left 4*A 2*E:left A1 A D E:left E:right
lay 3*A1 D 3*A 2*E1:left 2*A D A2 2*E:left
spare 3*A 3*E1 2*E 2*L 2*M
END
lift 6 loop
expect_text '40 pieces, 39 joints, 2 open ends'
expect_to_finish
{ echo 'width 16.5'; sed -E 's/(straight|curve) [0-9]+/&0/g' loop; } > fine
lift 6 fine
expect_to_finish

# It gives up on thousands of ends, on 100,000 pieces, and on bridges of any length.
{ cat wooden; yes 'lay 3*A;skip D' | head -n 1001 | tr ';' '\n'; echo 'spare 600*D 201*A1'; } > gaps
lift 3 gaps
expect_text 'That takes 800 pieces, and leaves 602 open ends.'
expect_text 'the search stopped at lifting 0 pieces.'
{ cat wooden; yes 'lay 1000*A' | head -n 100; } > long
lift 1000000 long
expect_text 'the search stopped at lifting'
{ cat loop; echo 'spare 20*A 20*E'; } > plenty
lift 6 plenty -n 100
expect_text 'the search stopped at lifting 0 pieces.'

# What it found before it gave up is kept, but isn't called the best.
{ cat wooden; echo 'lay 2*A 4*E:left A 4*E:left'; echo 'skip E:right'; } > strays
yes 'skip E:left E:right;lay 3*A2' | head -n 60 | tr ';' '\n' >> strays
lift 9 strays
expect_text 'Suggestion (the best of those there was time to try)'
expect_text 'That lifts 1 piece, lays 0 pieces, and leaves 120 open ends.'
expect_text 'the search stopped at lifting'

# Expects the file `expected` to be the whole report on standard input's layout.
expect_report() {
  lift "$@" --no-sketch
  diff expected out
}

# Only lifting's search gets as far as 11 pieces, but no piece has to come up for that.
cat > expected <<'END'
The layout doesn't close: 14 pieces, 12 joints, 4 open ends.

Ends that meet:
  1b=2a  2b=3a  3b=4a  4b=5a  5b=6a  6b=7a  7b=8a  8b=9a
  9b=10a  11b=12a  12b=13a  13b=14a

Open ends:
  1a: socket of D at (0, 0), facing west
  10b: peg of D at (-864, 404), facing west
  11a: socket of E at (-2376, 404), facing east
  14b: peg of E at (-2376, 0), facing east

Gaps:
  1a to 14b: 2376 mm apart
    exactly -2376 mm east and 0 mm north
  10b to 11a: 1512 mm apart
    exactly -1512 mm east and 0 mm north
  10b to 14b: 1565.04 mm apart, a peg doesn't fit a peg
    exactly -1512 mm east and -404 mm north

There were too many ways to try, so the search stopped at bridges of 10 pieces.

Bridges, if you build just one:
  10b to 11a (26 ways, 3 shown)
    from 10b lay 7*D
    from 10b lay 3*A 5*D
    from 10b lay A A3 6*D

Suggestion:
  from 1a lay 11*D  # joins 14b
  from 10b lay 7*D  # joins 11a
  That takes 18 pieces, and closes the layout exactly.
  Still spare after that: 8*A 4*A1 12*A2 8*A3 2*E 8*E1
END
expect_report 1 -n 11 <<'END'
piece A straight 144
piece A1 straight 108
piece A2 straight 54
piece A3 straight 72
piece D straight 216
piece E curve 202 left flips
piece E1 curve 110 left flips
lay D 4*E:left 5*D
skip 7*D
lay 4*E:left
own 24*D 8*A 4*A1 12*A2 8*A3 10*E 8*E1
END

# No lift is fully tried here, so the report gives no verdict on lifting.
cat > expected <<'END'
The layout doesn't close: 16 pieces, 15 joints, 2 open ends.

Ends that meet:
  1b=2a  2b=3a  3b=4a  4b=5a  5b=6a  6b=7a  7b=8a  8b=9a
  9b=10a  10b=11a  11b=12a  12b=13a  13b=14a  14b=15a  15b=16a

Open ends:
  1a: socket of A at (0, 0), facing west
  16b: peg of E at (4.66, 0), facing east

Gaps:
  1a to 16b: 4.66 mm apart
    exactly 576 - 404√2 mm east and 0 mm north

The spares make no bridge of up to 20 pieces.

There were too many ways to try, so the search stopped at lifting 0 pieces.
END
expect_report 1 -n 20 <<'END'
piece A straight 144
piece A1 straight 108
piece A2 straight 54
piece A3 straight 72
piece D straight 216
piece E curve 202 left flips
piece E1 curve 110 left flips
lay 4*A 4*E:left E:right 2*E:left E:right 4*E:left
own 24*D 12*A 4*A1 12*A2 8*A3 24*E 8*E1
END
