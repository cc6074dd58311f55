#!/bin/sh
# Checks that the built program, $PROGRAM, finishes lifting when it should, and otherwise gives up.
set -e

cat > wooden <<'END'
piece A straight 144
piece A1 straight 108
piece A2 straight 54
piece D straight 216
piece E curve 202 left flips
piece E1 curve 110 left flips
piece L switch straight 144 curve 202 left
END

expect_text() {
  grep -qF -- "$1" out || { echo "expected '$1' in: $(head -n 20 out)"; exit 1; }
}

# Each of these runs needs under 10 s on an ordinary machine.
lift() {
  timeout 60 "$PROGRAM" --lift "$@" > out || [ $? = 1 ] || { echo "--lift $* failed"; exit 1; }
}

expect_to_finish() {
  ! grep 'too many ways' out || exit 1
  expect_text "Lifting up to 6 pieces doesn't help."
}

# A loop of 40 pieces and a dozen spares finishes, even with switches or with long, fine pieces.
cat wooden - > loop <<'END'
piece M switch straight 144 curve 202 right ends peg socket socket
lay 3*A 2*D 2*A1 A2 E1:left E1:right E:right 3*E:left 4*A 2*E:left A1 A D E:left E:right
lay 3*A1 D 3*A 2*E1:left 2*A D A2 2*E:left
spare 3*A 3*E1 2*E 2*L 2*M
END
lift 6 loop
expect_text '40 pieces, 39 joints, 2 open ends'
expect_to_finish
{ echo 'width 16.5'; sed -E 's/(straight|curve) [0-9]+/&0/g' loop; } > fine
lift 6 fine
expect_to_finish

# It gives up on thousands of ends, on 100,000 pieces, and on bridges of any length.
{ cat wooden; yes 'lay 3*A;skip D' | head -n 1001 | tr ';' '\n'; echo 'spare 600*D 201*A1'; } > gaps
lift 3 gaps
expect_text 'That takes 800 pieces, and leaves 602 open ends.'
expect_text 'the search stopped at lifting 0 pieces.'
{ cat wooden; yes 'lay 1000*A' | head -n 100; } > long
lift 1000000 long
expect_text 'the search stopped at lifting'
{ cat loop; echo 'spare 20*A 20*E'; } > plenty
lift 6 plenty -n 100
expect_text 'the search stopped at lifting 0 pieces.'

# What it found before it gave up is kept, but isn't called the best.
{ cat wooden; echo 'lay 2*A 4*E:left A 4*E:left'; echo 'skip E:right'; } > strays
yes 'skip E:left E:right;lay 3*A2' | head -n 60 | tr ';' '\n' >> strays
lift 9 strays
expect_text 'Suggestion (the best of those there was time to try)'
expect_text 'That lifts 1 piece, lays 0 pieces, and leaves 120 open ends.'
expect_text 'the search stopped at lifting'
