#!/bin/sh
# Runs the built program, $PROGRAM, on layouts and searches far beyond any playroom's.
set -e

cat > wooden <<'END'
piece A straight 144
piece A1 straight 108
piece A2 straight 54
piece D straight 216
piece E curve 202 left flips
piece E1 curve 110 left flips
piece L switch straight 144 curve 202 left
END

# Checks the layout that's on standard input. The first argument is the exit code to expect.
check() {
  expected_code=$1
  shift
  code=0
  cat wooden - | "$PROGRAM" --svg picture.svg "$@" > out || code=$?
  [ "$code" = "$expected_code" ] || { echo "expected exit code $expected_code, got $code"; exit 1; }
}

expect_text() {
  grep -qF -- "$1" out || { echo "expected '$1' in: $(head -n 20 out)"; exit 1; }
}

# One micrometer is noticed after 14 kilometers.
side() { yes 'lay 1000*A' | head -n 50; echo 'lay 4*E:left'; }
{ side; side; } | check 0
expect_text 'closes exactly: 100,008 pieces'
{ echo 'piece T straight 0.001'; side; echo 'lay T'; side; } | check 1
expect_text '1a to 100009b: 0.001 mm apart'

# Each of 5,000 rows of track has a hole that's wider than the space between the rows.
awk 'BEGIN {
  print "piece U curve 25 left 180 flips"
  for (row = 0; row < 2500; row++)
    print "lay A\nskip D\nlay A U:left A\nskip D\nlay A U:right"
}' | check 1
[ "$(grep -c ': 216 mm apart$' out)" = 5000 ]

# A thousand gaps share too few spares.
{ yes 'lay A;skip D' | head -n 1001 | tr ';' '\n'; echo 'spare 600*D 201*A1'; } | check 1
expect_text 'That takes 800 pieces, and leaves 602 open ends.'
[ "$(wc -c < picture.svg)" -lt 30000000 ]

# A search that could never finish stops, says so, and keeps what it found.
printf 'lay 4*E:left 3*D 4*E:left\nspare 20*A 20*A1 20*A2 20*D 20*E 20*E1 4*L\n' | check 1 -n 100
expect_text 'There were too many ways to try'
expect_text 'That takes 3 pieces, and closes the layout exactly.'

# Eight holes in a garden railway have more plans than can be tried, and its pieces are long.
cat > garden <<'END'
width 16.5
piece S straight 300 ends clip clip
piece M straight 600 ends clip clip
piece L straight 1200 ends clip clip
piece R curve 1200 left ends clip clip
piece Q curve 1800 left ends clip clip
piece P curve 2400 left ends clip clip
spare 6*S 6*M 6*L 8*R 8*Q 8*P
END
yes 'lay Q:left;skip 2*L' | head -n 8 | tr ';' '\n' >> garden
timeout 60 "$PROGRAM" garden > out || [ $? = 1 ] || { echo 'the garden timed out'; exit 1; }
expect_text 'Suggestion (the best of those there was time to try)'

# Lifting has a limit of its own. Each of these needs under 10 s on an ordinary machine.
lift() {
  timeout 60 "$PROGRAM" --lift "$@" > out || [ $? = 1 ] || { echo "--lift $* failed"; exit 1; }
}

expect_to_finish() {
  ! grep 'too many ways' out || exit 1
  expect_text "Lifting up to 6 pieces doesn't help."
}

# A loop of 40 pieces and a dozen spares finishes, even with switches or with long, fine pieces.
cat wooden - > loop <<'END'
piece M switch straight 144 curve 202 right ends peg socket socket
lay 3*A 2*D 2*A1 A2 E1:left E1:right E:right 3*E:left 4*A 2*E:left A1 A D E:left E:right
lay 3*A1 D 3*A 2*E1:left 2*A D A2 2*E:left
spare 3*A 3*E1 2*E 2*L 2*M
END
lift 6 loop
expect_text '40 pieces, 39 joints, 2 open ends'
expect_to_finish
{ echo 'width 16.5'; sed -E 's/(straight|curve) [0-9]+/&0/g' loop; } > fine
lift 6 fine
expect_to_finish

# It gives up on thousands of ends, on 100,000 pieces, and on bridges of any length.
{ cat wooden; yes 'lay 3*A;skip D' | head -n 1001 | tr ';' '\n'; echo 'spare 600*D 201*A1'; } > gaps
lift 3 gaps
expect_text 'That takes 800 pieces, and leaves 602 open ends.'
expect_text 'the search stopped at lifting 0 pieces.'
{ cat wooden; side; side | sed 's/4\*E/3*E/'; } > long
lift 1000000 long
expect_text 'the search stopped at lifting'
{ cat loop; echo 'spare 20*A 20*E'; } > plenty
lift 6 plenty -n 100
expect_text 'the search stopped at lifting 0 pieces.'
