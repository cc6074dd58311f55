#!/bin/sh
# Runs the built program, $PROGRAM, on layouts and searches far beyond any playroom's.
set -e

cat > wooden <<'END'
piece A straight 144
piece A1 straight 108
piece A2 straight 54
piece D straight 216
piece E curve 202 left flips
piece E1 curve 110 left flips
piece L switch straight 144 curve 202 left
END

# Checks the layout that's on standard input. The first argument is the exit code to expect.
check() {
  expected_code=$1
  shift
  code=0
  cat wooden - | "$PROGRAM" --svg picture.svg "$@" > out || code=$?
  [ "$code" = "$expected_code" ] || { echo "expected exit code $expected_code, got $code"; exit 1; }
}

expect_text() {
  grep -qF -- "$1" out || { echo "expected '$1' in: $(head -n 20 out)"; exit 1; }
}

# One micrometer is noticed after 14 kilometers.
side() { yes 'lay 1000*A' | head -n 50; echo 'lay 4*E:left'; }
{ side; side; } | check 0
expect_text 'closes exactly: 100,008 pieces'
{ echo 'piece T straight 0.001'; side; echo 'lay T'; side; } | check 1
expect_text '1a to 100009b: 0.001 mm apart'

# So is one straight too many among 100,000.
{ side; side; yes 'own 1000*A' | head -n 100; } | check 0
{ side; side; yes 'own 1000*A' | head -n 99; echo 'own 999*A'; } | check 2 2> err
[ ! -s out ]
grep -qxF 'toytrack: the layout has 100000 of A on the floor, but you own 99999' err

# Each of 5,000 rows of track has a hole that's wider than the space between the rows.
awk 'BEGIN {
  print "piece U curve 25 left 180 flips"
  for (row = 0; row < 2500; row++)
    print "lay A\nskip D\nlay A U:left A\nskip D\nlay A U:right"
}' | check 1
[ "$(grep -c ': 216 mm apart$' out)" = 5000 ]

# A thousand gaps share too few spares.
{ yes 'lay A;skip D' | head -n 1001 | tr ';' '\n'; echo 'spare 600*D 201*A1'; } | check 1
expect_text 'That takes 800 pieces, and leaves 602 open ends.'
[ "$(wc -c < picture.svg)" -lt 30000000 ]

# More borrowed pieces are laid than one count can hold, and the saved layout still reads back.
{ yes 'lay A;skip D' | head -n 1201 | tr ';' '\n'; echo 'own 100*D'; echo 'spare 1000*D 105*D'; } \
  | check 1 -n 1 --save saved
expect_text 'Still spare after that: 5*D'
[ "$(tail -n 2 saved)" = "$(printf 'own 1000*D 100*D  # borrowed, and now laid\nspare 5*D')" ]
"$PROGRAM" saved -n 1 > out || [ $? = 1 ]
expect_text '2,401 pieces, 2,400 joints, 2 open ends'

# A search that could never finish stops, says so, and keeps what it found.
printf 'lay 4*E:left 3*D 4*E:left\nspare 20*A 20*A1 20*A2 20*D 20*E 20*E1 4*L\n' | check 1 -n 100
expect_text 'There were too many ways to try'
expect_text 'That takes 3 pieces, and closes the layout exactly.'

# Eight holes in a garden railway have more plans than can be tried, and its pieces are long.
cat > garden <<'END'
width 16.5
piece S straight 300 ends clip clip
piece M straight 600 ends clip clip
piece L straight 1200 ends clip clip
piece R curve 1200 left ends clip clip
piece Q curve 1800 left ends clip clip
piece P curve 2400 left ends clip clip
spare 6*S 6*M 6*L 8*R 8*Q 8*P
END
yes 'lay Q:left;skip 2*L' | head -n 8 | tr ';' '\n' >> garden
timeout 60 "$PROGRAM" garden > out || [ $? = 1 ] || { echo 'the garden timed out'; exit 1; }
expect_text 'Suggestion (the best of those there was time to try)'
