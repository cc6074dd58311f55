#!/bin/sh
# Tests the output and exit codes of the built program, $PROGRAM. It runs in an empty folder.
set -eu

# Runs a command, saves what it prints in the files out and err, and checks its exit code.
expect_exit() {
  expected_code=$1
  shift
  code=0
  "$@" > out 2> err || code=$?
  if [ "$code" != "$expected_code" ]; then
    echo "$*: expected exit code $expected_code, but got $code: $(cat err)"
    exit 1
  fi
}

expect_text() {
  grep -qF -- "$2" "$1" || { echo "expected '$2' in $1, but got: $(cat "$1")"; exit 1; }
}

printf 'piece E curve 202 left\nlay 8*E:left\n' > circle
expect_exit 0 "$PROGRAM" circle
expect_text out 'The layout closes exactly'

printf 'piece E curve 202 left\nlay 7*E:left\nspare E\n' > arc
expect_exit 1 "$PROGRAM" arc
expect_text out '1a to 7b: 154.6 mm apart, 45° out of line'
expect_text out 'That takes 1 piece, and closes the layout exactly.'

expect_exit 2 "$PROGRAM" --svg circle < circle
expect_text err 'would overwrite the layout'
expect_text circle 'lay 8*E:left'

# Nor is a file that came with others, by any kind of pipe or by standard input.
echo 'spare E' > box
cat circle box > both
mkfifo pipe
for command in \
  'cat circle box | "$PROGRAM" "$@"' \
  'cat circle box | "$PROGRAM" /dev/stdin "$@"' \
  'cat circle box | "$PROGRAM" /dev/fd/3 "$@" 3<&0' \
  'timeout 60 cp both pipe & "$PROGRAM" pipe "$@"' \
  '"$PROGRAM" "$@" < both' \
  '"$PROGRAM" /dev/stdin "$@" < both'
do
  for output in '--svg circle' '--save circle' '--svg new --save box'; do
    expect_exit 2 sh -c "$command" sh $output
    expect_text err 'would overwrite the layout'
    cat circle box | cmp - both
    [ ! -e new ]
  done
done

expect_exit 1 "$PROGRAM" arc --svg ././arc.svg --save fixed
expect_exit 0 "$PROGRAM" fixed
expect_exit 3 "$PROGRAM" arc --svg arc.svg --save no/folder

mkdir folder
ln -s ../new folder/link
for name in new ./new folder/../new "$PWD/new" folder/link; do
  expect_exit 2 "$PROGRAM" arc --svg new --save "$name"
  expect_text err 'name the same file'
done

expect_exit 2 "$PROGRAM" missing
expect_text err 'no such file or folder'

expect_exit 0 "$PROGRAM" --help
expect_text out usage
