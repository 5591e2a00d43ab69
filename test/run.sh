#!/bin/sh
# Tests the output and exit codes of the built program, $PROGRAM.
set -eu

example=$(cd "$(dirname "$0")/../examples" && pwd)/diwali-sale.json
folder=$(mktemp -d)
trap 'rm -rf "$folder"' EXIT
cd "$folder"

"$PROGRAM" --help | grep -q usage

code=0
echo '{' | "$PROGRAM" > out 2> err || code=$?
test "$code" = 1
test ! -s out
grep -q '^makegood: ' err

code=0
"$PROGRAM" --no-such-option > out 2> err || code=$?
test "$code" = 2
test ! -s out

# A statement that couldn't be written mustn't look like a success.
code=0
"$PROGRAM" "$example" > /dev/full 2> err || code=$?
test "$code" = 3
grep -q '^makegood: the output is incomplete' err
