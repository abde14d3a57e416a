#!/bin/sh
# Tests the output and exit codes of the built program, $PROGRAM. It runs in an empty folder.
set -eu

# Runs a command, saves what it prints in the files out and err, and checks its exit code.
expect_exit() {
  expected_code=$1
  shift
  code=0
  "$@" > out 2> err || code=$?
  if [ "$code" != "$expected_code" ]; then
    echo "$*: expected exit code $expected_code, but got $code: $(cat err)"
    exit 1
  fi
}

expect_text() {
  grep -qF -- "$2" "$1" || { echo "expected '$2' in $1, but got: $(cat "$1")"; exit 1; }
}

here=$(dirname "$0")
expect_exit 0 "$PROGRAM" "$here/../maps/shortcut.map" picture.svg
diff "$here/shortcut.out" out
expect_text picture.svg 'The Shortcut closed'

# Printing the picture replaces nothing, so it may follow other output in a file.
echo earlier > log
"$PROGRAM" "$here/../maps/shortcut.map" /dev/stdout >> log
{ echo earlier; cat picture.svg out; } | cmp - log

# The picture can also go to a pipe, to an open file, and through a link to a file that's yet to be.
"$PROGRAM" "$here/../maps/shortcut.map" /dev/fd/3 3>&1 > out | cmp - picture.svg
"$PROGRAM" "$here/../maps/shortcut.map" /dev/fd/3 3> opened.svg > out
ln -s linked.svg link
expect_exit 0 "$PROGRAM" "$here/../maps/shortcut.map" link
cmp opened.svg picture.svg
cmp linked.svg picture.svg

expect_exit 2 "$PROGRAM" missing picture.svg
expect_text err 'no such file or folder'

expect_exit 0 "$PROGRAM" --help
expect_text out usage
