#!/bin/sh
# Tries the built program, $PROGRAM, on what only a real disk has. It runs in an empty folder.
set -eu
export TZ=UTC
here=$(pwd -P)

# Usage: run EXIT_CODE REPLIES FOLDER... What the program prints is saved in the file out.
run() {
  expected_code=$1 replies=$2
  shift 2
  code=0
  printf "$replies" | "$PROGRAM" "$@" > out 2>&1 || code=$?
  [ "$code" = "$expected_code" ] || { echo "$*: exit code $code: $(cat out)"; exit 1; }
}

expect_text() {
  grep -qF -- "$1" out || { echo "expected '$1', but got: $(cat out)"; exit 1; }
}

run 0 '' --help
expect_text usage

# Links of every sort, and a named pipe, which would hang a program that opened it.
mkdir -p links/club elsewhere
touch -d '2026-07-14 12:00' links/club/scores.ods
ln links/club/scores.ods links/hard.ods
ln -s "$here/links/club/scores.ods" links/soft.ods
ln -s .. links/club/up
ln -s nowhere links/dangling
ln -s ../elsewhere links/away
mkfifo links/pipe
run 0 'yes\n' links links/club
expect_text 'I found 1 file.'
expect_text "1. $here/links/club/scores.ods (saved 14 July 2026, 2 other names)"
expect_text "I couldn't search 1 folder:"
expect_text "$here/links/away: it's a link to $here/elsewhere"
expect_text "Also named: $here/links/soft.ods"

# With no folder named, it searches her home.
(export HOME="$here/links/club"; run 0 '1\n')
expect_text "Found it: $here/links/club/scores.ods"

# A name that isn't UTF-8, and would clear the screen.
mkdir odd
touch "odd/$(printf 'a\377\033[2J\nb')"
run 0 '1\n' odd
expect_text "Found it: $here/odd/a\\xff\\x1b[2J\\x0ab"

# A path that's too long to give to the system at once.
python3 - <<'END'
import os
for name in ["deep"] + ["d" * 200] * 60:
    os.mkdir(name)
    os.chdir(name)
open("buried.ods", "w").close()
END
run 0 '1\n' deep
expect_text 'd/buried.ods'
rm -rf deep

run 1 '' elsewhere
expect_text 'I found 0 files.'
run 2 '' missing
expect_text 'missing: no such file or folder'

# Root can read any folder, so for root this is only tested on the simulated disk.
if [ "$(id -u)" != 0 ]; then
  mkdir links/locked
  chmod 0 links/locked
  run 0 '1\n' links
  rmdir links/locked
  expect_text "$here/links/locked: access is denied"
fi
