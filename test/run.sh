#!/bin/sh
# Tries the built program, $PROGRAM, on what only a real disk has. It runs in an empty folder.
set -eu
export TZ=UTC
here=$(pwd -P)

restricted=  # a command to run the program under

# Usage: run EXIT_CODE REPLIES FOLDER... What the program prints is saved in the file out.
run() {
  expected_code=$1 replies=$2
  shift 2
  code=0
  printf "$replies" | $restricted "$PROGRAM" "$@" > out 2>&1 || code=$?
  [ "$code" = "$expected_code" ] || { echo "$*: exit code $code: $(cat out)"; exit 1; }
}

expect_text() {
  grep -qF -- "$1" out || { echo "expected '$1', but got: $(cat out)"; exit 1; }
}

run 0 '' --help
expect_text usage

# Links of every sort, and a named pipe, which would hang a program that opened it.
mkdir -p links/club elsewhere
touch -d '2026-07-14 12:00' links/club/scores.ods
ln links/club/scores.ods links/hard.ods
ln -s "$here/links/club/scores.ods" links/soft.ods
ln -s .. links/club/up
ln -s "$(printf '../no\377\033where')" links/dangling
ln -s ann.123 'links/.#lock'
ln -s ../elsewhere links/away
mkfifo links/pipe
run 0 'yes\n' links links/club
expect_text 'I found 1 file.'
expect_text "1. $here/links/club/scores.ods (saved 14 July 2026, 2 other names)"
expect_text "I couldn't search 2 folders:"
expect_text "$here/links/dangling: it's a link to ../no\\xff\\x1bwhere, which isn't there"
expect_text "$here/links/away: it's a link to $here/elsewhere"
expect_text "Also named: $here/links/soft.ods"

# With no folder named, it searches her home.
(export HOME="$here/links/club"; run 0 '1\n')
expect_text "Found it: $here/links/club/scores.ods"

# A name that isn't UTF-8, and would clear the screen.
mkdir odd
touch "odd/$(printf 'a\377\033[2J\nb')"
run 0 '1\n' odd
expect_text "Found it: $here/odd/a\\xff\\x1b[2J\\x0ab"

# A path that's too long to give to the system at once.
python3 - <<'END'
import os
for name in ["deep"] + ["d" * 200] * 60:
    os.mkdir(name)
    os.chdir(name)
open("buried.ods", "w").close()
END
run 0 '1\n' deep
expect_text 'd/buried.ods'
rm -rf deep

# A link whose path has 4,095 bytes, the most that Linux takes.
touch target.ods
long=$here/long
while [ ${#long} -lt 4000 ]; do long=$long/a-folder-with-a-long-name; done
mkdir -p "$long"
link=$long/link
while [ ${#link} -lt 4095 ]; do link=${link}s; done
ln -s "$here/target.ods" "$link"
run 0 '1\n' long
expect_text "Found it: $link"

run 1 '' elsewhere
expect_text 'I found 0 files.'
run 2 '' missing
expect_text 'missing: no such file or folder'

# Folders that can't be listed, can't be entered, or neither. Root could read them anyway, so for
# root the program is started without the two capabilities that allow that.
mkdir -p home/locked home/unlistable home/unenterable
touch home/scores.ods home/locked/a home/unlistable/b home/unenterable/c
trap 'chmod 700 home/locked home/unlistable home/unenterable' EXIT
chmod 000 home/locked
chmod 100 home/unlistable
chmod 400 home/unenterable
if ls home/locked > /dev/null 2>&1; then
  overrides=-dac_override,-dac_read_search
  restricted="setpriv --bounding-set=$overrides --inh-caps=$overrides"
  if ! $restricted sh -c '! ls home/locked' > /dev/null 2>&1; then
    echo "the rest passed, but no folder can be made unreadable here" > "$SKIP_FILE"
    exit 0
  fi
fi

run 0 '1\n' home
expect_text 'I found 1 file.'
expect_text "I couldn't search 3 folders:"
for folder in locked unlistable unenterable; do
  expect_text "$here/home/$folder: access is denied"
done

run 2 '' home/locked
expect_text "$here/home/locked: access is denied"
