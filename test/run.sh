#!/bin/sh
# Runs the built program, $PROGRAM, on a copy of example/. It starts in an empty folder.
set -eu
cp -R "$(dirname "$0")/../example/." .

"$PROGRAM" releases releases > out
grep -qx '3.0: 2 changes, 5 factory files' out

# Things that a real disk can hold: links, a pipe, a private folder and file, and names that aren't
# UTF-8 or that hold an escape character.
ln -s run-002 machine/data/latest
ln -s "$(pwd -P)/machine/cal/detector.cal" machine/config/active.cal
mkfifo machine/data/live
mkdir -m 700 machine/methods/private.gc
printf 'gain=2\n' > "machine/cal/$(printf 'Z\374rich.cal')"
printf 'gain=3\n' > "machine/cal/$(printf '\033[2J.cal')"
chmod 600 machine/config/unit.ini
touch -t 200102030405 machine/cal/detector.cal

# Lists each name with its kind and mode, and each file's inode, time and contents.
describe() {
  (cd machine && find . -name .relayout -prune -o -type f -printf '%p %m %i %T@\n' \
    -exec cat {} \; -o -printf '%p %y %m %l\n' | LC_ALL=C sort)
}

describe > before
"$PROGRAM" preview machine releases > out
if grep -q "$(printf '\033')" out; then echo 'an escape character was printed'; exit 1; fi
test "$(grep '^Check: ' out)" = \
  "Check: config/active.cal is a link to $(pwd -P)/machine/cal/detector.cal, and the upgrade will break it"
describe | cmp - before
test ! -e machine/.relayout

"$PROGRAM" upgrade machine releases > out
test "$(cat machine/results/latest/trace.raw)" = '2 8 57 10'
test "$(stat -c %a machine/instrument/settings/unit.ini)" = 600
cmp machine/methods/lc/caffeine.lc.factory releases/3.0/files/methods/lc/caffeine.lc
test -p machine/results/live
test "$(stat -c %a machine/methods/gc/private.gc)" = 700
test "$(cat "machine/instrument/calibration/$(printf 'Z\374rich.cal')")" = gain=2

"$PROGRAM" rollback machine > out
describe | cmp - before

# The same kinds of thing, made since an upgrade, are carried back.
"$PROGRAM" upgrade machine releases > out
ln -s run-001 machine/results/first
mkfifo machine/results/pending
mkdir -m 2750 machine/results/run-003
printf 'gain=4\n' > "machine/instrument/calibration/$(printf 'Gen\350ve\033[2J.cal')"
printf 'port=2\n' >> machine/instrument/settings/unit.ini

describe > before
"$PROGRAM" rollback machine --carry --preview > preview
describe | cmp - before
"$PROGRAM" rollback machine --carry > out
sed 's/^Would roll back/Rolled back/' preview | cmp - out
if grep -q "$(printf '\033')" out; then echo 'an escape character was printed'; exit 1; fi
test "$(cat machine/data/first/trace.raw)" = '3 9 41 12'
test -p machine/data/pending
test "$(stat -c %a machine/data/run-003)" = 2750
test "$(cat "machine/cal/$(printf 'Gen\350ve\033[2J.cal')")" = gain=4
test "$(stat -c %a machine/retired/rollback-2/instrument/settings/unit.ini)" = 600
test ! -e machine/results
