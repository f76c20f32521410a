#!/bin/sh
# Tests the built program, $PROGRAM, with real files, locks and signals. It runs in an empty folder.
set -eu
. "$(dirname "$0")/helpers.sh"
patience=30

# result SEED SPENDING
result() { printf 'dataset: census\nquery: count\nseed: %s\nspending: %s\n\nKent,1%s\n' "$1" "$2" "$1"; }

# Saves as an editor does, by a rename.
set_budget() { echo "{\"budgets\": {\"census\": $1}}" > new; mv new settings.json; }

start() {
  : > log
  launch --jobs more --settle 200ms
  wait_for grep -q watching log
}

mkdir jobs more
set_budget 100
start
trap 'kill $watcher 2> /dev/null || true' EXIT

# A job that keeps a hard link can't change what was published.
result 1 40 > kept
ln kept jobs/a.csv
wait_for test -e out/published/000002-a.csv
result 9 40 > kept
result 1 40 | cmp - out/published/000002-a.csv

# A copy is free, in a new folder and under a name that isn't UTF-8.
odd=$(printf 'odd \377\n.csv')
mkdir -p more/x/y
cp out/published/000002-a.csv "more/x/y/$odd"
wait_for test -e "out/published/000003-$odd"
tail -n 1 out/ledger.jsonl | grep -q '"verdict":"duplicate","charge":0,"total":40,'

# A file that's still open is left alone, and so are pipes and links.
exec 3> jobs/slow.csv
result 2 40 >&3
mkfifo jobs/pipe
ln -s ../kept jobs/link
wait_for grep -q 'waiting for a job to close' log
echo Essex,7 >&3
exec 3>&-
wait_for grep -qs Essex out/published/000004-slow.csv
test -p jobs/pipe
test -L jobs/link

# The longest name that Linux allows still leaves room for the note's.
result 3 40 > "jobs/$(printf '%0251d' 0).csv"
refused=out/quarantine/000005-$(printf '%0216d' 0).csv
wait_for test -e "$refused"
grep -q 'census had 20 left of its budget of 100' "$refused.note"
test "$(stat -c %a out/quarantine)" = 700
test "$(stat -c %a out/waiting)" = 700
test "$(stat -c %a out/work)" = 700

# After a raise, the operator sends it through again.
set_budget 120
mv "$refused" jobs/again.csv
wait_for test -e out/published/000007-again.csv

status=0
"$PROGRAM" --settings settings.json --output out --jobs jobs 2> second || status=$?
test $status = 1
grep -q 'another watcher' second

# A link doesn't hide that a job folder is the published one.
ln -s out/published alias
status=0
"$PROGRAM" --settings settings.json --output out --jobs alias 2> second || status=$?
test $status = 2
grep -q overlap second

stop_watcher

# The next run remembers the charges, and finds what was dropped meanwhile.
result 4 1 > jobs/late.csv
start
wait_for test -e out/quarantine/000008-late.csv

rm -r more
expect_exit 1
grep -q 'no such file or folder' log
