#!/bin/sh
# The watcher, $PROGRAM, loses its copy of a large result that it has charged, and has to publish it
# from the original. It runs in an empty folder.
set -eu
. "$(dirname "$0")/helpers.sh"

start() {
  : > log
  launch --settle 0s
}

# expect_stop PATH: the watcher exits with 1, and its error names the path.
expect_stop() {
  wait_for grep -q stopped log
  expect_exit 1
  grep stopped log | grep -qF "\"$1\\\""
}

mkdir -p jobs/run
echo '{"budgets": {"census": 100}}' > settings.json
{ printf 'dataset: census\nquery: q\nseed: 1\nspending: 60\n\n'; head -c 50000000 /dev/zero; } > large
start
trap 'kill $watcher 2> /dev/null || true' EXIT
wait_for grep -q watching log
mv out/published kept
cp large jobs/run/.a.csv
mv jobs/run/.a.csv jobs/run/a.csv
expect_stop out/published
rm out/work/*

# The original isn't published while it has a row too many.
original=$(echo jobs/run/.budget-watcher-*)
echo Essex,7 >> "$original"
start
expect_stop "$original"
test -z "$(find out/published out/work -type f)"

# After a raise, its entry is no longer the last.
cp large "$original"
echo '{"budgets": {"census": 200}}' > settings.json
start
wait_for grep -q watching log
cmp large out/published/000002-a.csv
test -z "$(find jobs out/work -type f)"
test "$(wc -l < out/ledger.jsonl)" = 3
"$PROGRAM" --status out | grep -q '"total":60,'
