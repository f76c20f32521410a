#!/bin/sh
# 2,000 releases wait, and the watcher, $PROGRAM, is killed again and again as a raise lets most of
# them through. It runs in an empty folder.
set -eu
. "$(dirname "$0")/helpers.sh"

start() { launch --settle 0s; }

# result SEED SPENDING
result() { printf 'dataset: census\nquery: q\nseed: %s\nspending: %s\n\nKent,1204\n' "$1" "$2"; }

set_budget() {
  echo "{\"budgets\": {\"census\": $1, \"tax\": 100}, \"wait\": [\"census\"]}" > new
  mv new settings.json
}

# expect_status BUDGET TOTAL WAITING NEEDS
expect_status() {
  "$PROGRAM" --status out > status
  printf '{"dataset":"%s","budget":%s,"total":%s,"left":%s,"waiting":%s,"needs":%s}\n' \
    census "$1" "$2" $(($1 - $2)) "$3" "$4" tax 100 0 100 0 0 | cmp - status
}

mkdir jobs
set_budget 100
for seed in $(seq 2000); do result "$seed" 101 > "jobs/$((10000 + seed)).csv"; done
start
trap 'kill $watcher 2> /dev/null || true' EXIT
wait_for has_files jobs = 0
expect_status 100 0 2000 202000
test "$(stat -c %a out/waiting)" = 700

set_budget 151500
for published in 1 200 400 600 800 1000 1200; do
  wait_for has_files out/published -ge $published
  "$PROGRAM" --status out | grep -q '"needs":202000}'
  kill_watcher
  start
done

wait_for has_files out/published = 1500
wait_for has_files out/waiting = 500
expect_status 151500 151500 500 202000
seq 1500 > seeds
sed -En 's/.*"verdict":"charged".*"seed":"([0-9]*)".*/\1/p' out/ledger.jsonl | cmp - seeds
for seed in $(seq 2000); do result "$seed" 101; done > results
cat out/published/* out/waiting/* | cmp - results

# There are three budgets, and no withdrawal or other entry.
test "$(wc -l < out/ledger.jsonl)" = 3503

# A large file waits under the longest name, which isn't UTF-8. While it's open, it isn't taken.
name=$(printf '%0250d\377.csv' 0)
{ result 0 1; head -c 50000000 /dev/zero; } > large
cp large "jobs/.large"
mv jobs/.large "jobs/$name"
wait_for has_files jobs = 0
exec 3>> "$(echo out/waiting/003504-*)"
set_budget 151501
wait_for grep -q "can't take a due file yet" log
echo Essex,7 | tee -a large >&3
exec 3>&-
wait_for has_files out/published = 1501
cmp large out/published/003506-*.csv
