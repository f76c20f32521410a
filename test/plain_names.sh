#!/bin/sh
# The watcher, $PROGRAM, is killed again and again as it publishes 1,000 results under their own
# names. Then large files meet under one name. It runs in an empty folder.
set -eu
. "$(dirname "$0")/helpers.sh"

start() { launch --settle 0s --plain-names; }

# result SEED [DATASET]
result() { printf 'dataset: %s\nquery: q\nseed: %s\nspending: 1\n\nKent,1204\n' "${2:-census}" "$1"; }

# drop FILE NAME
drop() {
  cp "$1" new
  mv new "jobs/$2"
  wait_for has_files jobs = 0
}

mkdir jobs expected
echo '{"budgets": {"census": 1000}}' > settings.json
for seed in $(seq 1000); do result "$seed" > "expected/r$seed.csv"; done
cp expected/* jobs/
start
trap 'kill $watcher 2> /dev/null || true' EXIT
wait_for test -d out/published
for published in 1 100 250 400 550 700 850; do
  wait_for has_files out/published -ge $published
  kill_watcher
  start
done

wait_for has_files jobs = 0
diff -r expected out/published
has_files out/work = 0
test "$(wc -l < out/ledger.jsonl)" = 1001
ls expected | sort > names
sed -En 's/.*"verdict":"charged".*"file":"([^"]*)".*/\1/p' out/ledger.jsonl | sort | cmp - names
"$PROGRAM" --status out | grep -q '"total":1000,'

# These have the longest name, which isn't UTF-8, and the same size.
echo '{"budgets": {"census": 1000, "tax": 2}}' > new
mv new settings.json
{ result 1 tax; head -c 50000000 /dev/zero; } > first
{ result 2 tax; head -c 50000000 /dev/zero; } > second
name=$(printf '%0250d\377.csv' 0)
drop first "$name"
kept=$(basename out/published/0*.csv)
drop first "$name"
drop second "$name"
cmp first "out/published/$kept"
cmp second "out/published/001005-$kept"
has_files out/published = 1002

# The ledger's loss is noticed, though only its plain names are left.
stop_watcher
rm "out/published/001005-$kept" out/ledger.jsonl
start
expect_exit 1
grep -q 'the ledger ends at entry 0, but a file was delivered under entry 1004' log
