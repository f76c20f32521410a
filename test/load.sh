#!/bin/sh
# Four jobs drop the same 250 releases while the watcher, $PROGRAM, is killed again and again. Then
# large files go through. It runs in an empty folder.
set -eu
. "$(dirname "$0")/helpers.sh"

start() { launch --settle 0s; }

header() { printf 'dataset: %s\nquery: count\nseed: %s\nspending: %s\n\n' "$1" "$2" "$3"; }

job() {
  mkdir "jobs/$1"
  for seed in $(seq 250); do
    { header census "$seed" 5000; echo "Kent,$seed"; } > "jobs/$1/.partial"
    mv "jobs/$1/.partial" "jobs/$1/$seed.csv"
  done
}

count_files() { find "$@" -type f ! -name '*.note' | wc -l; }
is_all_delivered() { test "$(count_files out/published out/quarantine ! -name '.*')" -ge 1000; }
is_nothing_left() { test "$(count_files jobs out/work)" = 0; }

mkdir jobs
echo '{"budgets": {"census": 1000000, "tax": 1, "trade": 100}}' > settings.json
start
trap 'kill $watcher 2> /dev/null || true' EXIT
job_ids=
for name in a b c d; do
  job $name &
  job_ids="$job_ids $!"
done

for _ in $(seq 10); do
  sleep 0.35
  kill_watcher
  start
done

for id in $job_ids; do wait "$id"; done
wait_for is_all_delivered
wait_for is_nothing_left

# The budget covers 200 of the releases, and each of those was dropped four times.
test "$(grep -c '"verdict":"charged"' out/ledger.jsonl)" = 200
test "$(count_files out/published)" = 800
test "$(count_files out/quarantine)" = 200
test "$(cat out/published/* | grep '^seed' | sort -u | wc -l)" = 200
tail -n 1 out/ledger.jsonl | grep -q '"total":1000000,"budget":1000000,'
sed -En 's/.*"verdict":"(charged|duplicate)".*"file":"([^"]*)".*/\2/p' out/ledger.jsonl > recorded
ls out/published | cmp - recorded

{ header tax 1 1; head -c 200000000 /dev/zero; } > large
digest=$(sha256sum large | cut -d ' ' -f 1)
mv large jobs/
wait_for test -e out/published/001004-large
tail -n 1 out/ledger.jsonl | grep -q "$digest"
sha256sum out/published/001004-large | grep -q "$digest"

# A second header is found however far down it is, and the rows before it aren't taken for one.
{ header trade 1 10; yes Kent,1204 | head -n 3000001; } > rows
{ cat rows; header trade 2 10; echo Kent,1204; } > rerun
mv rerun jobs/
wait_for is_nothing_left
tail -n 1 out/ledger.jsonl | grep -q '"problem":"the file has more than one header"'
test -e out/quarantine/001005-rerun
ln rows jobs/
wait_for test -e out/published/001006-rows
tail -n 1 out/ledger.jsonl | grep -q '"verdict":"charged","charge":10,"total":10,'
cmp rows out/published/001006-rows
