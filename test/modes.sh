#!/bin/sh
# The watcher, $PROGRAM, finds a quarantine/ that others can open. Its warning comes from the
# standard library, and doesn't reach a simulated process's log. It runs in an empty folder.
set -eu
. "$(dirname "$0")/helpers.sh"

mkdir -p jobs out/quarantine
chmod 755 out/quarantine
echo '{"budgets": {"census": 100}}' > settings.json
printf 'dataset: census\nquery: q\nseed: 1\nspending: 150\n\nKent,1204\n' > a.csv
launch --settle 0s
trap 'kill $watcher 2> /dev/null || true' EXIT
ln a.csv jobs/
wait_for test -e out/quarantine/000002-a.csv
stop_watcher

cmp a.csv out/quarantine/000002-a.csv
tail -n 1 out/ledger.jsonl | grep -q '"verdict":"over_budget"'
test "$(grep -c '"level":"warn".*out/quarantine' log)" = 1
test "$(stat -c %a out/quarantine)" = 755
test "$(stat -c %a out/waiting)" = 700
test "$(stat -c %a out/work)" = 700
