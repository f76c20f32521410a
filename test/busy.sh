#!/bin/sh
# Four jobs write rows unbuffered, faster than Linux can report them to the watcher, $PROGRAM.
# Finished results have to get past them. It runs in an empty folder.
set -eu
. "$(dirname "$0")/helpers.sh"

result() { printf 'dataset: census\nquery: q\nseed: %s\nspending: 30\n\nKent,1204\n' "$1"; }

watcher= writers=
trap 'kill $watcher $writers 2> /dev/null || true' EXIT

# trial NAME FOLDERS: the jobs write to NAME1.csv to NAME4.csv, beside that many empty folders.
trial() {
  rm -rf jobs more out log
  mkdir jobs more
  (cd jobs && seq "$2" | xargs -r mkdir)
  launch --jobs more
  wait_up_to 30 grep -qs watching log
  writers=
  for job in 1 2 3 4; do
    timeout 30 bash -c 'while :; do echo Kent,1204; done' > "jobs/$1$job.csv" &
    writers="$writers $!"
  done

  sleep 2
  result 1 > jobs/a.csv
  result 2 > more/b.csv
  wait_up_to 10 sh -c 'test "$(ls out/published | wc -l)" = 2'
  result 1 | cmp - out/published/*-a.csv
  result 2 | cmp - out/published/*-b.csv

  # They're still writing, and their files are where they were.
  for writer in $writers; do kill -0 "$writer"; done
  for job in 1 2 3 4; do test -s "jobs/$1$job.csv"; done
  stop_watcher
  kill $writers
  wait
}

echo '{"budgets": {"census": 100}}' > settings.json
trial big 0
trial .big 0
trial big 5000
