#!/bin/sh
# Tests the built program, $PROGRAM, on files whose writers Linux won't tell it about, as when jobs
# run as another user. It runs in an empty folder.
#
# Linux tells a file's owner, or a process with CAP_LEASE. So the files are given to another user,
# and the watcher runs without that capability. Nothing here runs as another user.
set -eu
. "$(dirname "$0")/helpers.sh"
patience=30

without_lease='setpriv --bounding-set=-lease --inh-caps=-lease'
give_away() { chown 65534 "$1"; }

: > probe
if ! { give_away probe && $without_lease true; } 2> /dev/null; then
  echo 'this needs setpriv, and the rights to give a file away and to drop a capability' > "$SKIP_FILE"
  exit 0
fi

start() {
  $without_lease "$PROGRAM" --settings settings.json --output out --jobs jobs --settle 200ms 2> log 3>&- &
  watcher=$!
}

header() { printf 'dataset: census\nquery: count\nseed: %s\nspending: 1\n\n' "$1"; }

# expect_left PATH: the watcher has looked at the file, and left it for its job to close.
expect_left() {
  wait_for grep -qs "waiting for a job to close its file.*\"$1\"" log
  test -f "$1"
}

# expect_wait PATH: the watcher has left the file for an hour, and has said so once.
expect_wait() {
  wait_for grep -qs "\"warn\".*an hour.*\"$1\".*CAP_LEASE.*dot name" log
  test "$(grep -c "\"warn\".*\"$1\"" log)" = 1
  test -f "$1"
}

# finish SEED PATH NAME: the job writes its last row and closes its file. That's only published
# once it's been renamed from a dot name, and it's then whole.
finish() {
  echo Essex,7 >&3
  exec 3>&-
  sleep 1
  expect_wait "$2"
  mv "$2" jobs/.finished
  mv jobs/.finished "$2"
  wait_for test -e "out/published/$3"
  { header "$1"; echo Essex,7; } | cmp - "out/published/$3"
}

mkdir -p jobs/running
echo '{"budgets": {"census": 100}}' > settings.json

# A job opened its output before the watcher started, and is still computing.
exec 3> jobs/early
give_away jobs/early
start
trap 'kill $watcher 2> /dev/null || true' EXIT
expect_left jobs/early
header 1 >&3
finish 1 jobs/early 000002-early

# A job pauses halfway, and its file and then its folder are renamed.
exec 3> jobs/running/a
give_away jobs/running/a
header 2 >&3
expect_left jobs/running/a
mv jobs/running/a jobs/running/b
expect_left jobs/running/b
mv jobs/running jobs/done
expect_wait jobs/done/b
finish 2 jobs/done/b 000003-b

# A finished file is taken, though the watcher never saw it closed.
header 3 > finished
give_away finished
mv finished jobs/
wait_for test -e out/published/000004-finished

# An empty file is only refused if it's known to be closed. This also shows that Linux didn't tell.
: > theirs
give_away theirs
mv theirs jobs/
: > jobs/ours
expect_left jobs/theirs
wait_for test -e out/quarantine/000005-ours

# A job makes a folder and writes half of its file before the watcher has looked.
kill -STOP $watcher
mkdir jobs/new
exec 3> jobs/new/c
give_away jobs/new/c
header 4 >&3
kill -CONT $watcher
expect_wait jobs/new/c
finish 4 jobs/new/c 000006-c

# A finished folder is taken at once if it's renamed from a dot name.
mkdir jobs/.staging
header 5 > jobs/.staging/d
give_away jobs/.staging/d
mv jobs/.staging jobs/staged
wait_for test -e out/published/000007-d

# The watcher is restarted while a job has paused halfway.
stop_watcher
exec 3> jobs/e
give_away jobs/e
header 6 >&3
start
expect_wait jobs/e
finish 6 jobs/e 000008-e

# A job closes its file after the header, and opens it again for the rows.
exec 3> jobs/f
give_away jobs/f
header 7 >&3
exec 3>&-
exec 3>> jobs/f
expect_wait jobs/f
finish 7 jobs/f 000009-f
