# What the scripts here share. Each runs in an empty folder, with the built program in $PROGRAM.

# How many seconds wait_for waits. A script may set its own.
patience=120

# wait_up_to SECONDS TEST...: ends the script unless the test passes within that time.
wait_up_to() {
  deadline=$(($(date +%s) + $1))
  shift
  until "$@"; do
    if test "$(date +%s)" -gt $deadline; then
      echo "still not true: $*"
      tail -n 50 log
      exit 1
    fi
    sleep 0.02
  done
}

# wait_for TEST...
wait_for() { wait_up_to $patience "$@"; }

# launch OPTION...: runs the watcher in the background, as $watcher. It adds to the file log.
launch() {
  "$PROGRAM" --settings settings.json --output out --jobs jobs "$@" 2>> log &
  watcher=$!
}

stop_watcher() {
  kill -TERM $watcher
  expect_exit 0
}

kill_watcher() {
  kill -KILL $watcher
  wait $watcher 2> /dev/null || true
}

# expect_exit CODE: waits for the watcher to end.
expect_exit() {
  status=0
  wait $watcher || status=$?
  test $status = "$1"
}

# has_files FOLDER COMPARISON COUNT
has_files() { test "$(ls -A "$1" | wc -l)" "$2" "$3"; }
