// Results whose writers Linux won't tell the watcher about. These tests run the real main on a
// simulated machine.
import file_details
import io
import tasks
import server/scenarios { HostProcess, main_host, read_file, wait }
import ./samples { result }
import ./scene { audit, ledger_entries, start, warnings, with_folders }

with scenarios

// Only root has CAP_LEASE here.
fn run_as(user: Int) {
  main_host().edit_disk(disk => { disk.user = user })
}

fn start_as_user(has_lease: Bool) -> HostProcess {
  run_as(if has_lease { 0 } else { 1000 })
  start(settle: 2s)
}

fn run_job(job: fn() fails io.Error) {
  main_host().run_function(() => job() catch e { panic("{e}") })
}

// Makes a file as another user's job would.
fn create(path: Path) -> io.File {
  file = io.open_to_write(path)
  user = main_host().edit_disk(disk => replace(edit disk.user, 0))
  file_details.chown(path, 2000, 2000)
  run_as(user)
  file
}

const head = "dataset: census\nquery: q\nseed: 1\nspending: 60\n\n"

// The file is closed after its header, and gets its last row 5 seconds later. Returns all of it.
fn write_slowly(has_second_writer: Bool) -> Text {
  run_job(() => {
    first = create("jobs/r.csv")
    first.add(head)
    writer = if has_second_writer {
      io.append_lines("jobs/r.csv", "Essex,7\n")
      first
    } else {
      first.close()
      io.open_to_write("jobs/r.csv")
    }

    _ = tasks.sleep(5s)
    writer.add("Kent,1204\n")
    writer.close()
  })

  head + (if has_second_writer { "Essex,7\n" } else { "" }) + "Kent,1204\n"
}

test "without CAP_LEASE, a file that's been closed waits for an hour, and is published whole" {
  with_folders(() => {
    process = start_as_user(has_lease: false)
    whole = write_slowly(has_second_writer: each(true, false))
    wait(10s)
    expect read_file("jobs/r.csv") == whole and ledger_entries().size == 1
    wait(59m)
    expect read_file("jobs/r.csv") == whole
    wait(1m)
    expect read_file("out/published/000002-r.csv") == whole and audit() == 60
    expect warnings(process, "r.csv") is [warning]
      and warning.contains("CAP_LEASE")
      and warning.contains("dot name")
  })
}

test "with CAP_LEASE, such a file is published whole soon after its last close" {
  with_folders(() => {
    process = start_as_user(has_lease: true)
    whole = write_slowly(has_second_writer: each(true, false))
    wait(3s)
    expect read_file("out/published/000002-r.csv") == whole
    expect warnings(process, "r.csv").is_empty()
  })
}

test "without CAP_LEASE, a file that's renamed from a dot name doesn't wait" {
  with_folders(() => {
    process = start_as_user(has_lease: false)
    run_job(() => {
      create("jobs/.a.csv").add(result(1, 10))
      io.rename("jobs/.a.csv", "jobs/a.csv")
    })

    wait(3s)
    expect read_file("out/published/000002-a.csv") == result(1, 10)
    expect warnings(process, "a.csv").is_empty()
  })
}
