import file_details
import system { Disks, FakeDisk, FakeLog }
import tasks
import unix { FakeWatch }

with Fs, Disk, Disks, FileInfo, FileControl = FakeDisk.new(),
  Watch = FakeWatch.new(),
  Log = FakeLog.new()

fn new_inbox() -> Inbox {
  io.make_folders("jobs")
  Inbox.open(JobFolder.open("jobs"), settle: 2s)
}

// Watches for that long, and returns the files that are then complete.
fn Inbox.complete_after(edit self, time: Duration) -> Text {
  for span in [100ms, time - 100ms] {
    tasks.limit_waits(span, () => @listen())
    @catch_up()
  }

  var paths = List<Text>()
  for arrival in @arrivals() {
    is_complete = @confirm(arrival.path) catch cause {
      @retry_later(arrival.path, cause)  // The watcher does this too.
      continue
    }

    if is_complete { paths.push(arrival.path) }
  }

  paths.sorted().join(" ")
}

fn Inbox.expect_in_an_hour(edit self, path: Str) {
  expect @complete_after(3s) == "" and @complete_after(59m + 50s) == ""
  expect @complete_after(10s) == path
}

test "files are noticed whether they were there first, or are written, renamed, copied or linked" {
  Fs.files["jobs/early"] = []
  Fs.files["elsewhere/deep/moved"] = []
  var inbox = new_inbox()
  io.save("jobs/saved", "x")
  io.rename("jobs/saved", "jobs/renamed")
  io.copy_file("jobs/renamed", "jobs/copied")
  file_details.make_hard_link("jobs/renamed", "jobs/linked")
  io.rename("elsewhere", "jobs/tree")
  io.save("jobs/.hidden", "x")
  expect inbox.complete_after(1s) == ""
  expect inbox.complete_after(2s) == "copied early linked renamed tree/deep/moved"
}

test "a file that changes has to settle again, even if the change isn't reported" {
  var inbox = new_inbox()
  io.save("jobs/a", "half")
  expect inbox.complete_after(1s) == ""
  if each(true, false) {
    io.append_lines("jobs/a", "more\n")
  } else {
    Fs.files["jobs/a"] = "longer".bytes
  }

  expect inbox.complete_after(1.5s) == ""
  expect inbox.complete_after(3s) == "a"
}

test "a file waits until it's closed, whoever owns it, and even if it's renamed" {
  var inbox = new_inbox()
  writer = io.open_to_write("jobs/a")
  if each(true, false) {
    file_details.chown("jobs/a", 2000, 2000)
    Fs.user = 1000
    expect inbox.jobs.is_open_for_writing("a") is none
  }

  writer.add("half")
  expect inbox.complete_after(1m) == ""
  io.rename("jobs/a", "jobs/b")
  expect inbox.complete_after(1m) == ""
  writer.close()
  if Fs.user == 0 { expect inbox.complete_after(3s) == "b" } else { inbox.expect_in_an_hour("b") }
}

// Opens a file as another user's job would, so that only the watch can tell when it's closed.
fn open_as_other_user(inbox: Inbox, path: Str) -> io.File {
  writer = io.open_to_write(system.any_path("jobs/{path}"))
  file_details.chown(system.any_path("jobs/{path}"), 2000, 2000)
  Fs.user = 1000
  expect inbox.jobs.is_open_for_writing(path) is none
  writer
}

test "another user's file waits while its job has yet to write" {
  var inbox = new_inbox()
  writer = open_as_other_user(inbox, "a")
  if each(true, false) { inbox = new_inbox() }  // The watcher is restarted.
  expect inbox.complete_after(1m) == ""
  writer.add("all")
  writer.close()
  inbox.expect_in_an_hour("a")
}

test "another user's open file still waits when a folder above it is renamed" {
  io.make_folders("jobs/run/deep")
  var inbox = new_inbox()
  writer = open_as_other_user(inbox, "run/deep/a")
  writer.add("half")
  expect inbox.complete_after(1m) == ""
  io.rename("jobs/run", "jobs/done")
  expect inbox.complete_after(1m) == ""
  writer.close()
  inbox.expect_in_an_hour("done/deep/a")
}

test "a file whose close may have been missed waits for an hour, unless it's written to again" {
  io.make_folders("jobs/run")
  var inbox = new_inbox()
  writer = open_as_other_user(inbox, "run/a")
  writer.add("half")
  expect inbox.complete_after(2h) == ""
  io.rename("jobs/run", "jobs/done")
  expect inbox.complete_after(59m) == ""
  is_written_again = each(true, false)
  if is_written_again { writer.add("more") }
  expect inbox.complete_after(2m) == if is_written_again { "" } else { "done/a" }
  writer.close()
}

test "an open file that has left doesn't hold up a finished one that takes its path" {
  io.make_folders("jobs/run")
  var inbox = new_inbox()
  Fs.files["next/a"] = "all".bytes
  file_details.chown("next/a", 2000, 2000)
  writer = open_as_other_user(inbox, "run/a")
  writer.add("half")
  expect inbox.complete_after(1m) == ""
  io.rename("jobs/run", "abandoned")
  io.rename("next", "jobs/run")
  expect inbox.complete_after(3s) == "run/a"
  writer.close()
}

test "the folder is listed again when changes were lost" {
  var inbox = new_inbox()
  Fs.files["jobs/unreported"] = []
  inbox.watch.rescan()
  expect inbox.complete_after(3s) == "unreported"
}

test "links and pipes are left alone, with a warning" {
  var inbox = new_inbox()
  file_details.make_symlink("/etc/passwd", "jobs/link")
  file_details.make_pipe("jobs/pipe", 0o600)
  expect inbox.complete_after(3s) == ""
  expect Log.lines.count(line => line.starts_with("warn: left in its job folder")) == 2
}

test "a file that couldn't be taken comes back after a minute" {
  Fs.files["jobs/a"] = []
  var inbox = new_inbox()
  inbox.retry_later("a", io.error("jobs/a", :denied))
  expect inbox.complete_after(59s) == ""
  expect inbox.complete_after(2s) == "a"
}

test "a file that couldn't be looked at when it arrived is found once it can be" {
  io.make_folders("jobs/run")
  var inbox = new_inbox()
  io.save("jobs/run/a", "all")
  file_details.chmod("jobs/run", 0o600)
  expect inbox.complete_after(3s) == ""
  file_details.chmod("jobs/run", 0o700)
  _ = inbox.complete_after(1m)
  expect inbox.complete_after(3s) == "run/a"
}

test "another user's half-written file waits when the watcher starts, or changes are lost" {
  var inbox = new_inbox()
  writer = open_as_other_user(inbox, "a")
  writer.add("half")
  expect inbox.complete_after(1m) == ""
  if each(true, false) { inbox = new_inbox() } else { inbox.watch.rescan() }
  expect inbox.complete_after(1m) == ""
  writer.close()
  inbox.expect_in_an_hour("a")
}

test "another user's half-written file waits in a folder that its job has just made" {
  var inbox = new_inbox()
  io.make_folders("jobs/run")
  writer = open_as_other_user(inbox, "run/a")
  writer.add("half")
  expect inbox.complete_after(1m) == ""
  writer.close()
  inbox.expect_in_an_hour("run/a")
}

test "another user's finished file that was there first waits for an hour, unless it's held" {
  for name in ["a", ".budget-watcher-0123456789abcdef-b"] {
    Fs.files["jobs/{name}"] = "all".bytes
    file_details.chown("jobs/{name}", 2000, 2000)
  }

  Fs.user = 1000
  var inbox = new_inbox()
  expect inbox.complete_after(59m) == ".budget-watcher-0123456789abcdef-b"
  expect inbox.complete_after(2m) == ".budget-watcher-0123456789abcdef-b a"
}

test "another user's folders that are moved in don't wait, but a new folder in one does" {
  var inbox = new_inbox()
  for path in ["outside/deep/a", "jobs/.staging/b"] {
    Fs.files[path] = "all".bytes
    file_details.chown(system.any_path(path), 2000, 2000)
  }

  io.rename("outside", "jobs/x")
  io.rename("jobs/.staging", "jobs/y")
  Fs.user = 1000
  expect inbox.complete_after(3s) == "x/deep/a y/b"

  Fs.user = 0
  io.make_folders("jobs/y/new")
  writer = open_as_other_user(inbox, "y/new/c")
  writer.add("half")
  expect inbox.complete_after(3s) == "x/deep/a y/b"
  writer.close()
}

// What may happen while a job has its file open.
type Upset = write | pause | restart | lose_changes | rename_file | rename_folder | close_folder
type Upsets = List<Upset> where it.size <= 8

test "whatever happens meanwhile, another user's file is taken after it's closed and no sooner" (
  upsets: Upsets,
) {
  if each(true, false) { io.make_folders("jobs/0") }
  var inbox = new_inbox(), folder = 0, name = 0
  io.make_folders("jobs/0")
  file_details.chown("jobs/0", 1000, 1000)  // So that its mode applies to the watcher.
  writer = open_as_other_user(inbox, "0/0")
  writer.add("half")
  for upset in upsets {
    match upset {
      :write => writer.add("more")
      :pause => expect inbox.complete_after(2m) == ""
      :restart => inbox = new_inbox()
      :lose_changes => inbox.watch.rescan()
      :rename_file => {
        io.rename("jobs/{folder}/{name}", "jobs/{folder}/{name + 1}")
        name += 1
      }
      :rename_folder => {
        io.rename("jobs/{folder}", "jobs/{folder + 1}")
        folder += 1
      }
      :close_folder => {
        file_details.chmod("jobs/{folder}", 0)
        expect inbox.complete_after(3s) == ""
        file_details.chmod("jobs/{folder}", 0o700)
      }
    }
  }

  for _ in 0..2 { expect inbox.complete_after(2m) == "" }
  writer.close()
  _ = inbox.complete_after(1h)  // The close may go unreported.
  expect inbox.complete_after(3s) == "{folder}/{name}"
}

// How a file first gets its name in the job folder.
type Origin = made | linked | moved_in | unhidden

// What its jobs may do next. Each append is by a writer of its own, which then closes the file.
type Act =
  | append
  | append_by_outside_link
  | open_and_close
  | rename
  | hide_and_unhide
  | restart
  | lose_changes
  | pause
  | long_pause

type Acts = List<Act> where it.size <= 8

test "another user's file is only taken if it's as it was moved in, or an hour after any write" (
  origin: Origin,
  acts: Acts,
  keeps_link: Bool,
) {
  has_link = keeps_link and origin is not :made
  var inbox = new_inbox(), name = 0
  Fs.files["outside"] = "half".bytes
  file_details.chown("outside", 2000, 2000)
  first: Path = if origin is :moved_in {
    "new"
  } else if origin is :unhidden {
    "jobs/.0"
  } else {
    "jobs/0"
  }

  if origin is :made {
    open_as_other_user(inbox, "0").add("half")
  } else {
    file_details.make_hard_link("outside", first)
    if origin is not :linked { io.rename(first, "jobs/0") }
  }

  if not has_link { io.remove("outside") }
  Fs.user = 1000
  var written_at = Clock.monotonic(), is_as_moved_in = origin is :moved_in | :unhidden
  for act in [Act.pause] + acts + [Act.pause] {
    match act {
      :append | :append_by_outside_link => {
        io.append_lines(
          if act is :append or not has_link { "jobs/{name}" } else { "outside" },
          "x\n",
        )
        written_at = Clock.monotonic()
        is_as_moved_in = false
      }
      :open_and_close => io.open_to_write("jobs/{name}").close()
      :rename => {
        io.rename("jobs/{name}", "jobs/{name + 1}")
        name += 1
      }
      :hide_and_unhide => {
        io.rename("jobs/{name}", "jobs/.hidden")
        io.rename("jobs/.hidden", "jobs/{name}")
        is_as_moved_in = true

        // An unreported write before the watcher's first look is just like one before the move.
        if has_link { _ = inbox.complete_after(1s) }
      }
      :restart => inbox = new_inbox()
      :lose_changes => inbox.watch.rescan()
      :pause | :long_pause => if inbox.complete_after(if act is :pause { 3s } else { 40m }) != "" {
        expect is_as_moved_in or Clock.monotonic() - written_at >= 1h
      }
    }
  }

  expect inbox.complete_after(61m) == "{name}"
}

test "a file isn't taken for one that was moved in if its rename is mixed up with another" {
  var inbox = new_inbox()
  for name in ["a", "b"] {
    open_as_other_user(inbox, name).add("half")
    Fs.user = 0
  }

  Fs.user = 1000
  expect inbox.complete_after(3s) == ""
  io.rename("jobs/a", "jobs/c")
  io.rename("jobs/b", "jobs/d")
  tasks.limit_waits(100ms, () => inbox.listen())
  inbox.changes.sort_by(change => change.kind is :moved_here)
  if each(true, false) {
    second_halves = inbox.changes.split_off(2)
    inbox.catch_up()
    inbox.changes = second_halves
  }

  expect inbox.complete_after(3s) == ""
}

test "a file that was moved in doesn't wait because it's then closed, touched or renamed" {
  var inbox = new_inbox()
  writer = open_as_other_user(inbox, ".a")
  writer.add("all")
  io.rename("jobs/.a", "jobs/a")
  expect inbox.complete_after(1s) == ""
  writer.close()
  Fs.user = 0
  io.save("new", "")
  later = io.stat("new")?.modified else panic("it's there")
  file_details.set_times("jobs/a", later, later)
  Fs.user = 1000
  expect inbox.complete_after(1s) == ""
  io.rename("jobs/a", "jobs/b")
  expect inbox.complete_after(3s) == "b"
}

test "a file that has had its hour doesn't wait another once it's held" {
  var inbox = new_inbox()
  open_as_other_user(inbox, "a").add("all")
  inbox.expect_in_an_hour("a")
  io.rename("jobs/a", "jobs/.budget-watcher-0123456789abcdef-a")
  expect inbox.complete_after(3s) == ".budget-watcher-0123456789abcdef-a"
}

// What other jobs do in one round. They repeat their rounds for as long as the test lasts.
data Noise { writes: Bool, writes_hidden: Bool, makes_folder: Bool, loses_changes: Bool }
type Noises = List<Noise> where 1 <= it.size <= 4

test "whatever other jobs do, a finished file is taken on time, and the log says nothing twice" (
  noises: Noises,
  is_another_users: Bool,
) {
  var inbox = new_inbox()
  file_details.make_pipe("jobs/pipe", 0o600)
  if is_another_users {
    open_as_other_user(inbox, "a").add("all")
  } else {
    io.save("jobs/a", "all")
  }

  _busy = [io.open_to_write("jobs/big"), io.open_to_write("jobs/.big")]
  (needed, round) = if is_another_users { (1h, 5m) } else { (2s, 250ms) }
  finished_at = Clock.monotonic()
  var count = 0
  while not inbox.complete_after(round).words().has("a") {
    expect Clock.monotonic() - finished_at < needed + 2 * round
    noise = noises[count % noises.size]
    if noise.writes { io.append_lines("jobs/big", "x\n") }
    if noise.writes_hidden { io.append_lines("jobs/.big", "x\n") }
    if noise.makes_folder { io.make_folders("jobs/{count}") }
    if noise.loses_changes { inbox.watch.rescan() }
    count += 1
  }

  expect Clock.monotonic() - finished_at >= needed
  for path in ["jobs/a", "jobs/pipe"] { expect Log.lines.count(line => line.contains(path)) <= 1 }
}

test "a file that's been open for hours gets its whole hour once its close may have been lost" {
  var inbox = new_inbox()
  writer = open_as_other_user(inbox, "a")
  writer.add("half")
  expect inbox.complete_after(2h) == ""
  inbox.watch.rescan()
  inbox.expect_in_an_hour("a")
  writer.close()
}

test "a file that changed while changes were lost has to settle again" {
  var inbox = new_inbox()
  io.save("jobs/a", "half")
  expect inbox.complete_after(1.5s) == ""
  Fs.files["jobs/a"] = "longer".bytes
  inbox.watch.rescan()
  expect inbox.complete_after(1.5s) == "" and inbox.complete_after(1s) == "a"
}
