import clock { FakeRandom }
import file_details
import system { FakeDisk }

with Fs, Disk, FileInfo, FileControl = FakeDisk.new(), Random = FakeRandom.new()

// Each file holds its own path.
fn jobs_with(paths: [Str]) -> JobFolder {
  for path in paths { Fs.files["jobs/{path}"] = path.bytes }
  JobFolder.open("jobs")
}

fn contents(held: Held) -> Text {
  var bytes = List<u8>()
  held.read(chunk => bytes.extend(chunk))
  bytes.utf8_lossy()
}

test "files are found at any depth, unless they're hidden" {
  jobs = jobs_with(["a", "x/y/b", ".partial", "x/.partial", ".staging/c"])
  expect jobs.list().files == ["a", "x/y/b"]
}

test "removing a held file leaves a newer one of the same name" {
  path = each("a", "x/y/a")
  jobs = jobs_with([path])
  held = jobs.hold(path)
  Fs.files["jobs/{path}"] = "newer".bytes
  expect contents(held) == path and held.source == "jobs/{path}"
  held.remove()
  expect jobs.list().files == [path] and Fs.files["jobs/{path}"] == "newer"
}

test "a later run finds a held file, with its ticket and its source" {
  path = each("a", "x/a")
  jobs = jobs_with([path])
  held = jobs.hold(path)
  ticket = held.ticket
  [found] = jobs.list().files else panic("there's one file")
  expect ticket_of(found) == ticket and ticket_of(path) is none
  expect jobs.hold(found).ticket == ticket and jobs.hold(found).source == "jobs/{path}"
}

test "a held file follows a folder that's renamed" {
  jobs = jobs_with(["running/a"])
  held = jobs.hold("running/a")
  io.rename("jobs/running", "jobs/done")
  expect contents(held) == "running/a"
  held.remove()
  expect jobs.list().files.is_empty()
}

test "a link isn't followed, and stays where it is" {
  jobs = jobs_with(["a"])
  file_details.make_symlink("a", "jobs/link")
  expect jobs.hold("link") fails io.Error { reason: :link, .. }
  expect jobs.list().files == ["a", "link"]
}

test "a file that a job still has open isn't read" {
  jobs = jobs_with(["a"])
  _writer = io.open_to_write("jobs/a")
  expect contents(jobs.hold("a")) fails io.Error { reason: :busy, .. }
}

test "a file that a job changes and closes while it's being read is refused" {
  held = jobs_with(["a"]).hold("a")
  expect held.read(_ => io.append_lines("jobs/{held.hidden_name()}", "more\n")) fails io.Error {
    reason: :changed,
    ..,
  }
}

test "holding a file doesn't replace an earlier one of the same name that's still held" {
  jobs = jobs_with(["a"])
  earlier = jobs.hold("a")
  Fs.files["jobs/a"] = "newer".bytes
  expect contents(jobs.hold("a")) == "newer" and contents(earlier) == "a"
}

test "a job folder that's replaced is noticed" {
  jobs = jobs_with(["a"])
  jobs.check_in_place()
  io.rename("jobs", "old")
  io.make_folders("jobs")
  expect jobs.check_in_place() fails io.Error { reason: :missing, .. }
}

test "the longest name can be held" {
  path = "é".repeat(127)
  held = jobs_with([path]).hold(path)
  expect contents(held) == path and held.name == "é".repeat(110) and held.source == "jobs/{path}"
}
