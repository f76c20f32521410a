import clock { FakeRandom }
import system { FakeDisk, FakeLog }
import ./history
import ./samples { Body, census_budget, census_waits, has_second_header, result }

fn new_disk() -> FakeDisk {
  var disk = FakeDisk.new()
  disk.files["settings.json"] = census_budget(100).into_bytes()
  disk.folders["jobs"] = true
  disk
}

with Fs, Disk, FileInfo, FileControl = new_disk(), Random = FakeRandom.new(), Log = FakeLog.new()

// Starts afresh, as after a restart, and processes all that's due or in the job folder.
fn run(plain_names: Bool = false) {
  jobs = JobFolder.open("jobs")
  var desk = Desk.open("out", "settings.json", plain_names)
  for number in desk.unlisted_files() { desk.withdraw_if_gone(number) }
  process_all_due(edit desk)
  for path in jobs.list().files {
    desk.process(jobs, path)
    process_all_due(edit desk)
  }
}

fn process_all_due(edit desk: Desk) {
  while desk.next_due() is some(number) { desk.process_due(number) }
}

// Cuts the power after this many changes to the disk. `most` is more than the run makes.
fn run_until_cut(changes: Int, most: Int, seed: Int, plain_names: Bool = false) {
  Fs.power_loss_after = changes
  run(plain_names) catch _ { expect changes < most }  // So no change was left out.
  Disk.restart(seed)
}

fn put_in_jobs(name: Str, contents: Str) { io.save("jobs/{name}", contents) }
fn names_in(folder: Str) -> Text { io.list_names("out/{folder}").join(" ") }

fn put_one_of_each() {
  put_in_jobs("a", result(1, 60))
  put_in_jobs("b", result(1, 60))
  put_in_jobs("c", result(1, 60) + "Essex,5\n")
  put_in_jobs("d", result(2, 41))
  put_in_jobs("e", result(1, 5, "tax"))
  put_in_jobs("f", "Kent,12\n")
  put_in_jobs("g", result(3, 40))
}

test "every charge, duplicate and refusal is delivered and logged" {
  put_one_of_each()
  run()
  expect names_in("published") == "000002-a 000003-b 000008-g"
  expect io.list_names("jobs").is_empty() and names_in("work") == ""
  for (file, reason) in [
    ("000004-c", "already charged, for a file with other contents"),
    ("000005-d", "It would spend 41 millionths, but census had 40 left"),
    ("000006-e", "no budget for tax"),
    ("000007-f", "line 1 isn't"),
  ] {
    expect io.exists("out/quarantine/{file}")
    expect io.read_text("out/quarantine/{file}.note").contains(reason)
  }

  expect Log.lines.join("\n") == """
    warn: starting a new ledger, so every total is 0
    info: budget set dataset="census" entry=1 total=0 budget=100
    info: charged dataset="census" source="jobs/a" entry=2 spending=60 charge=60 total=60 budget=100
    info: duplicate dataset="census" source="jobs/b" entry=3 spending=60 charge=0 total=60 budget=100
    warn: refused: same seed with other contents dataset="census" source="jobs/c" entry=4 spending=60 charge=0 total=60 budget=100
    warn: refused: over budget dataset="census" source="jobs/d" entry=5 spending=41 charge=0 total=60 budget=100
    warn: refused: unknown dataset dataset="tax" source="jobs/e" entry=6 spending=5 charge=0 total=0 budget=0
    warn: refused: malformed problem="line 1 isn't UTF-8 text of the form name: value" source="jobs/f" entry=7
    info: charged dataset="census" source="jobs/g" entry=8 spending=40 charge=40 total=100 budget=100
    """
}

// The name in the published folder that a rename leads to, if it leads there.
fn published_name(to: system.At) -> Text? {
  :in_parent(_, path) = to else return none
  if path.display().contains("/published/") { path.display().cut_last('/').1 } else { none }
}

test "each ledger entry is written and synced before its file reaches the published folder" {
  put_one_of_each()
  run()

  // Each gets there by a rename that can't replace anything.
  expect Fs.rename.calls.all(call => published_name(call.args.to) is none)
  expect FileControl.rename_new_in.calls.map(call => call.args.to.utf8_lossy()).join(" ")
    == names_in("published")
  expect before FileControl.rename_new_in(_, _, _, name) {
    any FileControl.append(data: line) returned :done {
      entries.parse(line)?.receipt()?.file == name.utf8_lossy()
    }
  }

  expect before FileControl.rename_new_in(_) {
    after FileControl.append(_) returned :done { Disk.sync_yielding returned :done }
  }

  expect FileControl.remove_in called
  expect before FileControl.remove_in(_, _) {
    after FileControl.append(_) returned :done { Disk.sync_yielding returned :done }
  }
}

test "a dataset that's taken out of the settings can spend no more, and keeps its total" {
  put_in_jobs("a", result(1, 60))
  run()
  io.save("settings.json", `{"budgets": {}}`)
  put_in_jobs("b", result(2, 1))
  run()
  io.save("settings.json", census_budget(100))
  put_in_jobs("c", result(3, 41))
  put_in_jobs("d", result(4, 40))
  run()
  expect names_in("published") == "000002-a 000007-d"
}

test "a file that doesn't fit on the disk isn't charged, and is taken once there's room" {
  put_in_jobs("a", result(1, 60) + "x".repeat(100_000))
  Fs.free_bytes = 50_000
  expect run() fails NotTaken { .. }
  expect not io.read_text("out/ledger.jsonl").contains("charged") and names_in("work") == ""
  Fs.free_bytes = 1_000_000
  run()
  expect names_in("published") == "000002-a"
}

test "whenever the power fails, a raise afterward charges nothing that's in quarantine" {
  put_in_jobs("a", result(1, 60))
  put_in_jobs("b", result(2, 60))
  run_until_cut(each(0..=70), 70, each(0..4))
  io.save("settings.json", census_budget(120))
  run()

  // b was either refused before the cut or charged after it, and never both.
  lines = io.read_text("out/ledger.jsonl").lines()
  was_refused = lines.any(line => line.contains("over_budget"))
  charges = lines.count(line => line.contains("charged"))
  expect charges == if was_refused { 1 } else { 2 }
  expect io.list_names("out/published").size == charges
  expect names_in("quarantine") == if was_refused { "000003-b 000003-b.note" } else { "" }
  expect io.list_names("jobs").is_empty() and names_in("work") == ""
}

test "a header has to end within the first MiB" {
  excess = each(0, 1)
  (fields, _) = result(1, 60).cut_text("Kent")
  padding = "x".repeat((1 << 20) + excess - fields.size - "job: \n".size)
  put_in_jobs("a", "job: {padding}\n{result(1, 60)}")
  run()
  expect names_in("published") == if excess == 0 { "000002-a" } else { "" }
}

test "a note says what's wrong with a header, and nothing shows the file's numbers" {
  (contents, reason) = each(
    ("Kent: 1001\n", "no empty line ends the header"),
    ("Kent,1001\n", "line 1 isn't"),
    ("Kent: 1001\n\n", "the header has no dataset"),
    ("seed: 2\n" + result(1, 60), "the header has more than one seed"),
    (result(1, 0), "the spending isn't a whole number"),
  )
  put_in_jobs("a", contents)
  run()
  note = io.read_text("out/quarantine/000002-a.note")
  expect note.contains(reason)
  for text in [note, io.read_text("out/ledger.jsonl"), Log.lines.join("\n")] {
    expect not text.contains("Kent")
  }
}

test "a delivery that a killed run didn't sync outlasts a later entry and a power cut" {
  put_in_jobs("a", result(1, 60))
  run()

  // This is how a kill between the delivery's rename and its syncs leaves the disk.
  io.rename("out/published/000002-a", "out/work/000002-a")
  io.rename("out/work/000002-a", "out/published/000002-a", durable: false)
  io.save("settings.json", census_budget(120))
  run()
  Disk.restart(each(0..10))
  run()
  expect io.read_text("out/published/000002-a") == result(1, 60)
}

fn deny_publishing() { FileControl.rename_new_in.answer_next(:failed(:denied)) }

test "a power cut during a recovery loses and repeats nothing, whatever the verdict" {
  put_in_jobs("a", result(1, 60))
  run()
  (contents, folder) = each(
    (result(2, 40), "published"),
    (result(1, 60), "published"),
    (result(2, 41), "quarantine"),
    ("Kent,12\n", "quarantine"),
  )
  put_in_jobs("b", contents)

  // The first run stops just after its entry is written.
  if folder == "published" { deny_publishing() } else { Fs.denied = ["out/{folder}/000003-b"] }
  expect run() fails io.Error { reason: :denied, .. } and ledger_size() == 3
  Fs.denied = []
  run_until_cut(each(0..=30), 30, each(0..4))
  run()
  expect io.read_text("out/{folder}/000003-b") == contents
  expect io.read_text("out/ledger.jsonl").lines().size == 3
  expect io.list_names("jobs").is_empty() and names_in("work") == ""
}

test "an output folder that already had a work folder keeps what was in it" {
  Fs.files["out/work/analysis.R"] = "fit <- lm(y ~ x)".bytes
  run()
  expect names_in("work") == "analysis.R"
}

// A file is read in pieces, so `lead` puts that many bytes of the body before the end of one.
test "a file is charged and published just if it has no second header" (body: Body, lead: u8?) {
  padding = lead.map(size => "x".repeat((1 << 16) - result(1, 60).size - size - 1) + "\n") else ""
  contents = result(1, 60) + padding + body.text()
  put_in_jobs("a", contents)
  run()
  is_refused = has_second_header(contents)
  expect io.read_text("out/{if is_refused { "quarantine" } else { "published" }}/000002-a")
    == contents
  expect io.read_text("out/ledger.jsonl").contains("charged") != is_refused
}

// What anyone can read, apart from the times.
fn shown() -> Text {
  members =
    io.read_text("out/ledger.jsonl").split(',').filter(member => not member.starts_with(`"time":`))
  members.join(",") + Log.lines.join("\n")
}

fn shown_of_refusal(head: Str, body: [u8]) -> Text {
  with Fs, Disk, FileInfo, FileControl = new_disk(),
      Random = FakeRandom.new(),
      Log = FakeLog.new() {
    put_in_jobs("a", result(1, 60))
    io.save("jobs/b", concat([head, body]))
    run()
    expect names_in("quarantine") == "000003-b 000003-b.note"
    shown()
  }
}

test "the ledger and the log are the same whatever numbers a refused file has" (
  numbers: List<Int>,
) {
  head = each(
    result(1, 60) + "Essex,",
    result(2, 60),
    result(3, 10, "tax"),
    result(4, 0),
    result(5, 10) + result(6, 10),
    "Kent,",
  )
  rows = numbers.map(number => "{number}\n").join("")
  expect shown_of_refusal(head, "1{rows}\n") == shown_of_refusal(head, "2\n")
}

fn shown_of_waiting(rows: Str) -> Text {
  with Fs, Disk, FileInfo, FileControl = new_disk(),
      Random = FakeRandom.new(),
      Log = FakeLog.new() {
    io.save("settings.json", census_waits(100))
    put_in_jobs("a", result(1, 150) + rows)
    run()
    expect names_in("waiting") == "000003-a"
    shown()
  }
}

test "the ledger and the log are the same whatever numbers a waiting file has" (
  numbers: List<Int>,
) {
  expect shown_of_waiting(numbers.map(number => "{number}\n").join("")) == shown_of_waiting("2\n")
}

fn ledger_size() -> Int { io.read_text("out/ledger.jsonl").lines().size }

test "whenever the power fails, a file that has to wait does so once" {
  io.save("settings.json", census_waits(100))
  put_in_jobs("a", result(1, 150))
  run_until_cut(each(0..=60), 60, each(0..4))
  run()
  expect ledger_size() == 3 and names_in("waiting") == "000003-a"
  expect io.read_text("out/waiting/000003-a") == result(1, 150)
  expect io.list_names("jobs").is_empty() and names_in("work") == ""
}

test "whenever the power fails, due files leave once and in order, whatever their verdicts" {
  io.save("settings.json", census_waits(100))
  for name in ["a", "b", "c"] { put_in_jobs(name, result(1, 150) + name) }
  run()
  io.save("out/waiting/000005-c", result(2, 150))
  io.save("settings.json", census_waits(150))
  run_until_cut(each(0..=90), 90, each(0..4))
  run()
  expect ledger_size() == 9 and names_in("work") == ""
  expect names_in("published") == "000007-a" and names_in("waiting") == "000009-c"
  expect names_in("quarantine") == "000008-b 000008-b.note"
  expect io.read_text("out/published/000007-a") == result(1, 150) + "a"
  expect io.read_text("out/quarantine/000008-b") == result(1, 150) + "b"
  expect io.read_text("out/waiting/000009-c") == result(2, 150)
}

test "a file that was in hand at two power cuts goes on waiting if the raise is taken back" {
  io.save("settings.json", census_waits(100))
  put_in_jobs("a", result(1, 150))
  run()
  io.save("settings.json", census_waits(150))
  seed = each(0..2)
  run_until_cut(each(0..=30), 30, seed)
  io.save("settings.json", census_waits(100))
  run_until_cut(each(0..=20), 20, seed)
  run()
  ledger_text = io.read_text("out/ledger.jsonl")
  expect not ledger_text.contains("withdrawn") and names_in("work") == ""
  expect (names_in("waiting"), names_in("published"))
    == if ledger_text.contains("charged") { ("", "000005-a") } else { ("000003-a", "") }
}

test "an interrupted delivery waits for other bytes to be moved from its name" {
  put_in_jobs("a", result(1, 60))
  deny_publishing()
  expect run() fails io.Error { reason: :denied, .. }
  io.save("out/published/000002-a", "mine")
  expect run() fails io.Error { reason: :exists, .. }
  expect io.read_text("out/published/000002-a") == "mine"

  // The same bytes aren't in its way.
  if each(true, false) {
    io.remove("out/published/000002-a")
  } else {
    io.save("out/published/000002-a", result(1, 60))
  }

  run()
  expect io.read_text("out/published/000002-a") == result(1, 60)
  expect ledger_size() == 2 and io.list_names("jobs").is_empty() and names_in("work") == ""
}

// What each published entry names, and what that file holds.
fn published_by_entry() -> List<(Text, Text)> {
  io.read_text("out/ledger.jsonl").lines().filter_map(line => {
    entry = entries.parse(line) else panic("a start has read it")
    name = (try entry.receipt()).file
    if entry.is_published() { (name, io.read_text("out/published/{name}")) } else { none }
  })
}

test "whenever the power fails, a plain name holds its entry's bytes, whatever the next run's option" {
  name = each("a", "000002-a")
  put_in_jobs(name, result(1, 60))
  run_until_cut(each(0..=60), 60, each(0..4), plain_names: true)
  has_entry = io.exists("out/ledger.jsonl") and entries_survived() == 2
  plain_names = each(true, false)
  run(plain_names)
  file = if has_entry or plain_names { "{name}" } else { "000002-{name}" }
  expect published_by_entry() == [(file, result(1, 60))] and names_in("published") == file
  expect io.list_names("jobs").is_empty() and names_in("work") == ""
}

fn entries_survived() -> Int {
  history.read(io.open("out/ledger.jsonl")).last?.number else 0
}

test "whenever the power fails, a second result of a name neither replaces the first nor passes for it" {
  put_in_jobs("a", result(1, 60))
  run(plain_names: true)
  (contents, file) =
    each<(Text, Text?)>((result(1, 60), "a"), (result(2, 40), "000003-a"), (result(2, 41), none))
  put_in_jobs("a", contents)
  run_until_cut(each(0..=50), 50, each(0..4), plain_names: true)
  run(plain_names: true)
  published = published_by_entry()
  expect published[0] == ("a", result(1, 60)) and ledger_size() == 3
  expect published.get(1) == file.map(name => (name, contents))
  expect Set.of(io.list_names("out/published")) == Set.of(published.map(pair => pair.0))
  expect io.list_names("jobs").is_empty() and names_in("work") == ""
}

test "whenever the power fails, due files of one name are each published once" {
  io.save("settings.json", census_waits(100))
  for seed in [1, 2] {
    put_in_jobs("a", result(seed, 150))
    run()
  }

  io.save("settings.json", census_waits(300))
  run_until_cut(each(0..=80), 80, each(0..4), plain_names: true)
  run(plain_names: true)
  expect published_by_entry() == [("a", result(1, 150)), ("000007-a", result(2, 150))]
  expect names_in("published") == "000007-a a" and names_in("waiting") + names_in("work") == ""
}

test "a start doesn't take a file in work/ for the copy of a plain name" {
  Fs.files["out/work/a"] = "mine".bytes
  put_in_jobs("a", result(1, 60))
  run(plain_names: true)
  io.remove("out/published/a")
  run(plain_names: true)
  expect names_in("published") == "" and io.read_text("out/work/a") == "mine"
}

table Route       | folder: Str  | has_waited: Bool {
  charged         | "published"  | false
  plain           | "published"  | false
  over_budget     | "quarantine" | false
  malformed       | "quarantine" | false
  waiting         | "waiting"    | false
  due             | "published"  | true
  due_and_refused | "quarantine" | true
  due_and_waiting | "waiting"    | true
}

// Leaves a result for the next run to take by this route, and returns it.
fn Route.prepare(self) -> Text {
  contents = match self {
    :charged | :plain | :due => result(1, 60)
    :over_budget => result(1, 150, "tax")
    :malformed | :due_and_refused => "Kent,12\n"
    :waiting | :due_and_waiting => result(1, 150)
  }

  io.save("settings.json", census_waits(0))
  if @has_waited { put_in_jobs("a", result(1, 60)) }
  run()
  if @has_waited { io.save("out/waiting/000003-a", contents) } else { put_in_jobs("a", contents) }
  io.save("settings.json", census_waits(100))
  _ = Desk.open("out", "settings.json")
  contents
}

// What an operator may do to the output folder while the watcher is stopped.
type Mishap = work_emptied | copies_changed | folders_emptied

fn Mishap.happen(self) {
  for name in io.list_names("out/work") {
    if self is :copies_changed {
      io.save("out/work/{name}", io.read_text("out/work/{name}").replace("1001", "1002"))
    } else {
      io.remove("out/work/{name}")
    }
  }

  if self is :folders_emptied {
    for folder in ["published", "quarantine"] { io.rename("out/{folder}", "kept-{folder}") }
  }
}

// What the results in a folder hold, if it's there.
fn results_in(folder: Path) -> List<Text> {
  if not io.exists(folder) { return [] }
  names = io.list_names(folder).filter(name => not name.ends_with(".note"))
  names.map(name => io.read_text("{folder}/{name}"))
}

test "wherever a delivery stops, and whatever becomes of its copy, the result is delivered or withdrawn" {
  set_time_limit(120s)
  route = each(Route.all)
  contents = route.prepare()
  entries_before = ledger_size()
  run_until_cut(each(0..=40), 40, seed: 0, plain_names: route is :plain)
  mishap = each(Mishap.all)
  if mishap is :copies_changed and route.folder != "published" { return }  // It has no digest.
  mishap.happen()

  // A start that can't see the original may write later entries.
  is_overlooked = each(true, false)
  if is_overlooked {
    io.save("settings.json", census_waits(100).replace(`"tax": 100`, `"tax": 101`))
    _ = Desk.open("out", "settings.json")
  }

  run()
  withdrawals = io.read_text("out/ledger.jsonl").count("withdrawn")
  delivered = results_in("out/{route.folder}")
  if route.folder == "waiting" {
    expect (delivered, withdrawals) == ([contents], 0) or (delivered, withdrawals) == ([], 1)
  } else {
    expect delivered == [contents]
      or (delivered == [] and results_in("kept-{route.folder}") == [contents])
    expect withdrawals == 0 and names_in("waiting") == ""
  }

  expect ledger_size() == entries_before + 1 + withdrawals + if is_overlooked { 1 } else { 0 }
  expect io.list_names("jobs").is_empty() and names_in("work") == ""
}

test "whenever the power fails as a lost copy is made again, just the judged bytes are published" {
  route = each(Route.charged, Route.due)
  contents = route.prepare()
  deny_publishing()
  expect run() fails io.Error { reason: :denied, .. }
  entries_before = ledger_size()
  Mishap.work_emptied.happen()
  folder: Path = if route.has_waited { "out/waiting" } else { "jobs" }
  original: Path = "{folder}/{io.list_names(folder)[0]}"
  seed = each(0..3)
  changes = each(0..=30)
  if each(true, false) {
    io.save(original, contents + "Essex,7\n")
    Fs.power_loss_after = changes
    expect run() fails _
    Disk.restart(seed)
    expect run() fails work_folder.OriginalChanged { .. } and names_in("published") == ""
    io.save(original, contents)
  } else {
    run_until_cut(changes, 30, seed)
  }

  run()
  expect results_in("out/published") == [contents] and ledger_size() == entries_before
  expect not io.exists(original) and names_in("work") == ""
}

test "a start doesn't deliver again what's there, even if the original has changed since" {
  route = each(Route.charged, Route.over_budget)
  contents = route.prepare()
  FileControl.remove_in.answer_next(:failed(:denied))
  expect run() fails NotTaken { .. }
  io.save("jobs/{io.list_names("jobs")[0]}", "other")
  run()
  expect results_in("out/{route.folder}") == [contents] and io.list_names("jobs").is_empty()
}
