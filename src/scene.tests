// Runs the real main on a simulated machine, and looks over what it leaves there.
import file_details
import io
import json
import system
import server/scenarios { HostProcess, main_host, read_file, start_command, wait, write_file }
import ./main
import ./samples { census_budget, digest, has_second_header }

pub fn with_folders(scene: fn()) {
  files = [("settings.json", census_budget(100).bytes), ("jobs/.keep", []), ("more/.keep", [])]
  scenarios.run(main.main, autostart: false, files: files, scene)
}

// This leaves out --settle, so that the watcher has its own 2 seconds.
pub const usual_settle: Duration? = none

// Returns at once, before the watcher has done anything.
pub fn launch(settle: Duration? = 0s, plain_names: Bool = false) -> HostProcess {
  var command = "--settings settings.json --output out --jobs jobs --jobs more"
  if settle is some(time) { command.add(" --settle {time}") }
  if plain_names { command.add(" --plain-names") }
  start_command(command)
}

// Gives the watcher a second, in which it may refuse to start.
pub fn try_start(settle: Duration? = 0s, plain_names: Bool = false) -> HostProcess {
  process = launch(settle, plain_names)
  wait(1s)
  process
}

pub fn start(settle: Duration? = 0s, plain_names: Bool = false) -> HostProcess {
  process = try_start(settle, plain_names)
  expect process.stderr().contains(`"msg":"watching"`)
  process
}

pub fn stop(process: HostProcess) {
  process.signal(:term)
  expect process.wait_for_exit(1s) == 0
}

pub fn kill(process: HostProcess) {
  process.signal(:kill)
  _ = process.wait_for_exit(1s)
}

pub fn restart(
  process: HostProcess,
  settle: Duration? = 0s,
  plain_names: Bool = false,
) -> HostProcess {
  stop(process)
  start(settle, plain_names)
}

// Writes a file in jobs/, and gives a watcher with no settling time a second to judge it.
pub fn drop(name: Str, contents: Str) {
  write_file("jobs/{name}", contents)
  wait(1s)
}

// Drops a file as jobs/a, and returns its verdict, or its problem if it's malformed.
pub fn verdict_on(contents: Str) -> Text {
  earlier = ledger_entries().size
  drop("a", contents)
  wait(1s)  // A second entry would have come by now.
  expect ledger_entries().size == earlier + 1
  entry = ledger_entries()[earlier]
  entry.at("problem").opt_text() else entry.at("verdict").text()
}

// Writes any file, and waits a second longer than the usual settling time.
pub fn write_and_settle(path: Str, contents: Str) {
  write_file(path, contents)
  wait(3s)
}

pub fn save_settings(settings: Str) {
  write_file("settings.json", settings)
  wait(1s)
}

// The log's warnings that have these words.
pub fn warnings(process: HostProcess, words: Str) -> List<Text> {
  lines = process.stderr().lines().map(line => "{line}")
  lines.filter(line => line.contains(`"level":"warn"`) and line.contains(words))
}

pub fn new_ledger_warnings(process: HostProcess) -> Int {
  process.stderr().count(`"level":"warn","msg":"starting a new ledger, so every total is 0"`)
}

pub fn move_file(from: Str, to: Str) {
  main_host()
    .run_function(
      () => {
        io.make_folders(system.any_path(to.cut_last('/').0))
        io.rename(system.any_path(from), system.any_path(to))
      } catch e {
        panic("{e}")
      }
    )
}

pub fn set_mode(path: Str, mode: Int) {
  main_host()
    .run_function(() => file_details.chmod(system.any_path(path), mode) catch e { panic("{e}") })
}

// The names of the files below a folder.
pub fn names_in(folder: Str) -> List<Text> {
  paths = main_host().edit_disk(disk => disk.files.keys())
  paths.filter_map(path => path.strip_prefix("{folder}/").map(name => "{name}")).sorted()
}

// The names of the results in a folder, in the order of their entries.
pub fn result_names(folder: Str) -> List<Text> {
  names_in(folder).filter(name => not name.ends_with(".note") and not name.starts_with("."))
}

fn contents_of(path: Str) -> Text { read_file(path) else panic("it was listed") }

pub fn results_in(folder: Str) -> List<Text> {
  result_names(folder).map(name => contents_of("{folder}/{name}"))
}

pub fn ledger_text() -> Text {
  read_file("out/ledger.jsonl") else panic("the watcher has made it")
}

pub fn ledger_entries() -> List<json.Doc> {
  (whole_lines, _) = (read_file("out/ledger.jsonl") else "").cut_last('\n')
  whole_lines.lines().filter_map(line => json.parse(line) catch _ { none })
}

// A line for each entry but the budgets, such as "7 charged 000007-a, waited 3".
pub fn story() -> List<Text> {
  ledger_entries().filter_map(entry => {
    what = entry.at("verdict").opt_text() else entry.at("event").text()
    if what == "budget" { return none }
    file = entry.at("file").opt_text() else entry.at("dataset").text()
    waited = entry.at("waited").opt_int().map(number => ", waited {number}") else ""
    "{entry.at("number").int()} {what} {file}{waited}"
  })
}

// The header that a release's entry speaks of.
fn header_of(entry: json.Doc) -> Text {
  "dataset: {entry.at("dataset").text()}\nquery: {entry.at("query").text()}\n"
    + "seed: {entry.at("seed").text()}\nspending: {entry.at("spending").int()}\n\n"
}

// Reads the ledger as an auditor would, without the program's code, and returns the total charge.
// This has to pass at any moment, even straight after a crash.
pub fn audit() -> Int {
  var totals = Map<Text, Int>(), by_file = Map<Text, json.Doc>()
  var paid_headers = Map<Text, Text>(), charged = Set<List<Text>>()  // The headers are by digest.
  var still_waiting = Set<Int>()
  for entry in ledger_entries() {
    if entry.at("waited").opt_int() is some(number) { expect still_waiting.swap_remove(number) }
    if entry.at("verdict").opt_text() == "waiting" { still_waiting.add(entry.at("number").int()) }
    if entry.at("event").text() == "withdrawn" { continue }
    if entry.at("file").opt_text() is some(file) { by_file[file] = entry }
    dataset = entry.at("dataset").opt_text() else continue
    charge = entry.at("charge").opt_int() else 0
    totals.get_or_insert(dataset, 0) += charge
    expect totals[dataset] == entry.at("total").int()
      and totals[dataset] <= entry.at("budget").int()
    if charge > 0 {
      expect charge == entry.at("spending").int()
      expect charged.add([dataset, entry.at("query").text(), entry.at("seed").text()])
      paid_headers[entry.at("sha256").text()] = header_of(entry)
    }
  }

  for name in result_names("out/published") {
    contents = contents_of("out/published/{name}")
    sha256 = digest(contents)
    expect by_file.get(name) is some(entry) and entry.at("sha256").text() == sha256
    expect paid_headers.get(sha256) is some(header) and contents.starts_with(header)
    expect not has_second_header(contents)
  }

  expect names_in("out/published") == result_names("out/published")
  for name in result_names("out/quarantine") {
    expect by_file.get(name) is some(entry) and (entry.at("charge").opt_int() else 0) == 0
    expect read_file("out/quarantine/{name}.note") is some(note) and note.contains(name)
  }

  for name in result_names("out/waiting") {
    entry = by_file.get(name) else continue
    expect entry.at("verdict").text() == "waiting" and entry.at("charge").int() == 0
    expect entry.at("sha256").opt_text() is none
  }

  totals.values().sum()
}

pub fn are_job_folders_empty() -> Bool {
  names_in("jobs") == [".keep"] and names_in("more") == [".keep"]
}

pub fn expect_nothing_left() {
  expect are_job_folders_empty()
  expect names_in("out/work").is_empty()
}
