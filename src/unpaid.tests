// No numbers get out that nobody paid for. These tests run the real main on a simulated machine.
import codec
import sha256
import server/scenarios { HostProcess, read_file, remove_file, wait, write_file }
import ./samples { census_budget }
import ./scene {
  audit, ledger_entries, new_ledger_warnings, results_in, start_watcher, with_folders,
}

with scenarios

fn release(seed: Int, spending: Int, dataset: Str = "census") -> Text {
  "dataset: {dataset}\nquery: q\nseed: {seed}\nspending: {spending}\n\nKent,1204\n"
}

fn start() -> HostProcess {
  process = start_watcher()
  wait(1s)
  process
}

fn stop(process: HostProcess) {
  process.signal(:term)
  expect process.wait_for_exit(1s) == 0
}

// Returns the verdict that the ledger gives the file, or its problem if it's malformed.
fn drop(contents: Str) -> Text {
  earlier = ledger_entries().size
  write_file("jobs/a", contents)
  wait(2s)
  expect ledger_entries().size == earlier + 1
  entry = ledger_entries()[earlier]
  entry.at("problem").opt_text() else entry.at("verdict").text()
}

const two_headers = "the file has more than one header"

test "a rerun that's appended to a result is quarantined, and each can then be judged alone" {
  with_folders(() => {
    _ = start()
    both = release(1, 60) + release(2, 60)
    expect drop(both) == two_headers
    expect results_in("out/quarantine") == [both] and results_in("out/published").is_empty()
    expect read_file("out/quarantine/000002-a.note") is some(note)
      and note.contains("Split it into a file for each release.")

    expect drop(release(1, 60)) == "charged" and audit() == 60
    expect drop(release(2, 60)) == "over_budget" and audit() == 60
  })
}

test "three of a second header's names are enough, however they're written" {
  with_folders(() => {
    _ = start()
    expect drop(release(1, 10).trim_end() + release(2, 10)) == two_headers
    expect drop(release(1, 10) + "SEED : 2\r\nKent,9\r\n Query:q\r\nspending:") == two_headers
    expect audit() == 0
  })
}

test "two of the names aren't a second header, however often they come" {
  with_folders(() => {
    _ = start()
    contents = release(1, 10)
      + "dataset: census\nquery: a\nquery: b\nseed,spending\nseeds: 3\n# spending: 4\n"
    expect drop(contents) == "charged" and audit() == 10
    expect results_in("out/published") == [contents]
  })
}

test "a second header comes before any verdict but that on the file's own header" {
  with_folders(() => {
    _ = start()
    expect drop(release(1, 60)) == "charged"
    for first in [release(1, 60), release(2, 60), release(3, 10, "tax")] {
      expect drop(first + release(4, 10)) == two_headers
    }

    expect drop("seed: 5\n" + release(5, 10) + release(4, 10))
      == "the header has more than one seed"
  })
}

fn digest(contents: Str) -> Text { codec.hex(sha256.sha256(contents)) }

fn ledger_text() -> Text {
  read_file("out/ledger.jsonl") else panic("the watcher has made it")
}

// The last entry's sha256 member, if it has one.
fn last_digest() -> Text? {
  (_, some(rest)) =
    ledger_text().lines().last_items(1).join("").cut_text(`"sha256":`) else return none
  rest.cut(',').0.replace(`"`, "")
}

test "only a published file's digest is shown, and a refused file can be charged later" {
  with_folders(() => {
    process = start()
    for verdict in ["charged", "duplicate"] {
      expect drop(release(1, 60)) == verdict and last_digest() == digest(release(1, 60))
    }

    for (contents, verdict) in [
      (release(1, 60).replace("1204", "1205"), "conflict"),
      (release(2, 60), "over_budget"),
      (release(3, 10, "tax"), "unknown_dataset"),
    ] {
      expect drop(contents) == verdict and last_digest() is none
      expect not (ledger_text() + process.stderr()).contains(digest(contents))
    }

    stop(process)
    _ = start()
    write_file("settings.json", census_budget(120))
    wait(1s)
    expect read_file("out/quarantine/000005-a") == release(2, 60)
    remove_file("out/quarantine/000005-a")
    expect drop(release(2, 60)) == "charged" and audit() == 120
    expect last_digest() == digest(release(2, 60))
  })
}

// An earlier version wrote this for the five files of the test above.
const old_ledger: [u8] = embed "samples/ledger-with-all-digests.jsonl"

test "a ledger that has refused files' digests still opens, and its lines stay" {
  with_folders(() => {
    write_file("out/ledger.jsonl", old_ledger)
    process = start()
    expect new_ledger_warnings(process) == 0
    expect drop(release(1, 60)) == "duplicate"
    expect drop(release(4, 41)) == "over_budget" and last_digest() is none
    stop(process)
    _ = start()
    expect drop(release(5, 40)) == "charged" and audit() == 100
    expect ledger_text().starts_with(old_ledger.utf8_lossy())
  })
}

test "a start warns when the budgets begin again, and a restart doesn't" {
  is_removed = each(true, false)
  with_folders(() => {
    first = start()
    expect drop(release(1, 100)) == "charged" and new_ledger_warnings(first) == 1
    stop(first)
    second = start()
    stop(second)
    expect new_ledger_warnings(second) == 0

    remove_file("out/published/000002-a")
    if is_removed { remove_file("out/ledger.jsonl") } else { write_file("out/ledger.jsonl", "") }
    expect new_ledger_warnings(start()) == 1
  })
}

test "a start warns once if it goes on without entries, whatever the ledger and the settings hold" {
  first_entry = old_ledger.utf8_lossy().cut('\n').0 + "\n"
  (ledger, has_entries) = each<(Text?, Bool)>(
    (none, false),
    ("", false),
    (first_entry.replace("}\n", ""), false),
    ("\u{0}\u{0}\n", false),
    (first_entry, true),
    (first_entry.replace("\n", ""), true),
  )
  (settings, goes_on) = each((census_budget(100), true), (`{"budgets": {}}`, true), ("[", false))
  with_folders(() => {
    if ledger is some(text) { write_file("out/ledger.jsonl", text) }
    write_file("settings.json", settings)
    process = start()
    write_file("settings.json", census_budget(120))
    wait(1s)
    expect (process.exit_code() is none) == goes_on
    expect new_ledger_warnings(process) == if goes_on and not has_entries { 1 } else { 0 }
  })
}
