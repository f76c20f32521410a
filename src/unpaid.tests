// No numbers get out that nobody paid for. These tests run the real main on a simulated machine.
import server/scenarios { HostProcess, read_file, wait, write_file }
import ./scene { audit, ledger_entries, results_in, start_watcher, with_folders }

with scenarios

fn release(seed: Int, spending: Int, dataset: Str = "census") -> Text {
  "dataset: {dataset}\nquery: q\nseed: {seed}\nspending: {spending}\n\nKent,1204\n"
}

fn start() -> HostProcess {
  process = start_watcher()
  wait(1s)
  process
}

// Returns the verdict that the ledger gives the file, or its problem if it's malformed.
fn drop(contents: Str) -> Text {
  earlier = ledger_entries().size
  write_file("jobs/a", contents)
  wait(2s)
  expect ledger_entries().size == earlier + 1
  entry = ledger_entries()[earlier]
  entry.at("problem").opt_text() else entry.at("verdict").text()
}

const two_headers = "the file has more than one header"

test "a rerun that's appended to a result is quarantined, and each can then be judged alone" {
  with_folders(() => {
    _ = start()
    both = release(1, 60) + release(2, 60)
    expect drop(both) == two_headers
    expect results_in("out/quarantine") == [both] and results_in("out/published").is_empty()
    expect read_file("out/quarantine/000002-a.note") is some(note)
      and note.contains("Split it into a file for each release.")

    expect drop(release(1, 60)) == "charged" and audit() == 60
    expect drop(release(2, 60)) == "over_budget" and audit() == 60
  })
}

test "three of a second header's names are enough, however they're written" {
  with_folders(() => {
    _ = start()
    expect drop(release(1, 10).trim_end() + release(2, 10)) == two_headers
    expect drop(release(1, 10) + "SEED : 2\r\nKent,9\r\n Query:q\r\nspending:") == two_headers
    expect audit() == 0
  })
}

test "two of the names aren't a second header, however often they come" {
  with_folders(() => {
    _ = start()
    contents = release(1, 10)
      + "dataset: census\nquery: a\nquery: b\nseed,spending\nseeds: 3\n# spending: 4\n"
    expect drop(contents) == "charged" and audit() == 10
    expect results_in("out/published") == [contents]
  })
}

test "a second header comes before any verdict but that on the file's own header" {
  with_folders(() => {
    _ = start()
    expect drop(release(1, 60)) == "charged"
    for first in [release(1, 60), release(2, 60), release(3, 10, "tax")] {
      expect drop(first + release(4, 10)) == two_headers
    }

    expect drop("seed: 5\n" + release(5, 10) + release(4, 10))
      == "the header has more than one seed"
  })
}
