// No numbers get out that nobody paid for. These tests run the real main on a simulated machine.
import server/scenarios { read_file, remove_file, write_file }
import ./samples { census_budget, digest, release }
import ./scene {
  audit, ledger_text, new_ledger_warnings, results_in, save_settings, start, stop, try_start,
  verdict_on, with_folders,
}

with scenarios

const two_headers = "the file has more than one header"

test "a rerun that's appended to a result is quarantined, and each can then be judged alone" {
  with_folders(() => {
    _ = start()
    both = release(1, 60) + release(2, 60)
    expect verdict_on(both) == two_headers
    expect results_in("out/quarantine") == [both] and results_in("out/published").is_empty()
    expect read_file("out/quarantine/000002-a.note") is some(note)
      and note.contains("Split it into a file for each release.")

    expect verdict_on(release(1, 60)) == "charged" and audit() == 60
    expect verdict_on(release(2, 60)) == "over_budget" and audit() == 60
  })
}

test "three of a second header's names are enough, however they're written" {
  with_folders(() => {
    _ = start()
    expect verdict_on(release(1, 10).trim_end() + release(2, 10)) == two_headers
    expect verdict_on(release(1, 10) + "SEED : 2\r\nKent,9\r\n Query:q\r\nspending:") == two_headers
    expect audit() == 0
  })
}

test "two of the names aren't a second header, however often they come" {
  with_folders(() => {
    _ = start()
    contents = release(1, 10)
      + "dataset: census\nquery: a\nquery: b\nseed,spending\nseeds: 3\n# spending: 4\n"
    expect verdict_on(contents) == "charged" and audit() == 10
    expect results_in("out/published") == [contents]
  })
}

test "a second header comes before any verdict but that on the file's own header" {
  with_folders(() => {
    _ = start()
    expect verdict_on(release(1, 60)) == "charged"
    for first in [release(1, 60), release(2, 60), release(3, 10, "tax")] {
      expect verdict_on(first + release(4, 10)) == two_headers
    }

    expect verdict_on("seed: 5\n" + release(5, 10) + release(4, 10))
      == "the header has more than one seed"
  })
}

// The last entry's sha256 member, if it has one.
fn last_digest() -> Text? {
  (_, some(rest)) =
    ledger_text().lines().last_items(1).join("").cut_text(`"sha256":`) else return none
  rest.cut(',').0.replace(`"`, "")
}

test "only a published file's digest is shown, and a refused file can be charged later" {
  with_folders(() => {
    process = start()
    for verdict in ["charged", "duplicate"] {
      expect verdict_on(release(1, 60)) == verdict and last_digest() == digest(release(1, 60))
    }

    for (contents, verdict) in [
      (release(1, 60).replace("1204", "1205"), "conflict"),
      (release(2, 60), "over_budget"),
      (release(3, 10, "tax"), "unknown_dataset"),
    ] {
      expect verdict_on(contents) == verdict and last_digest() is none
      expect not (ledger_text() + process.stderr()).contains(digest(contents))
    }

    stop(process)
    _ = start()
    save_settings(census_budget(120))
    expect read_file("out/quarantine/000005-a") == release(2, 60)
    remove_file("out/quarantine/000005-a")
    expect verdict_on(release(2, 60)) == "charged" and audit() == 120
    expect last_digest() == digest(release(2, 60))
  })
}

// An earlier version wrote this for the five files of the test above.
const old_ledger: [u8] = embed "samples/ledger-with-all-digests.jsonl"

test "a ledger that has refused files' digests still opens, and its lines stay" {
  with_folders(() => {
    write_file("out/ledger.jsonl", old_ledger)
    process = start()
    expect new_ledger_warnings(process) == 0
    expect verdict_on(release(1, 60)) == "duplicate"
    expect verdict_on(release(4, 41)) == "over_budget" and last_digest() is none
    stop(process)
    _ = start()
    expect verdict_on(release(5, 40)) == "charged" and audit() == 100
    expect ledger_text().starts_with(old_ledger.utf8_lossy())
  })
}

test "a start warns when the budgets begin again, and a restart doesn't" {
  is_removed = each(true, false)
  with_folders(() => {
    first = start()
    expect verdict_on(release(1, 100)) == "charged" and new_ledger_warnings(first) == 1
    stop(first)
    second = start()
    stop(second)
    expect new_ledger_warnings(second) == 0

    remove_file("out/published/000002-a")
    if is_removed { remove_file("out/ledger.jsonl") } else { write_file("out/ledger.jsonl", "") }
    expect new_ledger_warnings(start()) == 1
  })
}

test "a start warns once if it goes on without entries, whatever the ledger and the settings hold" {
  first_entry = old_ledger.utf8_lossy().cut('\n').0 + "\n"
  (ledger, has_entries) = each<(Text?, Bool)>(
    (none, false),
    ("", false),
    (first_entry.replace("}\n", ""), false),
    ("\u{0}\u{0}\n", false),
    (first_entry, true),
    (first_entry.replace("\n", ""), true),
  )
  (settings, goes_on) = each((census_budget(100), true), (`{"budgets": {}}`, true), ("[", false))
  with_folders(() => {
    if ledger is some(text) { write_file("out/ledger.jsonl", text) }
    write_file("settings.json", settings)
    process = try_start()
    save_settings(census_budget(120))
    expect (process.exit_code() is none) == goes_on
    expect new_ledger_warnings(process) == if goes_on and not has_entries { 1 } else { 0 }
  })
}
