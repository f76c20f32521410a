// Starts on a ledger that's new, or has lost entries. These tests run the real main on a simulated
// machine.
import server/scenarios { remove_file, write_file }
import ./samples { census_budget, release }
import ./scene {
  new_ledger_warnings, save_settings, start, stop, try_start, verdict_on, with_folders,
}

with scenarios

test "a start warns when the budgets begin again, and a restart doesn't" {
  is_removed = each(true, false)
  with_folders(() => {
    first = start()
    expect verdict_on(release(1, 100)) == "charged" and new_ledger_warnings(first) == 1
    stop(first)
    second = start()
    stop(second)
    expect new_ledger_warnings(second) == 0

    remove_file("out/published/000002-a")
    if is_removed { remove_file("out/ledger.jsonl") } else { write_file("out/ledger.jsonl", "") }
    expect new_ledger_warnings(start()) == 1
  })
}

const sample_ledger: [u8] = embed "samples/ledger-with-all-digests.jsonl"

test "a start warns once if it goes on without entries, whatever the ledger and the settings hold" {
  first_entry = sample_ledger.utf8_lossy().cut('\n').0 + "\n"
  (ledger, has_entries) = each<(Text?, Bool)>(
    (none, false),
    ("", false),
    (first_entry.replace("}\n", ""), false),
    ("\u{0}\u{0}\n", false),
    (first_entry, true),
    (first_entry.replace("\n", ""), true),
  )
  (settings, goes_on) = each((census_budget(100), true), (`{"budgets": {}}`, true), ("[", false))
  with_folders(() => {
    if ledger is some(text) { write_file("out/ledger.jsonl", text) }
    write_file("settings.json", settings)
    process = try_start()
    save_settings(census_budget(120))
    expect (process.exit_code() is none) == goes_on
    expect new_ledger_warnings(process) == if goes_on and not has_entries { 1 } else { 0 }
  })
}
