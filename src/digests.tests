// Which files' digests the ledger shows. These tests run the real main on a simulated machine.
import server/scenarios { read_file, remove_file, write_file }
import ./samples { census_budget, digest, release }
import ./scene {
  audit, ledger_text, new_ledger_warnings, save_settings, start, stop, verdict_on, with_folders,
}

with scenarios

// The last entry's sha256 member, if it has one.
fn last_digest() -> Text? {
  (_, some(rest)) =
    ledger_text().lines().last_items(1).join("").cut_text(`"sha256":`) else return none
  rest.cut(',').0.replace(`"`, "")
}

test "only a published file's digest is shown, and a refused file can be charged later" {
  with_folders(() => {
    process = start()
    for verdict in ["charged", "duplicate"] {
      expect verdict_on(release(1, 60)) == verdict and last_digest() == digest(release(1, 60))
    }

    for (contents, verdict) in [
      (release(1, 60).replace("1204", "1205"), "conflict"),
      (release(2, 60), "over_budget"),
      (release(3, 10, "tax"), "unknown_dataset"),
    ] {
      expect verdict_on(contents) == verdict and last_digest() is none
      expect not (ledger_text() + process.stderr()).contains(digest(contents))
    }

    stop(process)
    _ = start()
    save_settings(census_budget(120))
    expect read_file("out/quarantine/000005-a") == release(2, 60)
    remove_file("out/quarantine/000005-a")
    expect verdict_on(release(2, 60)) == "charged" and audit() == 120
    expect last_digest() == digest(release(2, 60))
  })
}

// An earlier version wrote this for the five files of the test above.
const old_ledger: [u8] = embed "samples/ledger-with-all-digests.jsonl"

test "a ledger that has refused files' digests still opens, and its lines stay" {
  with_folders(() => {
    write_file("out/ledger.jsonl", old_ledger)
    process = start()
    expect new_ledger_warnings(process) == 0
    expect verdict_on(release(1, 60)) == "duplicate"
    expect verdict_on(release(4, 41)) == "over_budget" and last_digest() is none
    stop(process)
    _ = start()
    expect verdict_on(release(5, 40)) == "charged" and audit() == 100
    expect ledger_text().starts_with(old_ledger.utf8_lossy())
  })
}
