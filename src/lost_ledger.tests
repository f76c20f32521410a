// Starts on a ledger that's new, or has lost entries. These tests run the real main on a simulated
// machine.
import server/scenarios { read_file, remove_file, write_file }
import ./samples { census_budget, release, result }
import ./scene {
  audit, drop, ledger_text, move_file, new_ledger_warnings, restart, save_settings, start, stop,
  story, try_start, usual_settle, verdict_on, with_folders, write_and_settle,
}

with scenarios

test "a start warns when the budgets begin again, and a restart doesn't" {
  is_removed = each(true, false)
  with_folders(() => {
    first = start()
    expect verdict_on(release(1, 100)) == "charged" and new_ledger_warnings(first) == 1
    stop(first)
    second = start()
    stop(second)
    expect new_ledger_warnings(second) == 0

    remove_file("out/published/000002-a")
    if is_removed { remove_file("out/ledger.jsonl") } else { write_file("out/ledger.jsonl", "") }
    expect new_ledger_warnings(start()) == 1
  })
}

const sample_ledger: [u8] = embed "samples/ledger-with-all-digests.jsonl"

test "a start warns once if it goes on without entries, whatever the ledger and the settings hold" {
  first_entry = sample_ledger.utf8_lossy().cut('\n').0 + "\n"
  (ledger, has_entries) = each<(Text?, Bool)>(
    (none, false),
    ("", false),
    (first_entry.replace("}\n", ""), false),
    ("\u{0}\u{0}\n", false),
    (first_entry, true),
    (first_entry.replace("\n", ""), true),
  )
  (settings, goes_on) = each((census_budget(100), true), (`{"budgets": {}}`, true), ("[", false))
  with_folders(() => {
    if ledger is some(text) { write_file("out/ledger.jsonl", text) }
    write_file("settings.json", settings)
    process = try_start()
    save_settings(census_budget(120))
    expect (process.exit_code() is none) == goes_on
    expect new_ledger_warnings(process) == if goes_on and not has_entries { 1 } else { 0 }
  })
}

test "removing the ledger stops the watcher, and doesn't renew the budgets" {
  with_folders(() => {
    process = start(usual_settle)
    write_and_settle("jobs/a", result(1, 100))
    remove_file("out/ledger.jsonl")
    write_and_settle("jobs/b", result(2, 100))
    expect process.exit_code() == 1
    again = try_start(usual_settle)
    expect again.exit_code() == 1
    expect again.stderr()
      .contains("the ledger ends at entry 0, but a file was delivered under entry 2")
  })
}

type Zeros = Int where 0 <= it <= 6
type Digits = List<Digit> where it.size <= 10
type Digit = Int where 0 <= it <= 9

test "a name only stops a start if it could be a lost entry's, and the error then has its path" (
  zeros: Zeros?,
  digits: Digits,
  is_quarantined: Bool,
) {
  number = "0".repeat(zeros else 0) + digits.map(digit => "{digit}").join("")
  path = "out/{if is_quarantined { "quarantine" } else { "published" }}/{number}-a.csv"
  with_folders(() => {
    first = start(usual_settle)
    write_and_settle("jobs/a", result(1, 60))
    stop(first)
    write_file(path, "mine")
    again = try_start(usual_settle)

    // An entry's number has six digits or more, and gets more zeros if its name is taken.
    could_be_number = number.size is 6 | 7 or (number.size >= 8 and number.starts_with("0"))
    if could_be_number and number.to_int() is some(entry) and entry > 2 {
      expect again.exit_code() == 1 and again.stderr().contains(path)
    } else {
      expect again.exit_code() is none
    }

    expect read_file(path) == "mine"
  })
}

test "a date or an entry's plain name doesn't stop a start, but six digits that no entry has do" {
  with_folders(() => {
    first = start(plain_names: true)
    drop("20270107-counts.csv", release(1, 10))
    drop("000004-a", release(2, 10))
    second = restart(first)
    drop("a", release(3, 10))
    third = restart(second, plain_names: true)
    expect story() == ["2 charged 20270107-counts.csv", "3 charged 000004-a", "4 charged 0000004-a"]
    expect third.exit_code() is none and audit() == 30

    write_file("out/published/202701-counts.csv", "mine")
    stop(third)
    expect try_start(plain_names: true).exit_code() == 1
  })
}

test "a ledger that has lost a plain name's entry doesn't renew the budgets" {
  with_folders(() => {
    process = start(plain_names: true)
    drop("a", release(1, 50))
    drop("b", release(2, 50))
    stop(process)
    kept = each(0..3)
    lines = ledger_text().lines()
    remove_file("out/ledger.jsonl")
    if kept > 0 {
      write_file("out/ledger.jsonl", lines[..kept].join("\n") + "\n")
    }

    again = try_start(plain_names: each(true, false))
    expect again.exit_code() == 1
    expect again.stderr().contains("ends at entry {kept}, but a file was delivered under entry 3")
  })
}

test "a new ledger may begin once published/ has been emptied" {
  with_folders(() => {
    first = start(plain_names: true)
    drop("a", release(1, 50))
    drop("b", release(2, 50))
    stop(first)
    for name in ["ledger.jsonl", "published/a", "published/b"] { remove_file("out/{name}") }
    second = start()
    drop("c", release(3, 50))
    expect new_ledger_warnings(second) == 1 and story() == ["2 charged 000002-c"]
    expect restart(second, plain_names: true).exit_code() is none
  })
}

test "dated files beside a published result don't stop a start, and a lost ledger still does" {
  with_folders(() => {
    first = start(plain_names: true)
    drop("20270107-counts.csv", release(1, 10))
    stop(first)
    write_file("out/published/20270107-counts.csv.sha256", "mine")
    move_file("out/published/20270107-counts.csv", "out/published/20270107-counts.csv.old")
    second = start(plain_names: true)
    expect second.exit_code() is none
    expect read_file("out/published/20270107-counts.csv.sha256") == "mine"
    expect read_file("out/published/20270107-counts.csv.old") == release(1, 10)
    stop(second)

    write_file("out/published/000009-x.csv", "mine")
    third = try_start(plain_names: true)
    expect third.exit_code() == 1 and third.stderr().contains("out/published/000009-x.csv")

    remove_file("out/published/000009-x.csv")
    write_file("out/ledger.jsonl", ledger_text().lines()[0] + "\n")
    fourth = try_start(plain_names: true)
    expect fourth.exit_code() == 1 and fourth.stderr().contains("out/last-plain-entry/2")
  })
}
