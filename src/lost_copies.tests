// Deliveries that are interrupted, and whose copies in work/ are then lost. These tests run the
// real main on a simulated machine.
import server/scenarios { HostProcess, read_file, remove_file, wait, write_file }
import ./samples { census_budget, result }
import ./scene {
  audit, expect_nothing_left, ledger_entries, move_file, names_in, restart, set_mode, start, story,
  try_start, usual_settle, with_folders, write_and_settle,
}

with scenarios

fn move_away(folder: Str) { move_file("out/{folder}", "kept/{folder}") }

fn empty_work() {
  for name in names_in("out/work") { remove_file("out/work/{name}") }
}

fn waits(budget: Int) -> Text { `{"wait": ["census"], "budgets": {"census": ` + "{budget}}}" }

fn expect_stopped(process: HostProcess, path: Str) {
  expect process.exit_code() == 1
  expect process.stderr().contains(`"msg":"stopped","error":"\"` + path + `\"`)
}

fn held_original() -> Text {
  name = names_in("jobs").first_where(name => name != ".keep") else panic("the original is gone")
  "jobs/{name}"
}

// Leaves a.csv charged under entry 2, with its original in hand and no copy.
fn lose_charged_copy() {
  process = start(usual_settle)
  move_away("published")
  write_and_settle("jobs/a.csv", result(1, 60))
  expect story() == ["2 charged 000002-a.csv"] and ledger_entries().size == 2
  expect process.exit_code() == 1
  empty_work()
}

test "the error names the folder that's missing" {
  (folder, spending) = each(("published", 60), ("quarantine", 150))
  with_folders(() => {
    process = start(usual_settle)
    move_away(folder)
    write_and_settle("jobs/a.csv", result(1, spending))
    expect_stopped(process, "out/{folder}")
  })
}

test "the warning names work/ if that's missing" {
  with_folders(() => {
    process = start(usual_settle)
    move_away("work")
    write_and_settle("jobs/a.csv", result(1, 60))
    expect process.stderr().contains(`"error":"\"out/work\": no such file or folder"`)
    expect process.exit_code() is none and audit() == 0
  })
}

test "a start publishes a charged result from its original" {
  with_folders(() => {
    lose_charged_copy()
    _ = start(usual_settle)
    wait(3s)
    expect read_file("out/published/000002-a.csv") == result(1, 60)
    expect story() == ["2 charged 000002-a.csv"] and ledger_entries().size == 2 and audit() == 60
    expect_nothing_left()
  })
}

test "a start goes on if the original is gone too, and that's a duplicate when it's dropped again" {
  with_folders(() => {
    lose_charged_copy()
    move_file(held_original(), "kept/original")
    process = start()
    wait(3s)
    expect process.exit_code() is none and ledger_entries().size == 2
    expect names_in("out/published") == []
    move_file("kept/original", "jobs/b.csv")
    wait(1s)
    expect story()[1..] == ["3 duplicate 000003-b.csv"] and audit() == 60
    expect names_in("out/published") == ["000003-b.csv"]
  })
}

test "an original that has changed since it was charged is kept, and stops each start" {
  with_folders(() => {
    lose_charged_copy()
    original = held_original()
    write_file(original, result(1, 60) + "Essex,7\n")
    for _ in 0..2 {
      process = try_start(usual_settle)
      wait(3s)
      expect_stopped(process, original)
      expect read_file(original) == result(1, 60) + "Essex,7\n"
      expect names_in("out/published") + names_in("out/work") == []
    }
  })
}

test "a start publishes a result that has waited from its original, under its entry's name" {
  with_folders(() => {
    write_file("settings.json", waits(100))
    first = start(usual_settle, plain_names: true)
    write_and_settle("jobs/a.csv", result(1, 150))
    move_away("published")
    write_and_settle("settings.json", waits(150))
    expect first.exit_code() == 1
    empty_work()
    _ = start(usual_settle)
    expect read_file("out/published/a.csv") == result(1, 150) and audit() == 150
    expect story() == ["2 waiting 000002-a.csv", "4 charged a.csv, waited 2"]
    expect ledger_entries().size == 4 and names_in("out/waiting") == []
  })
}

test "a start quarantines a refused result from its original, even after a raise" {
  with_folders(() => {
    first = start(usual_settle)
    move_away("quarantine")
    write_and_settle("jobs/a.csv", result(1, 150))
    expect first.exit_code() == 1
    empty_work()
    write_file("settings.json", census_budget(200))
    _ = start(usual_settle)
    wait(3s)
    expect names_in("out/quarantine") == ["000002-a.csv", "000002-a.csv.note"]
    expect read_file("out/quarantine/000002-a.csv") == result(1, 150)
    expect story() == ["2 over_budget 000002-a.csv"] and ledger_entries().size == 3 and audit() == 0
    expect names_in("out/published") == []
    expect_nothing_left()
  })
}

test "a start publishes what it owes before another result can take that name" {
  with_folders(() => {
    _ = start(usual_settle, plain_names: true)
    move_away("published")
    write_and_settle("jobs/a.csv", result(1, 10))
    empty_work()
    write_file("more/a.csv", result(2, 10))

    // This makes the original the newer of the two.
    wait(1s)
    write_file(held_original(), result(1, 10))
    _ = start(usual_settle, plain_names: true)
    wait(3s)
    expect read_file("out/published/a.csv") == result(1, 10)
    expect read_file("out/published/000003-a.csv") == result(2, 10)
  })
}

const locked_file = "jobs/run/.budget-watcher-0123456789abcdef-a"

// Publishes a as entry 2, from an original that can't be removed, and then takes it away.
fn publish_locked_file() -> HostProcess {
  write_file(locked_file, result(1, 10))
  set_mode("jobs/run", 0o500)
  process = start(usual_settle, plain_names: true)
  wait(3s)
  move_file("out/published/a", "kept/a")
  process
}

test "a result that's been taken away is only delivered again by a start, which can't tell" {
  with_folders(() => {
    first = publish_locked_file()
    write_and_settle("jobs/b", result(2, 10))
    wait(2m)
    expect names_in("out/published") == ["b"]
    second = restart(first, usual_settle, plain_names: true)
    expect names_in("out/published") == ["a", "b"] and audit() == 20
    expect second.stderr().count("delivering a result again") == 1
    expect names_in("out/last-plain-entry") == ["3"]
  })
}

test "an original is kept while a later result has its name, and doesn't stop a start" {
  with_folders(() => {
    first = publish_locked_file()
    write_and_settle("jobs/a", result(2, 10))
    second = restart(first, usual_settle, plain_names: true)
    set_mode("jobs/run", 0o700)
    wait(2m)
    expect second.exit_code() is none and read_file(locked_file) == result(1, 10)
    expect read_file("out/published/a") == result(2, 10)
    move_file("out/published/a", "kept/later")
    wait(1m)
    expect read_file("out/published/a") == result(1, 10) and read_file(locked_file) is none
  })
}
