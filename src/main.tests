// These tests run the real main on a simulated machine.
import server/scenarios { read_file, remove_file, run_command, wait, write_file }
import ./samples { census_budget, release, result }
import ./scene {
  audit, drop, kill, launch, ledger_entries, result_names, save_settings, set_mode, start, stop,
  story, usual_settle, warnings, with_folders, write_and_settle,
}

with scenarios

const arguments = "--settings settings.json --output out --jobs jobs --jobs more"

test "a copy is free, a rerun is charged, and an overspend waits in quarantine for a raise" {
  with_folders(() => {
    process = start(usual_settle)
    write_and_settle("jobs/a.csv", result(1, 40))
    write_and_settle("more/deep/down/copy.csv", result(1, 40))
    write_and_settle("jobs/a.csv", result(2, 40))
    write_and_settle("jobs/a.csv", result(3, 40))
    expect read_file("out/published/000002-a.csv") == result(1, 40)
    expect read_file("out/published/000003-copy.csv") == result(1, 40)
    expect read_file("out/published/000004-a.csv") == result(2, 40)
    expect read_file("jobs/a.csv") is none

    write_and_settle("settings.json", census_budget(120))
    expect read_file("out/quarantine/000005-a.csv") == result(3, 40)
    remove_file("out/quarantine/000005-a.csv")
    write_and_settle("jobs/again.csv", result(3, 40))
    expect read_file("out/published/000007-again.csv") == result(3, 40)
    expect process.stderr().contains(`"entry":7,"spending":40,"charge":40,"total":120,"budget":120`)

    stop(process)
  })
}

test "seeds are compared exactly, apart from the spaces around them" {
  with_folders(() => {
    _ = start()
    drop("a.csv", release(7, 10))
    drop("b.csv", release(7, 10).replace("seed: 7", "seed: 007"))
    expect story() == ["2 charged 000002-a.csv", "3 charged 000003-b.csv"] and audit() == 20
    spaced = release(7, 10).replace("seed: 7", each("seed:   7", "  seed: 7"))
    drop("c.csv", spaced)
    expect story()[2..] == ["4 conflict 000004-c.csv"] and audit() == 20
    expect read_file("out/quarantine/000004-c.csv") == spaced
  })
}

test "a budget that's lowered below its total stops there, and a copy is still free" {
  with_folders(() => {
    process = start()
    drop("a.csv", release(1, 60))
    save_settings(census_budget(10))
    lowered = ledger_entries()[2]
    expect lowered.at("total").int() == 60 and lowered.at("budget").int() == 60
    drop("b.csv", release(1, 60))
    drop("c.csv", release(2, 1))
    expect story()[1..] == ["4 duplicate 000004-b.csv", "5 over_budget 000005-c.csv"]
    message = "the settings allow less than has been charged, so the budget stops at the total"
    expect warnings(process, message) is [warning] and warning.contains(`"wanted":10,"total":60`)
  })
}

test "SIGTERM, SIGINT and SIGHUP each stop the watcher cleanly" {
  with_folders(() => {
    process = start()
    drop("a.csv", release(1, 10))
    process.signal(each(:term, :int, :hup))
    expect process.wait_for_exit(1s) == 0 and audit() == 10
    log = process.stderr()
    expect log.lines().last() is some(line) and line.contains(`"level":"info","msg":"stopped"`)
  })
}

test "results wait while the settings are broken" {
  with_folders(() => {
    process = start(usual_settle)
    write_and_settle("settings.json", `{"budgets": {"census": 10`)
    write_and_settle("jobs/a", result(1, 40))
    expect read_file("jobs/a") is not none and process.stderr().count("paused") == 1
    write_and_settle("settings.json", census_budget(10))
    expect read_file("out/quarantine/000003-a") is not none
  })
}

test "the oldest result gets the budget" {
  with_folders(() => {
    write_and_settle("more/z", result(1, 60))
    write_and_settle("jobs/a", result(2, 60))
    _ = start(usual_settle)
    wait(2s)
    expect read_file("out/published/000002-z") is not none
    expect read_file("out/quarantine/000003-a") is not none
  })
}

fn expect_refusal(command: Str, exit_code: Int, message: Str) {
  refusal = run_command(command)
  expect refusal.exit_code == exit_code and refusal.stderr.contains(message)
}

test "folders that overlap, or are missing, are refused" {
  with_folders(() => {
    expect_refusal("--settings settings.json --output jobs/out --jobs jobs", 2, "overlap")
    expect_refusal("--settings settings.json --output out --jobs out/published", 2, "overlap")
    expect_refusal("--settings settings.json --output out --jobs jobs --jobs ./jobs", 2, "overlap")
    expect_refusal("--settings jobs/.keep --output out --jobs jobs", 2, "the settings file is in")
    expect_refusal("--settings settings.json --output out", 2, "--jobs")
    expect_refusal(
      "--settings settings.json --output out --jobs nowhere",
      1,
      "no such file or folder",
    )
    expect_refusal(
      "--settings nothing.json --output out --jobs jobs",
      1,
      "the settings can't be used",
    )
  })
}

test "the status takes no other option, and the watcher needs its three" {
  with_folders(() => {
    for other in ["--jobs jobs", "--settings settings.json", "--output out", "--settle 2s"] {
      expect_refusal("--status out {other}", 2, "--status takes no other option")
    }

    expect_refusal("--output out --jobs jobs", 2, "--settings is needed")
    expect_refusal("--settings settings.json --jobs jobs", 2, "--output is needed")
    expect_refusal("{arguments} --settle=-1s", 2, "--settle")
  })
}

test "a second watcher is refused" {
  with_folders(() => {
    _ = start(usual_settle)
    expect_refusal(arguments, 1, "another watcher is using the ledger")
  })
}

// Some of these look a little like the watcher's own.
const other_names: List<Text> = [
  "a", ".hidden", "1-intro", "202701-notes", "20270107-notes", "old/000002-a",
]

test "what the watcher didn't put in its output folder outlasts a run and a restart" {
  folder = each("out", "out/work", "out/published", "out/quarantine")
  with_folders(() => {
    process = start(usual_settle)
    for name in other_names { write_file("{folder}/{name}", name) }
    write_and_settle("jobs/a", result(1, 60))
    write_and_settle("jobs/a", result(2, 60))
    stop(process)

    // A delivered name that's numbered beyond the ledger's end is a reason not to start.
    again = launch(usual_settle)
    wait(3s)
    expect again.exit_code() == if folder is "out" | "out/work" { none } else { 1 }
    for name in other_names { expect read_file("{folder}/{name}") == name }
  })
}

// It's as if the job had locked its folder while the watcher was copying this file.
const locked_file = "jobs/run/.budget-watcher-0123456789abcdef-a"

test "an original that can't be removed doesn't stop the watcher, and isn't judged again" {
  with_folders(() => {
    write_file(locked_file, result(1, 60))
    set_mode("jobs/run", 0o500)
    process = start(usual_settle)
    wait(2s)
    write_and_settle("jobs/b", result(2, 10))
    expect process.exit_code() is none and read_file("out/published/000003-b") is not none

    set_mode("jobs/run", 0o700)
    wait(1m)
    expect read_file(locked_file) is none
    expect result_names("out/published") == ["000002-a", "000003-b"]
  })
}

test "a quarantined file isn't charged because a restart couldn't see its original" {
  with_folders(() => {
    write_file(locked_file, result(1, 150))
    set_mode("jobs/run", 0o500)
    process = start(usual_settle)
    wait(2s)
    kill(process)

    set_mode("jobs/run", 0)
    write_file("settings.json", census_budget(200))
    _ = start(usual_settle)
    set_mode("jobs/run", 0o700)
    wait(2m)
    expect result_names("out/quarantine") == ["000002-a"] and audit() == 0
    expect read_file(locked_file) is none
  })
}

test "a file in published/ isn't replaced by one whose entry calls for the same name" {
  with_folders(() => {
    _ = start(usual_settle)
    strays = ["000002-a", "0000002-a", "000003-b"]
    for name in strays { write_file("out/published/{name}", "mine") }
    write_and_settle("jobs/a", result(1, 60))
    write_and_settle("jobs/b", result(2, 60))
    for name in strays { expect read_file("out/published/{name}") == "mine" }
    expect read_file("out/published/00000002-a") == result(1, 60)
    expect ledger_entries()[1].at("file").text() == "00000002-a"
    expect result_names("out/quarantine") == ["000003-b"]
  })
}
