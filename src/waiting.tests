// Releases that wait for a raise. These tests run the real main on a simulated machine.
import file_details
import json
import server/scenarios {
  CommandResult, HostProcess, main_host, read_file, remove_file, run_command, wait, write_file,
}
import ./samples { census_budget, census_waits, digest, release }
import ./scene {
  audit, drop, ledger_entries, ledger_text, move_file, names_in, results_in, save_settings,
  set_mode, start, stop, story, with_folders,
}

with scenarios

// Its first two entries are the budgets of census and tax.
fn with_watcher(scene: fn(HostProcess)) {
  with_folders(() => {
    write_file("settings.json", census_waits(100))
    scene(start())
  })
}

fn status() -> List<Text> {
  printed = run_command("--status out")
  expect printed.exit_code == 0 and printed.stderr == ""
  printed.stdout.lines().map(line => "{line}")
}

// What the status says of census, after its name.
fn census_status() -> Text {
  status()[0].trim_prefix(`{"dataset":"census",`).trim_suffix("}")
}

fn member_names(entry: json.Doc) -> List<Text> {
  entry.root().entries().map(member => "{member.name}")
}

fn drop_five() {
  drop("a.csv", release(1, 60))
  drop("b.csv", release(2, 70))
  drop("c.csv", release(3, 50))
  drop("d.csv", release(4, 30))
  drop("e.csv", release(1, 101, "tax"))
}

const story_of_five: List<Text> = [
  "3 charged 000003-a.csv",
  "4 waiting 000004-b.csv",
  "5 waiting 000005-c.csv",
  "6 charged 000006-d.csv",
  "7 over_budget 000007-e.csv",
]

test "a listed dataset's release waits if it doesn't fit, in private and at no cost" {
  with_watcher(process => {
    drop_five()
    expect story() == story_of_five and audit() == 90
    expect names_in("out/waiting") == ["000004-b.csv", "000005-c.csv"]
    expect results_in("out/waiting") == [release(2, 70), release(3, 50)]
    expect member_names(ledger_entries()[3]) == member_names(ledger_entries()[6])
    expect process.stderr().count(`"msg":"waiting for a raise"`) == 2
    for contents in results_in("out/waiting") {
      expect not (ledger_text() + process.stderr()).contains(digest(contents))
    }

    expect status() == [
      `{"dataset":"census","budget":100,"total":90,"left":10,"waiting":2,"needs":210}`,
      `{"dataset":"tax","budget":100,"total":0,"left":100,"waiting":0,"needs":0}`,
    ]

    stop(process)
    expect start().exit_code() is none and story() == story_of_five
  })
}

test "a file in waiting/ isn't replaced by one whose entry calls for the same name" {
  with_watcher(_ => {
    for name in ["000003-a", "0000003-a"] { write_file("out/waiting/{name}", "mine") }
    drop("a", release(1, 150))
    expect story() == ["3 waiting 00000003-a"]
    expect results_in("out/waiting") == [release(1, 150), "mine", "mine"]
  })
}

test "the status is exact however large, ignores an unfinished line and changes nothing" {
  with_watcher(process => {
    for seed in [1, 2] { drop("a", release(seed, Int.max_value())) }
    expect census_status()
      == `"budget":100,"total":0,"left":100,"waiting":2,"needs":18446744073709551614`
    (whole, torn) = (status(), ledger_text() + `{"event":"rel`)
    stop(process)
    write_file("out/ledger.jsonl", torn)
    expect status() == whole and ledger_text() == torn
  })
}

test "the status counts an entry that only lacks its newline, and is empty for an empty ledger" {
  with_folders(() => {
    process = start()
    drop("a.csv", release(1, 60))
    stop(process)
    unfinished = "{ledger_text().trim_suffix("\n")}"
    write_file("out/ledger.jsonl", unfinished)
    expect status()
      == [`{"dataset":"census","budget":100,"total":60,"left":40,"waiting":0,"needs":60}`]
    expect ledger_text() == unfinished
    write_file("out/ledger.jsonl", "")
    expect status().is_empty()
  })
}

test "a query and seed count once toward what's needed, by their first file" {
  with_watcher(_ => {
    for spending in [150, 120, 190] { drop("a", release(1, spending)) }
    drop("a", release(1, 101).replace("query: q", "query: r"))
    expect census_status() == `"budget":100,"total":0,"left":100,"waiting":4,"needs":251`
  })
}

test "the status has each dataset that ever had a budget, in byte order" {
  with_watcher(_ => {
    write_file("settings.json", `{"budgets": {"é": 1, "a\"b": 2, "Z": 3}}`)
    drop("a", release(1, 10, "health"))
    expect status().map(line => "{line.cut_text(`,"total"`).0}") == [
      `{"dataset":"Z","budget":3`,
      `{"dataset":"a\"b","budget":2`,
      `{"dataset":"census","budget":0`,
      `{"dataset":"tax","budget":0`,
      `{"dataset":"é","budget":1`,
    ]
  })
}

test "the status of a missing or damaged ledger is only a message" {
  with_watcher(process => {
    stop(process)
    write_file("out/ledger.jsonl", ledger_text() + "a remark\n")
    for (folder, message) in [("out", "line 3 of the ledger is damaged"), ("new", "no such file")] {
      expect run_command("--status {folder}") is CommandResult { exit_code: 1, stdout: "", stderr }
        and stderr.starts_with("budget-watcher: ")
        and stderr.contains(message)
    }

    expect not main_host().edit_disk(disk => disk.is_folder("new"))
  })
}

table Removal {
  removed
  renamed
  folder_moved
  replaced_by_link
  replaced_by_folder
}

fn take_away(how: Removal) {
  match how {
    :removed => remove_file("out/waiting/000003-a")
    :renamed => move_file("out/waiting/000003-a", "out/waiting/later")
    :folder_moved => move_file("out/waiting", "kept/waiting")
    :replaced_by_link => {
      move_file("out/waiting/000003-a", "kept/a")
      main_host().run_function(() => {
        file_details.make_symlink("../../kept/a", "out/waiting/000003-a") catch e { panic("{e}") }
      })
    }
    :replaced_by_folder => {
      remove_file("out/waiting/000003-a")
      write_file("out/waiting/000003-a/b", "")
    }
  }
}

test "a file that's taken away is withdrawn once, within seconds or at the next start" {
  with_watcher(first => {
    drop("a", release(1, 150))
    is_stopped = each(true, false)
    if is_stopped { stop(first) }
    take_away(each(Removal.all))
    process = if is_stopped { start() } else { first }
    wait(2s)
    expect story() == ["3 waiting 000003-a", "4 withdrawn census, waited 3"]
    expect member_names(ledger_entries()[3]) == ["event", "number", "time", "dataset", "waited"]
    expect process.stderr().contains(`"msg":"withdrawn","dataset":"census","entry":4,"waited":3`)
    expect census_status() == `"budget":100,"total":0,"left":100,"waiting":0,"needs":0`

    drop("b", release(2, 150))
    stop(process)
    _ = start()
    expect story()[2..] == ["5 waiting 000005-b"]
    expect read_file("out/waiting/000005-b") == release(2, 150)
  })
}

test "a withdrawal is recorded even while the settings are broken" {
  with_watcher(_ => {
    drop("a", release(1, 150))
    write_file("settings.json", "[")
    take_away(:removed)
    wait(2s)
    expect story() == ["3 waiting 000003-a", "4 withdrawn census, waited 3"]
  })
}

test "a raise releases the files that then fit, and nothing from quarantine" {
  with_watcher(first => {
    drop_five()
    stop(first)
    process = start()
    save_settings(census_waits(140))
    expect story()[5..] == ["9 charged 000009-c.csv, waited 5"] and audit() == 140
    expect process.stderr().contains(`"charge":50,"total":140,"budget":140,"waited":5`)
    save_settings(census_waits(210))
    expect story()[6..] == ["11 charged 000011-b.csv, waited 4"] and audit() == 210
    expect names_in("out/waiting").is_empty()
    for (at, name, contents) in [(8, "c.csv", release(3, 50)), (10, "b.csv", release(2, 70))] {
      entry = ledger_entries()[at]
      expect entry.at("source").text() == "jobs/{name}"
      expect entry.at("sha256").text() == digest(contents)
      expect read_file("out/published/{entry.at("file").text()}") == contents
    }

    save_settings(`{"budgets": {"census": 210, "tax": 200}, "wait": ["census", "tax"]}`)
    expect story().size == 7 and names_in("out/published").size == 4
    expect results_in("out/quarantine") == [release(1, 101, "tax")]
  })
}

test "a raise while the watcher is stopped goes to a waiting file before an older arrival" {
  with_watcher(process => {
    drop("a", release(1, 60))
    drop("b", release(2, 50))
    stop(process)
    main_host().edit_disk(disk => {
      now = disk.time
      disk.time -= (365 * 24h).micros() * 1000
      disk.write_file("jobs/c", release(3, 45))
      disk.time = now
    })

    save_settings(census_waits(110))
    _ = start()
    expect story()[2..] == ["6 charged 000006-b, waited 4", "7 waiting 000007-c"]
    expect census_status() == `"budget":110,"total":110,"left":0,"waiting":1,"needs":155`
  })
}

test "a file is due once its query and seed have been charged for another" {
  with_watcher(_ => {
    drop("a", release(1, 150))
    drop("b", release(1, 150))
    drop("c", release(1, 150).replace("1204", "1205"))
    expect census_status() == `"budget":100,"total":0,"left":100,"waiting":3,"needs":150`
    save_settings(census_waits(150))
    expect story()[3..] == [
      "7 charged 000007-a, waited 3",
      "8 duplicate 000008-b, waited 4",
      "9 conflict 000009-c, waited 5",
    ]

    expect names_in("out/quarantine") == ["000009-c", "000009-c.note"]
    drop("d", release(2, 20))
    save_settings(census_waits(160))
    expect story()[6..] == ["10 waiting 000010-d"]
    drop("e", release(2, 10))
    expect story()[7..] == ["12 charged 000012-e", "13 conflict 000013-d, waited 10"]
    expect audit() == 160 and names_in("out/waiting").is_empty()
  })
}

test "a due file is judged as it now is, and one that was withdrawn is left alone" {
  with_watcher(process => {
    drop("a", release(1, 150))
    drop("b", release(2, 120))
    drop("c", release(3, 200))
    expect census_status().ends_with(`"waiting":3,"needs":470`)
    move_file("out/waiting/000003-a", "kept/a")
    wait(2s)
    expect census_status().ends_with(`"waiting":2,"needs":320`)
    move_file("kept/a", "out/waiting/000003-a")
    write_file("out/waiting/20270107-todo.txt", "ask for more")
    write_file("out/waiting/000005-c", release(3, 200) + release(4, 1))
    stop(process)
    _ = start()
    save_settings(census_waits(1000))
    expect story()[3..] == [
      "6 withdrawn census, waited 3",
      "8 charged 000008-b, waited 4",
      "9 malformed 000009-c, waited 5",
    ]

    expect ledger_entries()[8].at("problem").text() == "the file has more than one header"
    expect census_status() == `"budget":1000,"total":120,"left":880,"waiting":0,"needs":120`
    expect names_in("out/waiting") == ["000003-a", "20270107-todo.txt"] and audit() == 120
    expect results_in("out/waiting") == [release(1, 150), "ask for more"]
  })
}

test "nothing is due while the settings are invalid, and all is once its dataset is off the list" {
  with_watcher(process => {
    drop("a", release(1, 150))
    save_settings(`{"budgets": {"census": 200}, "wait": ["census", "health"]}`)
    expect process.stderr().lines().any(line => line.contains("paused") and line.contains("health"))
    expect story() == ["3 waiting 000003-a"] and names_in("out/waiting") == ["000003-a"]
    save_settings(census_budget(100))
    expect story()[1..] == ["5 over_budget 000005-a, waited 3"] and audit() == 0
    expect names_in("out/quarantine") == ["000005-a", "000005-a.note"]
  })
}

test "a file that has been edited to spend more waits again, under one number" {
  with_watcher(_ => {
    drop("2-a", release(1, 150))
    write_file("out/waiting/000003-2-a", release(1, 160))
    save_settings(census_waits(150))
    expect names_in("out/waiting") == ["000005-2-a"]
    save_settings(census_waits(160))
    expect story()[1..] == ["5 waiting 000005-2-a, waited 3", "7 charged 000007-2-a, waited 5"]
    expect ledger_entries()[6].at("source").text() == "jobs/2-a" and audit() == 160
  })
}

test "a copy that's put under a judged file's old name is left alone by a restart" {
  with_watcher(process => {
    drop("a", release(1, 150))
    save_settings(census_waits(150))
    write_file("out/waiting/000003-a", release(1, 150))
    stop(process)
    _ = start()
    expect story().size == 2 and names_in("out/waiting") == ["000003-a"]
  })
}

test "a due file that can't be read holds up the others, until it's mended or withdrawn" {
  with_watcher(process => {
    drop("a", release(1, 150))
    drop("b", release(2, 150))
    set_mode("out/waiting/000003-a", 0)
    save_settings(census_waits(200))
    drop("c", release(3, 10))
    wait(10s)
    expect story().size == 2 and names_in("out/waiting") == ["000003-a", "000004-b"]
    expect process.stderr().count("can't take a due file yet") == 1
    is_mended = each(true, false)
    if is_mended { set_mode("out/waiting/000003-a", 0o600) } else { take_away(:removed) }
    wait(3s)
    expect story()[2..].join("; ")
      == if is_mended {
        "6 charged 000006-a, waited 3; 7 charged 000007-c"
      } else {
        "6 withdrawn census, waited 3; 7 charged 000007-b, waited 4; 8 charged 000008-c"
      }
  })
}
