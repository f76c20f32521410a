// Results that are published under their own names. These tests run the real main on a simulated
// machine.
import file_details
import server/scenarios {
  CommandResult, main_host, read_file, remove_file, run_command, wait, write_file,
}
import ./samples { census_budget, release }
import ./scene {
  audit, drop, expect_nothing_left, move_file, names_in, restart, save_settings, set_mode, start,
  story, with_folders,
}

with scenarios

fn published(name: Str) -> Text? { read_file("out/published/{name}") }

test "results are published under their own names, and refused ones keep their numbers" {
  with_folders(() => {
    _ = start(plain_names: true)
    drop("counts-jan.csv", release(1, 60))
    expect story() == ["2 charged counts-jan.csv"] and audit() == 60
    expect names_in("out/published") == ["counts-jan.csv"]
    expect published("counts-jan.csv") == release(1, 60)
    expect_nothing_left()

    drop("north/copy of counts.csv", release(1, 60))
    expect story()[1..] == ["3 duplicate copy of counts.csv"] and audit() == 60
    expect names_in("out/published") == ["copy of counts.csv", "counts-jan.csv"]
    expect not main_host().edit_disk(disk => disk.is_folder("out/published/north"))

    drop("big.csv", release(2, 70))
    drop("junk.txt", "hello\n")
    expect story()[2..] == ["4 over_budget 000004-big.csv", "5 malformed 000005-junk.txt"]
    expect names_in("out/quarantine")
      == ["000004-big.csv", "000004-big.csv.note", "000005-junk.txt", "000005-junk.txt.note"]
    expect names_in("out/published") == ["copy of counts.csv", "counts-jan.csv"] and audit() == 60
  })
}

test "a file that has waited is published under the name that it first had" {
  with_folders(() => {
    write_file("settings.json", `{"budgets": {"census": 100}, "wait": ["census"]}`)
    first = start()
    drop("rents-feb.csv", release(1, 150))
    _ = restart(first, plain_names: true)
    drop("wages.csv", release(2, 500))
    save_settings(`{"budgets": {"census": 150}, "wait": ["census"]}`)
    expect story() == [
      "2 waiting 000002-rents-feb.csv",
      "3 waiting 000003-wages.csv",
      "5 charged rents-feb.csv, waited 2",
    ]
    expect audit() == 150
    expect names_in("out/published") == ["rents-feb.csv"]
    expect names_in("out/waiting") == ["000003-wages.csv"]
  })
}

test "an output folder can be used with the option on one run and without it on the next" {
  with_folders(() => {
    first = start()
    drop("a.csv", release(1, 10))
    second = restart(first, plain_names: true)
    drop("b.csv", release(2, 10))
    _ = restart(second)
    drop("c.csv", release(3, 10))
    expect names_in("out/published") == ["000002-a.csv", "000004-c.csv", "b.csv"] and audit() == 30
  })
}

test "a long name is cut to its last 220 bytes" {
  with_folders(() => {
    _ = start(plain_names: true)
    drop("x".repeat(240) + ".csv", release(1, 10))
    expect names_in("out/published") == ["x".repeat(216) + ".csv"] and audit() == 10
  })
}

test "the help lists the option, and the status refuses it" {
  with_folders(() => {
    _ = start(plain_names: true)
    expect run_command("--help").stdout.contains("--plain-names")
    expect run_command("--status out --plain-names")
      is CommandResult { exit_code: 2, stdout: "", .. }
  })
}

test "a result whose name has other bytes keeps its number, until that name is free" {
  with_folders(() => {
    first = start(plain_names: true)
    drop("a.csv", release(1, 10))
    process = if each(true, false) { restart(first, plain_names: true) } else { first }
    drop("a.csv", release(2, 10))
    drop("south/a.csv", release(2, 10))
    drop("a.csv", release(1, 10))
    expect story() == [
      "2 charged a.csv",
      "3 charged 000003-a.csv",
      "4 duplicate 000004-a.csv",
      "5 duplicate a.csv",
    ]
    expect published("a.csv") == release(1, 10) and audit() == 20
    expect process.stderr().count(`name is taken, so it keeps its number","name":"a.csv"`) == 2

    remove_file("out/published/a.csv")
    drop("a.csv", release(3, 10))
    expect story()[4..] == ["6 charged a.csv"] and published("a.csv") == release(3, 10)
    expect_nothing_left()
  })
}

table Obstacle {
  file
  unreadable_copy
  folder
  broken_link
  link_to_copy
}

fn link(target: Path) {
  main_host().run_function(() => {
    file_details.make_symlink(target, "out/published/a") catch e { panic("{e}") }
  })
}

test "whatever an operator has put under a result's name stays there" {
  with_folders(() => {
    _ = start(plain_names: true)
    write_file("out/kept", release(1, 10))
    match each(Obstacle.all) {
      :file => write_file("out/published/a", "mine")
      :unreadable_copy => {
        write_file("out/published/a", release(1, 10))
        set_mode("out/published/a", 0)
      }
      :folder => write_file("out/published/a/b", "mine")
      :broken_link => link("nowhere")
      :link_to_copy => link("../kept")
    }

    drop("a", release(1, 10))
    expect story() == ["2 charged 000002-a"] and published("000002-a") == release(1, 10)
    expect_nothing_left()
  })
}

test "a name may be that of any entry's numbered file, and no result replaces another" {
  with_folders(() => {
    _ = start(plain_names: true)
    for seed, name in ["000002-a", "000004-b", "b", "000006-b", "b", "000007-c"] {
      drop(name, release(seed, 10))
    }

    expect story() == [
      "2 charged 000002-a",
      "3 charged 000004-b",
      "4 charged b",
      "5 charged 000006-b",
      "6 charged 0000006-b",
      "7 charged 000007-c",
    ]

    expect names_in("out/published").size == 6 and audit() == 60
    expect_nothing_left()
  })
}

test "a result that's dropped as if it were held, with a name that no file can have, is numbered" {
  name = each("", ".", "..")
  with_folders(() => {
    _ = start(plain_names: true)
    drop(".budget-watcher-0123456789abcdef-{name}", release(1, 10))
    expect story() == ["2 charged 000002-{name}"] and audit() == 10
    expect_nothing_left()
  })
}

test "a file that's moved back from quarantine keeps its old number, unless that's taken off" {
  name = each("000002-big.csv", "big.csv")
  with_folders(() => {
    process = start(plain_names: true)
    drop("big.csv", release(1, 150))
    save_settings(census_budget(200))
    move_file("out/quarantine/000002-big.csv", "jobs/{name}")
    wait(1s)
    expect story() == ["2 over_budget 000002-big.csv", "4 charged {name}"] and audit() == 150
    expect restart(process, plain_names: true).exit_code() is none
    expect names_in("out/published") == ["{name}"]
    expect names_in("out/quarantine") == ["000002-big.csv.note"]
  })
}
