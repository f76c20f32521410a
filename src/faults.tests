// The rules, checked on the real main against a model of the spec, under crashes and under races.
import json
import sim
import tasks
import server/scenarios {
  HostProcess, becomes_true, main_host, read_file, start_command, wait, write_file,
}
import ./main
import ./samples { census_budget, result }

with scenarios

fn with_folders(scene: fn()) {
  files = [("settings.json", census_budget(100).bytes), ("jobs/.keep", []), ("more/.keep", [])]
  scenarios.run(main.main, autostart: false, files: files, scene)
}

fn start_watcher() -> HostProcess {
  start_command("--settings settings.json --output out --jobs jobs --jobs more --settle 0s")
}

// The names of the files below a folder.
fn names_in(folder: Str) -> List<Text> {
  paths = main_host().edit_disk(disk => disk.files.keys())
  paths.filter_map(path => path.strip_prefix("{folder}/").map(name => "{name}")).sorted()
}

// The contents of the results in a folder, in the order of their entries.
fn results_in(folder: Str) -> List<Text> {
  names = names_in(folder).filter(name => not name.ends_with(".note") and not name.starts_with("."))
  names.map(name => read_file("{folder}/{name}") else panic("it was listed"))
}

fn delivered() -> List<Text> {
  (results_in("out/published") + results_in("out/quarantine")).sorted()
}

// Reads the ledger as an auditor would, without the program's code, and returns the total charge.
// This has to pass at any moment, even straight after a crash.
fn audit() -> Int {
  (whole_lines, _) = (read_file("out/ledger.jsonl") else "").cut_last('\n')
  var total = 0, charges = Map<Text, Int>(), paid = Set<Text>()
  for line in whole_lines.lines() {
    entry = json.parse(line) catch _ { continue }
    total += entry.at("charge").opt_int() else 0
    expect total == entry.at("total").int() and total <= entry.at("budget").int()
    file = entry.at("file").opt_text() else continue
    charges[file] = entry.at("charge").int()
    if charges[file] > 0 {
      expect paid.add(result(entry.at("seed").text().to_int() else 0, charges[file]))
    }
  }

  for name in names_in("out/published") { expect charges.has(name) }
  for contents in results_in("out/published") { expect paid.has(contents) }
  for name in names_in("out/quarantine") {
    if name.ends_with(".note") or name.starts_with(".") { continue }
    expect charges.get(name) == 0 and read_file("out/quarantine/{name}.note") is not none
  }

  total
}

fn expect_nothing_left() {
  expect names_in("jobs") == [".keep"] and names_in("more") == [".keep"]
  expect names_in("out/work").is_empty()
}

type Seed = Int where 1 <= it <= 4
type Amount = Int where 1 <= it <= 3
type Step = drop(Seed, Amount) | set_budget(Amount) | restart
type Steps = List<Step> where it.size <= 12

test "matches a plain model of the spec" (steps: Steps) {
  with_folders(() => {
    var process = start_watcher(), budget = 100, total = 0, seeds = Set<Int>()
    var published = List<Text>(), quarantined = List<Text>()
    for step in steps {
      match step {
        :drop(seed, amount) => {
          spending = amount * 25
          contents = result(seed, spending)
          write_file("jobs/result.csv", contents)
          if published.has(contents) {
            published.push(contents)
          } else if seeds.has(seed) or total + spending > budget {
            quarantined.push(contents)
          } else {
            seeds.add(seed)
            total += spending
            published.push(contents)
          }
        }
        :set_budget(amount) => {
          budget = amount * 50
          write_file("settings.json", census_budget(budget))
        }
        :restart => {
          process.signal(:kill)
          _ = process.wait_for_exit(1s)
          process = start_watcher()
        }
      }

      wait(1s)
    }

    expect results_in("out/published") == published and results_in("out/quarantine") == quarantined
    expect audit() == total
    expect_nothing_left()
  })
}

test "whatever fails, each file is delivered once and each release is charged once" {
  with_folders(() => {
    write_file("jobs/a", result(1, 60))
    write_file("jobs/b/copy", result(1, 60))
    write_file("more/c", result(2, 60))
    first = simulate(() => {
      process = start_watcher()
      wait(1s)
      process
    })

    first.signal(:kill)
    _ = first.wait_for_exit(1s)
    _ = audit()
    _ = start_watcher()
    wait(2s)
    expect audit() == 60
    expect delivered() == [result(1, 60), result(1, 60), result(2, 60)]
    expect_nothing_left()
  })
}

test "jobs that drop results at the same time can't overspend" {
  with_folders(() => {
    _ = start_watcher()
    simulate(only: [], () => {
      _ = tasks.map_index(6, job => {
        wait(100ms * job)
        write_file("jobs/{job}", result(job, 30))
        write_file("more/{job}", result(job, 30))
      })

      expect becomes_true(2m, () => delivered().size == 12)
    })

    expect audit() == 90 and results_in("out/published").size == 6
    expect_nothing_left()
  })
}

test "a result that takes the name of an earlier one is never lost, whenever it arrives" {
  with_folders(() => {
    write_file("jobs/a", result(1, 10))
    operation = each(1..=200)
    (_, was_replaced) = sim.pause_at_file_operation(
      operation,
      1m,
      () => {
        _ = start_watcher()
        wait(600ms)
      },
      _ => main_host().edit_disk(disk => {
        is_taken = not disk.files.has("jobs/a")
        disk.write_file("jobs/a", result(2, 10))
        not is_taken
      }),
    )

    if operation == 200 { expect was_replaced is none }  // So no operation was left out.
    wait(2s)
    expect delivered() == match was_replaced {
      none => [result(1, 10)]
      some(true) => [result(2, 10)]
      some(false) => [result(1, 10), result(2, 10)]
    }

    expect audit() == 10 * delivered().size
    expect_nothing_left()
  })
}
