// The rules, checked on the real main under crashes and under races.
import sim
import tasks
import server/scenarios { becomes_true, main_host, read_file, remove_file, wait, write_file }
import ./samples { census_waits, result }
import ./scene {
  are_job_folders_empty, audit, expect_nothing_left, kill, launch, ledger_entries, names_in,
  new_ledger_warnings, results_in, start, try_start, with_folders,
}

with scenarios

fn delivered() -> List<Text> {
  (results_in("out/published") + results_in("out/quarantine")).sorted()
}

test "whatever fails, each file is delivered once and each release is charged once" {
  with_folders(() => {
    write_file("jobs/a", result(1, 60))
    write_file("jobs/b/copy", result(1, 60))
    write_file("more/c", result(2, 60))
    first = simulate(() => try_start())

    kill(first)
    _ = audit()
    _ = launch()
    wait(2s)
    expect audit() == 60
    expect delivered() == [result(1, 60), result(1, 60), result(2, 60)]
    expect_nothing_left()
  })
}

test "jobs that drop results at the same time can't overspend" {
  with_folders(() => {
    _ = launch()
    simulate(only: [], () => {
      _ = tasks.map_index(6, job => {
        wait(100ms * job)
        write_file("jobs/{job}", result(job, 30))
        write_file("more/{job}", result(job, 30))
      })

      expect becomes_true(2m, () => delivered().size == 12 and are_job_folders_empty())
    })

    expect audit() == 90 and results_in("out/published").size == 6
    expect_nothing_left()
  })
}

test "a result that takes the name of an earlier one is never lost, whenever it arrives" {
  with_folders(() => {
    write_file("jobs/a", result(1, 10))
    operation = each(1..=200)
    (_, was_replaced) = sim.pause_at_file_operation(
      operation,
      1m,
      () => {
        _ = launch()
        wait(600ms)
      },
      _ => main_host().edit_disk(disk => {
        is_taken = not disk.files.has("jobs/a")
        disk.write_file("jobs/a", result(2, 10))
        not is_taken
      }),
    )

    if operation == 200 { expect was_replaced is none }  // So no operation was left out.
    wait(2s)
    expect delivered() == match was_replaced {
      none => [result(1, 10)]
      some(true) => [result(2, 10)]
      some(false) => [result(1, 10), result(2, 10)]
    }

    expect audit() == 10 * delivered().size
    expect_nothing_left()
  })
}

test "a signal lets the file in hand reach its destination, whenever it arrives" {
  with_folders(() => {
    process = start()
    write_file("jobs/a", result(1, 10))
    operation = each(1..=150)
    (_, signaled) =
      sim.pause_at_file_operation(operation, 1m, () => wait(300ms), _ => process.signal(:term))
    if operation == 150 { expect signaled is none }  // So no operation was left out.
    if signaled is none { process.signal(:term) }
    expect process.wait_for_exit(1s) == 0

    // It either hadn't touched the file, or it finished with it.
    if read_file("jobs/a") is not none {
      expect delivered().is_empty() and audit() == 0
    } else {
      expect delivered() == [result(1, 10)] and audit() == 10
      expect_nothing_left()
    }
  })
}

test "a file that found the disk full is taken within a minute of there being room" {
  with_folders(() => {
    _ = start()
    contents = result(1, 10) + "x".repeat(100_000)
    write_file("jobs/a", contents)
    main_host().edit_disk(disk => { disk.free_bytes = 50_000 })
    wait(5s)
    expect audit() == 0
    main_host().edit_disk(disk => { disk.free_bytes = 1_000_000 })
    wait(1m)
    expect delivered() == [contents] and audit() == 10
    expect_nothing_left()
  })
}

test "whichever call fails once, the watcher either stops or goes on to take every result" {
  with_folders(() => {
    write_file("jobs/run/early", result(1, 10))
    call = each(0..=400)
    main_host().edit_disk(disk => { disk.failing_calls = [call] })
    process = launch()
    wait(300ms)
    has_failed = main_host().edit_disk(disk => disk.failing_calls.is_empty())
    if call == 400 { expect not has_failed }  // So no call was left out.
    main_host().edit_disk(disk => disk.failing_calls.clear())
    if process.exit_code() is some(code) {
      expect code == 1
      _ = launch()
    }

    expect becomes_true(62s, () => not delivered().is_empty())
    wait(1s)
    expect delivered() == [result(1, 10)] and audit() == 10
    expect_nothing_left()
  })
}

test "a new ledger never has an entry before its warning, so no kill can lose that" {
  with_folders(() => {
    operation = each(1..=200)
    (process, was_killed) = sim.pause_at_file_operation(
      operation,
      1m,
      () => {
        started = launch()
        wait(100ms)
        started
      },
      caller => sim.kill(caller),
    )

    // So none was left out.
    if operation == 200 { expect was_killed is none and ledger_entries().size == 1 }
    expect ledger_entries().is_empty() or new_ledger_warnings(process) == 1
  })
}

// Leaves these seeds waiting to spend 101 each, from entry 3 on, with the watcher stopped.
fn leave_waiting(seeds: [Int]) {
  write_file("settings.json", census_waits(100))
  for seed in seeds { write_file("jobs/{seed}", result(seed, 101)) }
  process = start()
  kill(process)
}

fn count_withdrawals() -> Int {
  ledger_entries().count(entry => entry.at("event").text() == "withdrawn")
}

// Seed 4 is in a job folder, and would fit if it came first.
fn raise_for_two_of_three() {
  leave_waiting([1, 2, 3])
  write_file("jobs/4", result(4, 1))
  write_file("settings.json", census_waits(202))
}

fn expect_two_of_three_released() {
  expect audit() == 202 and count_withdrawals() == 0
  expect delivered() == [result(1, 101), result(2, 101)]
  expect names_in("out/published") == ["000007-1", "000008-2"]
  expect names_in("out/waiting") == ["000005-3", "000009-4"]
  expect results_in("out/waiting") == [result(3, 101), result(4, 1)]
  expect_nothing_left()
}

test "whatever fails, a raise goes to the waiting files once and in order" {
  with_folders(() => {
    raise_for_two_of_three()
    kill(simulate(() => try_start()))

    _ = audit()
    _ = launch()
    wait(2s)
    expect_two_of_three_released()
  })
}

test "no single failed call withdraws a waiting file, or lets another go before it" {
  with_folders(() => {
    raise_for_two_of_three()
    call = each(0..=500)
    main_host().edit_disk(disk => { disk.failing_calls = [call] })
    process = launch()
    wait(300ms)
    has_failed = main_host().edit_disk(disk => disk.failing_calls.is_empty())
    if call == 500 { expect not has_failed }  // So no call was left out.
    main_host().edit_disk(disk => disk.failing_calls.clear())
    if process.exit_code() is some(code) {
      expect code == 1
      _ = launch()
    }

    expect becomes_true(65s, () => are_job_folders_empty())
    expect_two_of_three_released()
  })
}

test "an operator who moves a due file away either withdraws it or finds it gone" {
  with_folders(() => {
    leave_waiting([1])
    process = start()
    write_file("settings.json", census_waits(101))
    operation = each(1..=150)
    (_, was_moved) = sim.pause_at_file_operation(
      operation,
      1m,
      () => wait(300ms),
      _ => main_host()
        .edit_disk(disk => disk.files.swap_remove("out/waiting/000003-1") is not none),
    )

    if operation == 150 { expect was_moved is none }  // So no operation was left out.
    wait(2s)
    expect (count_withdrawals(), audit(), delivered().size)
      == if was_moved == true { (1, 0, 0) } else { (0, 101, 1) }
    expect names_in("out/waiting").is_empty() and process.exit_code() is none
  })
}

test "a raise that comes amid racing jobs goes to the waiting file before any later arrival" {
  with_folders(() => {
    leave_waiting([1])
    _ = launch()
    simulate(only: [], () => {
      _ = tasks.map_index(7, job => {
        wait(100ms * job)
        if job == 3 { write_file("settings.json", census_waits(107)) }
        if job != 3 { write_file("jobs/{job}", result(10 + job, 1)) }
      })

      expect becomes_true(2m, () => delivered().size == 7 and are_job_folders_empty())
    })

    raised = ledger_entries().filter(entry => entry.at("budget").int() == 107)
    expect raised[1].at("waited").opt_int() == 3 and audit() == 107
  })
}

test "whatever fails, results with plain names are each delivered once, and none replaces another" {
  with_folders(() => {
    write_file("jobs/a", result(1, 40))
    write_file("jobs/20270107-b", result(1, 40))
    write_file("more/a", result(2, 40))
    kill(simulate(() => try_start(plain_names: true)))

    _ = audit()
    _ = launch(plain_names: true)
    wait(2s)
    expect audit() == 80 and delivered() == [result(1, 40), result(1, 40), result(2, 40)]
    expect names_in("out/published")[1..] == ["20270107-b", "a"]
    expect_nothing_left()
  })
}

test "jobs that race for one plain name lose nothing" {
  with_folders(() => {
    _ = launch(plain_names: true)
    simulate(only: [], () => {
      _ = tasks.map_index(6, job => {
        wait(100ms * job)
        write_file("jobs/{job}/a", result(job, 30))
      })

      expect becomes_true(2m, () => delivered().size == 6 and are_job_folders_empty())
    })

    expect audit() == 90 and results_in("out/published").size == 3
    expect read_file("out/published/a") is not none
    expect_nothing_left()
  })
}

test "a file that an operator saves under a result's name is never replaced, whenever it arrives" {
  with_folders(() => {
    process = start(plain_names: true)
    write_file("jobs/a", result(1, 10))
    operation = each(1..=200)
    (_, was_saved) = sim.pause_at_file_operation(
      operation,
      1m,
      () => wait(300ms),
      _ => main_host().edit_disk(disk => {
        is_free = not disk.files.has("out/published/a")
        if is_free { disk.write_file("out/published/a", "mine") }
        is_free
      }),
    )

    if operation == 200 { expect was_saved is none }  // So no operation was left out.
    wait(1s)
    if was_saved == true {
      expect read_file("out/published/a") == "mine"
      remove_file("out/published/a")
    }

    // It only stops if the name was taken after it was chosen.
    if process.exit_code() is some(code) {
      expect code == 1 and was_saved == true
      _ = start()
    }

    expect audit() == 10 and delivered() == [result(1, 10)]
    expect_nothing_left()
  })
}
