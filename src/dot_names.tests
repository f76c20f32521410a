// Dot names in a job folder. These tests run the real main on a simulated machine.
import server/scenarios { read_file, wait, write_file }
import ./samples { result }
import ./scene { audit, ledger_entries, move_file, names_in, start_watcher, with_folders }

with scenarios

test "results whose dot names begin like the watcher's are left alone until they're renamed" {
  with_folders(() => {
    first = start_watcher(settle: 2s)
    names = ["budget-watcher-test-jan.csv", "budget-watcher-test-feb.csv"]
    for at, name in names { write_file("jobs/.{name}", result(at + 1, 10)) }
    wait(5s)
    first.signal(:term)
    expect first.wait_for_exit(1s) == 0
    _ = start_watcher(settle: 2s)
    wait(5s)
    expect ledger_entries().size == 1
    for at, name in names {
      expect read_file("jobs/.{name}") == result(at + 1, 10)
      move_file("jobs/.{name}", "jobs/{name}")
      wait(3s)
    }

    expect names_in("out/published") == ["000002-{names[0]}", "000003-{names[1]}"]
    expect audit() == 20
  })
}
