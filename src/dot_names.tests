// Dot names in a job folder. These tests run the real main on a simulated machine.
import server/scenarios { read_file, wait, write_file }
import ./samples { result }
import ./scene { audit, launch, ledger_entries, move_file, names_in, start, stop, with_folders }

with scenarios

test "results whose dot names begin like the watcher's are left alone until they're renamed" {
  with_folders(() => {
    first = launch(settle: 2s)
    names = ["budget-watcher-test-jan.csv", "budget-watcher-test-feb.csv"]
    for at, name in names { write_file("jobs/.{name}", result(at + 1, 10)) }
    wait(5s)
    stop(first)
    _ = launch(settle: 2s)
    wait(5s)
    expect ledger_entries().size == 1
    for at, name in names {
      expect read_file("jobs/.{name}") == result(at + 1, 10)
      move_file("jobs/.{name}", "jobs/{name}")
      wait(3s)
    }

    expect names_in("out/published") == ["000002-{names[0]}", "000003-{names[1]}"]
    expect audit() == 20
  })
}

// The form that README.md gives.
fn has_own_form(name: Str) -> Bool {
  name.size >= 33
    and name.bytes[..16] == ".budget-watcher-".bytes
    and name.bytes[16..32].all(byte => "0123456789abcdef".has(byte))
    and name.bytes[32] == '-'
}

table Filling | text: Str {
  nothing     | ""
  digit       | "7"
  hex_letter  | "f"
  capital     | "F"
  letter      | "g"
  dash        | "-"
  sign        | "+"
  not_ascii   | "é"
}

type Position = Int where 1 <= it <= 33

// Changes one of the watcher's own names, anywhere after its dot.
data Slip { at: Position, replaces: Bool, filling: Filling }

fn Slip.name(self) -> Text {
  own = ".budget-watcher-0123456789abcdef-a.csv".bytes
  rest = own[@at + if @replaces { 1 } else { 0 }..]
  concat([own[..@at], @filling.text, rest]).utf8_lossy()
}

test "a dot name is only touched if it's a file's, and has the watcher's own form" (
  slip: Slip,
  is_folder: Bool,
  is_there_first: Bool,
) {
  with_folders(() => {
    path = "jobs/run/{slip.name()}{if is_folder { "/b.csv" } else { "" }}"
    if is_there_first { write_file(path, result(1, 10)) }
    _ = start()
    if not is_there_first { write_file(path, result(1, 10)) }
    wait(1s)
    if has_own_form(slip.name()) and not is_folder {
      expect read_file(path) is none and audit() == 10
    } else {
      expect read_file(path) == result(1, 10) and ledger_entries().size == 1
    }
  })
}
