import system { FakeDisk }

with Fs, Disk, FileInfo, FileControl = FakeDisk.new()

const receipt = Receipt { source: "jobs/a.csv", file: "a.csv", ticket: "01" }

fn census(seed: Str) -> Release {
  Release { dataset: "census", query: "count", seed, spending: 30 }
}

fn open() -> Ledger { Ledger.open(Output.open("out")) }

// Opens the ledger with a file in published/ under this entry's number.
fn open_after_delivery(number: Int) -> Ledger {
  io.save("out/published/{number.zero_pad(6)}-a.csv", "")
  open()
}

// Writes a budget of 100 and two charges of 30, and returns the ledger's text.
fn write_three_entries() -> Text {
  var ledger = open()
  _ = ledger.set_budget("census", 100)
  for seed in ["1", "2"] { _ = ledger.record_release(census(seed), "ab", receipt) }
  io.read_text("out/ledger.jsonl")
}

test "charges outlast a power cut" {
  _ = write_three_entries()
  Disk.restart(each(0..5))
  var ledger = open_after_delivery(3)
  expect ledger.journal.book.total("census") == 60 and ledger.next_number() == 4
  expect ledger.set_budget("census", 100) is none
  _ = ledger.record_release(census("1"), "ab", receipt)
  expect ledger.journal.book.total("census") == 60
}

test "a torn last line is dropped" {
  whole = write_three_entries()
  io.save(
    "out/ledger.jsonl",
    whole + each(`{"event":"rel`, "\u{0}\u{0}", "\u{0}\u{0}ket\":\"01\"}\n"),
  )
  expect open_after_delivery(3).next_number() == 4
  expect io.read_text("out/ledger.jsonl") == whole
}

test "a last entry that only lacks its newline is kept" {
  whole = write_three_entries()
  io.save("out/ledger.jsonl", whole.trim_end())
  expect open().journal.book.total("census") == 60
  expect io.read_text("out/ledger.jsonl") == whole
}

test "a damaged ledger is refused, and left as it is" {
  whole = write_three_entries()
  (damaged, line) = each(
    (whole.replace(`"budget":100`, `"budget":50`), 3),
    (whole.replace(`"spending":30`, `"spending":3`), 2),
    (whole.replace(`"number":2`, "\u{0}"), 2),
    (whole.replace(whole.lines()[1] + "\n", ""), 2),
    (whole.replace(`"sha256":"ab",`, ""), 2),
    (whole + "a remark\n", 4),
  )
  io.save("out/ledger.jsonl", damaged)
  expect open() fails e and e is Unusable(:damaged(at)) and at == line
  expect io.read_text("out/ledger.jsonl") == damaged
}

test "a ledger that has lost entries is refused" {
  _ = write_three_entries()
  evidence = lost_ledger.Evidence { number: 4, path: "out/published/000004-a.csv" }
  expect open_after_delivery(4) fails lost_ledger.EndsEarly { last_number: 3, evidence }
}

test "only one watcher can have the ledger" {
  _first = open()
  expect open() fails Unusable.in_use
}

test "nothing is recorded once someone has replaced the file" {
  var ledger = open()
  io.save("out/ledger.jsonl", "")
  expect ledger.set_budget("census", 100) fails io.Error { reason: :changed, .. }
}

test "after a failed write, a second try can't pass for a duplicate" {
  var ledger = open()
  _ = ledger.set_budget("census", 100)
  if each(true, false) { Fs.free_bytes = 0 } else { Fs.failing_syncs = 1 }
  expect ledger.record_release(census("1"), "ab", receipt) fails io.Error { .. }
  Fs.free_bytes = 1_000_000
  expect ledger.record_release(census("1"), "ab", receipt) fails Unusable.write_failed
}

test "an entry of any length or characters is read back" {
  seed = each("\u{1}".repeat(1 << 20), "a\nb\r\n\u{0}\"\\", "\u{feff}\u{2028}\u{ffff}\u{10ffff}")
  {
    var ledger = open()
    _ = ledger.set_budget("census", 100)
    _ = ledger.record_release(census(seed), "ab", receipt)
  }

  var ledger = open_after_delivery(2)
  _ = ledger.record_release(census(seed), "ab", receipt)
  expect ledger.journal.book.total("census") == 30
}
