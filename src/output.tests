import codec
import sha256
import system { FakeDisk }
import ./book { Release }
import ./entries { Receipt }
import ./header
import ./history { History }
import ./ledger { Ledger }
import ./naming

with Fs, Disk, FileInfo, FileControl = FakeDisk.new()

// Delivers a file a.csv that holds "abc", against a budget of 100.
fn deliver_spending(spending: book.Spending) -> Output {
  output = Output.open("out")
  var records = Ledger.open(output)
  _ = records.set_budget("census", 100)
  file = naming.delivered_name(records.next_number(), "a.csv")
  copied = output.work.copy_in(file, add => add("abc"))
  release = Release { dataset: "census", query: "count", seed: "1", spending }
  receipt = Receipt { source: "a.csv", file, ticket: "01" }
  output.deliver(records.record_release(release, copied.sha256(), receipt))
  expect io.list_names("out/work").is_empty()
  output
}

fn expect_evidence_of_entry_2(output: Output) {
  expect lost_ledger.check(output, History {}) fails e
    and e is lost_ledger.EndsEarly(loss)
    and loss.evidence.number == 2
}

test "a charged file is published under its entry's number" {
  expect_evidence_of_entry_2(deliver_spending(100))
  expect io.read_text("out/published/000002-a.csv") == "abc"
  expect io.list_names("out/quarantine").is_empty()
}

test "a refused file is quarantined with a note" {
  expect_evidence_of_entry_2(deliver_spending(101))
  expect io.read_text("out/quarantine/000002-a.csv") == "abc"
  expect io.read_text("out/quarantine/000002-a.csv.note")
    .contains("It would spend 101 millionths, but census had 100 left of its budget of 100.")
  expect io.list_names("out/published").is_empty()
}

test "a copy's digest covers all of it, and only its start is kept in memory" {
  output = Output.open("out")
  chunk = List.filled(header.max_bytes - 1, u8('x'))
  copied = output.work.copy_in("large", add => for _ in 0..3 { add(chunk) })
  expect copied.start.size == header.max_bytes
  expect copied.sha256() == codec.hex(sha256.sha256(concat([chunk, chunk, chunk])))
  expect io.read("out/work/large") == concat([chunk, chunk, chunk])
}
