// The ledger file, and the book that its entries add up to.
import format { Flat }
import io
import ./book { Millionths, Release }
import ./entries { Entry, Event, Receipt }
import ./history
import ./journal { Journal }

// The log's turn lasts for the whole run. That keeps a second watcher out, and makes a write fail
// if someone has replaced, cut or added to the file.
//
// After a failed write the book is ahead of the file, so the Ledger has to be opened again.
pub type Ledger { log: io.Appender, pub readonly journal: Journal, pub readonly last: Recorded? }

// An entry that's safely on the disk. Only this module can make one.
pub type Recorded { pub readonly entry: Entry }

pub type Unusable = in_use | damaged(line: Int) | ends_early(line: Int, needed: Int)

Unusable is Shown {
  fn text(self) -> LogLine {
    match self {
      :in_use => "another watcher is using the ledger"
      :damaged(line) => "line {line} of the ledger is damaged, or doesn't add up"
      :ends_early(line, needed) =>
        "the ledger ends at entry {line}, but a file was delivered under entry {needed}"
    }
  }
}

// Reads the ledger, which has to reach at least to entry `needed`. One that was removed or restored
// from an old backup would otherwise give the datasets their allowances again.
pub fn Ledger.open(path: Path, needed: Int) -> Ledger {
  // A run that was killed may have written its last entry without syncing it.
  claim if succeeds { result.log.synced_size == result.log.size }

  var log = io.open_appender(path, wait: 0s) catch io.Error { reason: :busy, .. } {
    fail Unusable.in_use
  }

  past = history.read(log.file)
  count = past.last?.number else 0
  if count < needed { fail Unusable.ends_early(count, needed) }
  log.cut_to(past.size)
  if past.lacks_newline { log.add("\n") }
  log.sync()
  Ledger { log, journal: past.journal, last: past.last.map(entry => Recorded { entry }) }
}

pub fn Ledger.next_number(self) -> Int { (@last?.entry.number else 0) + 1 }

// Returns none if the budget stays as it is.
pub fn Ledger.set_budget(edit self, dataset: Text, wanted: Millionths) -> Recorded? {
  if @journal.book.budget(dataset) == @journal.book.allowed_budget(dataset, wanted) { return none }
  event = @journal.change_budget(dataset, wanted)
  @append(event)
}

pub fn Ledger.record_release(edit self, release: Release, receipt: Receipt) -> Recorded {
  spec total_before = (old @journal.book).total(release.dataset)

  // The entry is about this file, and says just what the book was charged.
  claim if succeeds {
    result.entry.event.value is :release(judged)
      and judged.release.value == release
      and judged.receipt.value == receipt
      and @journal.book.total(release.dataset) == total_before + judged.ruling.value.charge
  }

  // A file that's bound for quarantine has cost nothing.
  claim if succeeds {
    result.entry.is_published() or @journal.book.total(release.dataset) == total_before
  }

  event = @journal.judge(release, receipt)
  @append(event)
}

pub fn Ledger.record_malformed(edit self, problem: Text, receipt: Receipt) -> Recorded {
  claim identical(@journal.book, old @journal.book)
  claim if succeeds { not result.entry.is_published() }

  event = @journal.refuse_malformed(problem, receipt)
  @append(event)
}

fn Ledger.append(edit self, event: Event) -> Recorded {
  // The entry that's returned has been added to the file, and synced.
  claim if succeeds {
    @log.added == (old @log.added) + result.entry.line().bytes and @log.synced_size == @log.size
  }

  entry = Entry { number: @next_number(), time: Clock.now(), event: Flat(event) }
  @log.add(entry.line())
  @log.sync()
  @last = Recorded { entry }
  Recorded { entry }
}
