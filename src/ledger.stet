// The ledger file, and the book that its entries add up to.
import format { Flat }
import io
import ./book { Millionths, Release }
import ./entries { Entry, Event, Receipt }
import ./history
import ./journal { Journal }
import ./lost_ledger
import ./output { Output }
import ./rules

// The log's turn lasts for the whole run. That keeps a second watcher out, and makes a write fail
// if someone has replaced, cut or added to the file.
//
// After a failed write the book may be ahead of the file, and a second try would take an unpaid
// release for a duplicate. So nothing more can be recorded until the Ledger is opened again.
pub type Ledger {
  log: io.Appender,
  pub readonly journal: Journal,
  pub readonly last: Recorded?,
  pub readonly is_ahead: Bool = false,
  found: ProofOnly<List<u8>>,  // what the file held when it was opened
}
  // The file has just the journal's events, all synced, and the next entry will have its own line.
  claim @is_ahead or is_saved(@log, @found, @journal.events)
  claim @is_ahead or @journal.ends_with(@last?.entry)
  // No entry is changed or taken back.
  claim every method {
    (old @log.added).is_prefix_of(@log.added)
      and (old @journal.events).is_prefix_of(@journal.events)
      and @found == old @found
  }

spec fn is_saved(log: io.Appender, found: [u8], events: [Event]) -> Bool {
  log.synced_size == log.size
    and 0 <= log.size - log.added.size <= found.size
    and entries.is_whole_lines(log.contents(found))
    and entries.events_in(log.contents(found)) == events
}

// An entry that's safely on the disk. Only this module can make one. `events` are the ledger's, up
// to and including this one.
pub type Recorded { pub readonly entry: Entry, pub readonly events: ProofOnly<List<Event>> }
  claim rules.are_kept(@events) and @events.last() == @entry.event.value

pub type Unusable = in_use | damaged(line: Int) | write_failed

Unusable is Shown {
  fn text(self) -> LogLine {
    match self {
      :in_use => "another watcher is using the ledger"
      :damaged(line) => "line {line} of the ledger is damaged, or doesn't add up"
      :write_failed => "an earlier write to the ledger failed"
    }
  }
}

// Reads an output folder's ledger, and mends a last line that a crash left unfinished.
pub fn Ledger.open(output: Output) -> Ledger {
  // A run that was killed may have written its last entry without syncing it.
  claim if succeeds { result.log.synced_size == result.log.size }
  claim if succeeds { not result.is_ahead }

  // It starts from every entry that the file holds, and reads the file before it changes it.
  claim if succeeds {
    any history.read(file) returned read {
      file.name == output.ledger().display()
        and result.found == read.text
        and result.journal.events == entries.events_in(read.text)
    }
  }

  claim before history.read(_) {
    io.Appender.cut_to never called and io.Appender.add never called
  }

  // It touches no other file.
  claim before io.open_appender(opened) { opened == output.ledger() }
  claim never uses files except [
    files.read,
    io.open_appender,
    io.Appender.cut_to,
    io.Appender.add,
    io.Appender.sync,
  ]

  var log = io.open_appender(output.ledger(), wait: 0s) catch io.Error { reason: :busy, .. } {
    fail Unusable.in_use
  }

  past = history.read(log.file)
  lost_ledger.check(output, past)
  log.cut_to(past.size)
  if past.lacks_newline { log.add("\n") }
  log.sync()
  last = past.last.map(entry => Recorded { entry, events: past.journal.events })
  Ledger { log, journal: past.journal, last, found: past.text }
}

pub fn Ledger.next_number(self) -> Int { (@last?.entry.number else 0) + 1 }

// Whether an entry on the disk is about the arrival that has this ticket.
pub fn Ledger.has_judged(self, ticket: Text) -> Bool {
  claim if succeeds {
    not @is_ahead and result == rules.has_ticket(@journal.events, ticket)
  }

  @check_not_ahead()
  @journal.tickets.has(ticket)
}

// The entry that judged the arrival with this ticket. Only the last entry is kept in memory, so any
// other is read again.
pub fn Ledger.first_verdict(self, ticket: Text) -> Recorded {
  claim if succeeds {
    result.entry.receipt() is some(receipt) and receipt.ticket == ticket and receipt.waited is none
  }

  @check_not_ahead()
  if @last is some(last) and is_arrival(last.entry, ticket) { return last }
  past = history.read_to_ticket(@log.file, ticket)
  if past.last is some(entry) and is_arrival(entry, ticket) {
    return Recorded { entry, events: past.journal.events }
  }

  fail @log.file.error(:changed)
}

fn is_arrival(entry: Entry, ticket: Text) -> Bool {
  entry.receipt() is some(receipt) and receipt.ticket == ticket and receipt.waited is none
}

// Whether this is the one entry that has been added since the ledger was `earlier`.
pub spec fn Ledger.has_added(self, earlier: Ledger, recorded: Recorded) -> Bool {
  not @is_ahead
    and @journal.events == earlier.journal.events + [recorded.entry.event.value]
    and recorded.events == @journal.events
    and recorded.entry.number == @journal.events.size
}

pub fn Ledger.set_wait_list(edit self, datasets: [Text]) { @journal.set_wait_list(datasets) }

// The entry number of the waiting file that has to be judged before any other, if one is due.
pub fn Ledger.next_due(edit self) -> Int? { @journal.next_due() }

// Returns none if the budget stays as it is.
pub fn Ledger.set_budget(edit self, dataset: Text, wanted: Millionths) -> Recorded? {
  spec earlier = (old self).journal

  // The budget is what's wanted, or the total if that's more, and any change to it has an entry.
  claim if succeeds {
    @journal.book.budget(dataset) == max(wanted, earlier.book.total(dataset))
  }

  claim if succeeds {
    if result is some(recorded) {
      @has_added(old self, recorded)
        and recorded.entry.event.value is :budget(change)
        and change.dataset == dataset
    } else {
      not @is_ahead and identical(@journal, earlier)
    }
  }

  claim if fails { @is_ahead }

  @check_not_ahead()
  if @journal.book.budget(dataset) == @journal.book.allowed_budget(dataset, wanted) { return none }
  @is_ahead = true
  event = @journal.change_budget(dataset, wanted)
  @append(event)
}

pub fn Ledger.record_release(
  edit self,
  release: Release,
  sha256: Text,
  receipt: Receipt,
) -> Recorded {
  // A raise goes to waiting files first, and to those in the order of their entries.
  proved require @journal.is_next(receipt.waited)
  spec total_before = (old @journal.book).total(release.dataset)
  spec may_wait = (old @journal.backlog.wait_list).has(release.dataset)

  // The entry is about this file, and says just what the book was charged.
  claim if succeeds {
    result.entry.event.value is :release(judged)
      and judged.release.value == release
      and judged.sha256 == (if result.entry.is_published() { sha256 } else { none })
      and judged.receipt.value == receipt
      and @journal.book.total(release.dataset) == total_before + judged.ruling.value.charge
  }

  // Its verdict, total and budget are those that the earlier entries call for.
  claim if succeeds {
    @has_added(old self, result) and rules.may_follow(old @journal.events, result.entry.event.value)
  }

  // A conflict doesn't show its digest, but it's known to be another than the one that paid.
  claim if succeeds {
    result.entry.event.value is :release(judged)
      and judged.ruling.value.verdict
        == rules.verdict(old @journal.events, release, sha256, may_wait)
  }

  // A file that's bound for quarantine or waiting/ has cost nothing.
  claim if succeeds {
    result.entry.is_published() or @journal.book.total(release.dataset) == total_before
  }

  claim if fails { @is_ahead }

  @check_not_ahead()
  @is_ahead = true
  event = @journal.judge(release, sha256, receipt)
  @append(event)
}

pub fn Ledger.record_malformed(edit self, problem: Text, receipt: Receipt) -> Recorded {
  proved require @journal.is_next(receipt.waited)
  claim identical(@journal.book, old @journal.book)
  claim if succeeds {
    result.entry.event.value is :malformed(_) and not result.entry.is_published()
  }

  claim if succeeds {
    @has_added(old self, result) and result.entry.receipt() == receipt
  }

  claim if fails { @is_ahead }

  @check_not_ahead()
  @is_ahead = true
  event = @journal.refuse_malformed(problem, receipt)
  @append(event)
}

pub fn Ledger.record_withdrawal(edit self, number: Int) -> Recorded {
  proved require @journal.backlog.files.has(number)
  claim identical(@journal.book, old @journal.book)
  claim if succeeds {
    @has_added(old self, result)
      and result.entry.event.value is :withdrawn(withdrawal)
      and withdrawal.waited == number
  }

  claim if fails { @is_ahead }

  @check_not_ahead()
  @is_ahead = true
  event = @journal.withdraw(number)
  @append(event)
}

fn Ledger.check_not_ahead(self) {
  if @is_ahead { fail Unusable.write_failed }
}

// Writes the one event by which the journal is ahead.
fn Ledger.append(edit self, event: Event) -> Recorded {
  proved require @is_ahead and @journal.events.last() == event
  proved require is_saved(@log, @found, @journal.events[..@journal.events.size - 1])
  proved require (@last?.entry.number else 0) == @journal.events.size - 1

  // Anyone may read the ledger, and could find a refused file's numbers by trying each against its
  // digest. So an entry has one just if its file is published.
  proved require (event.sha256() is not none)
    == (event is :release(judged) and judged.ruling.value.verdict.is_published)

  // The entry that's returned has been added to the file, and synced.
  claim if succeeds {
    @log.added == (old @log.added) + result.entry.line().bytes and @log.synced_size == @log.size
  }

  claim if succeeds {
    result.entry.event.value == event
      and result.entry.number == @journal.events.size
      and result.events == @journal.events
  }

  claim @is_ahead == fails and identical(@journal, old @journal)
  claim never uses files except [io.Appender.add, io.Appender.sync]

  entry = Entry { number: @next_number(), time: Clock.now(), event: Flat(event) }
  line = entry.line()
  spec text = @log.contents(@found)
  @log.add(line)
  @log.sync()
  proof entries.another_line(text, line.bytes[..line.size - 1])
  recorded = Recorded { entry, events: @journal.events }
  @last = recorded
  @is_ahead = false
  recorded
}
