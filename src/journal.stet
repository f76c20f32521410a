// Makes the events that the ledger records, and keeps the book that they add up to.
import format { Flat }
import ./backlog { Backlog }
import ./book { Book, Millionths, Release }
import ./entries { BudgetChange, Entry, Event, JudgedFile, MalformedFile, Receipt, Withdrawal }
import ./rules

pub type Journal {
  pub readonly book: Book = Book.new(),
  pub readonly backlog: Backlog = Backlog.new(),
  pub readonly tickets: Set<Text> = Set(),  // those of the files that have been judged
  pub readonly events: ProofOnly<List<Event>> = proof_only([]),
}
  // Every event has the verdict and the amounts that the earlier ones call for.
  claim rules.are_kept(@events)
  // The events alone decide what's in the book, so two journals with the same events agree.
  claim every dataset: Text { @book.total(dataset) == rules.total(@events, dataset) }
  claim every dataset: Text { @book.budget(dataset) == rules.budget(@events, dataset) }
  claim every dataset: Text, query: Text, seed: Text {
    @book.paid_by(dataset, query, seed) == rules.paid_by(@events, dataset, query, seed)
  }
  claim every ticket: Text { @tickets.has(ticket) == rules.has_ticket(@events, ticket) }
  claim every number: Int { @backlog.files.get(number) == rules.waiting(@events, number) }
  claim @backlog.last_number == @events.size and @backlog.covers(@book)

pub fn Journal.new() -> Journal { Journal {} }

// Whether this is the entry of the latest event, with the right number.
pub spec fn Journal.ends_with(self, last: Entry?) -> Bool {
  entry = last else return @events.is_empty()
  entry.number == @events.size and @events.last() == entry.event.value
}

pub spec fn Journal.is_next(self, waited: Int?) -> Bool {
  rules.is_next(@events, @backlog.wait_list, waited)
}

pub fn Journal.set_wait_list(edit self, datasets: [Text]) { @backlog.set_wait_list(datasets) }

pub fn Journal.next_due(edit self) -> Int? {
  claim @is_next(result)
  claim @events == old @events and identical(@backlog.wait_list, old @backlog.wait_list)

  @backlog.next_due(@book)
}

pub fn Journal.change_budget(edit self, dataset: Text, wanted: Millionths) -> Event {
  claim @events == old @events + [result]
  claim result is :budget(change)
    and change.dataset == dataset
    and change.budget == max(wanted, change.total)

  budget = @book.allowed_budget(dataset, wanted)
  @book.set_budget(dataset, wanted)
  event: Event = :budget(BudgetChange { dataset, total: @book.total(dataset), budget })
  @backlog.note(event)
  @events = proof_only(@events + [event])
  event
}

pub fn Journal.judge(edit self, release: Release, sha256: Text, receipt: Receipt) -> Event {
  proved require rules.may_end(@events, receipt.waited)
  claim @events == old @events + [result]
  claim result is :release(judged)
    and judged.release.value == release
    and judged.sha256 == (if judged.ruling.value.verdict.is_published { sha256 } else { none })
    and judged.receipt.value == receipt

  ruling = @book.submit(release, sha256, @backlog.wait_list.has(release.dataset))
  @tickets.add(receipt.ticket)
  event: Event = :release(JudgedFile {
    ruling: Flat(ruling),
    release: Flat(release),
    sha256: if ruling.verdict.is_published { sha256 } else { none },
    receipt: Flat(receipt),
  })

  @backlog.note(event)
  @events = proof_only(@events + [event])
  event
}

pub fn Journal.refuse_malformed(edit self, problem: Text, receipt: Receipt) -> Event {
  proved require rules.may_end(@events, receipt.waited)
  claim @events == old @events + [result] and identical(@book, old @book)
  claim result is :malformed(file) and file.problem == problem and file.receipt.value == receipt

  @tickets.add(receipt.ticket)
  event: Event = :malformed(MalformedFile { problem, receipt: Flat(receipt) })
  @backlog.note(event)
  @events = proof_only(@events + [event])
  event
}

pub fn Journal.withdraw(edit self, number: Int) -> Event {
  require @backlog.files.has(number)
  claim @events == old @events + [result] and identical(@book, old @book)
  claim result is :withdrawn(withdrawal) and withdrawal.waited == number

  dataset = @backlog.files[number].release.value.dataset
  event: Event = :withdrawn(Withdrawal { dataset, waited: number })
  @backlog.note(event)
  @events = proof_only(@events + [event])
  event
}

// Does again what an earlier run did, and returns whether it came out as that run recorded. So a
// ledger whose amounts don't add up is noticed.
pub fn Journal.replay(edit self, recorded: Event) -> Bool {
  // It accepts all that an earlier run could have recorded at this point, and nothing else.
  claim result == rules.may_follow(old @events, recorded)
  claim if result { @events == old @events + [recorded] }

  if recorded.waited() is some(number) and not @backlog.files.has(number) { return false }
  again = match recorded {
    :budget(change) => @change_budget(change.dataset, change.budget)
    :release(judged) if judged.ruling.value.verdict.is_published =>
      @judge(judged.release.value, judged.sha256 else return false, judged.receipt.value)
    :release(judged) => return @replay_refusal(judged)
    :malformed(file) => @refuse_malformed(file.problem, file.receipt.value)
    :withdrawn(withdrawal) => @withdraw(withdrawal.waited)
  }

  again == recorded
}

// A refusal leaves the book as it was. Its entry is kept as it's written, with a digest or without.
fn Journal.replay_refusal(edit self, judged: JudgedFile) -> Bool {
  proved require not judged.ruling.value.verdict.is_published
  proved require rules.may_end(@events, judged.receipt.value.waited)
  claim result == rules.may_follow(old @events, :release(judged))
  claim if result { @events == old @events + [:release(judged)] }

  ruling = judged.ruling.value
  may_wait = ruling.verdict is :waiting
  if @book.rule_on(judged.release.value, judged.sha256, may_wait) != ruling { return false }
  @tickets.add(judged.receipt.value.ticket)
  @backlog.note(:release(judged))
  @events = proof_only(@events + [:release(judged)])
  true
}
