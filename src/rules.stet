// What a ledger's entries may say, in terms of the entries before them alone. This is only for
// proofs, and shares no code with the book that it judges.
import ./book { Release, Verdict }
import ./entries { Event, JudgedFile }

// What an entry charges to a dataset.
spec fn charge_to(event: Event, dataset: Text) -> Int {
  :release(judged) = event else return 0
  if judged.release.value.dataset == dataset { judged.ruling.value.charge } else { 0 }
}

pub spec fn total(events: [Event], dataset: Text) -> Int {
  events.sum(event => charge_to(event, dataset))
}

// The budget that the dataset was given last.
pub spec fn budget(events: [Event], dataset: Text) -> Int? {
  last = try events.last()
  if last is :budget(change) and change.dataset == dataset { return change.budget }
  budget(events[..events.size - 1], dataset)
}

// The digest of the entry's file, if the entry charges something for this dataset, query and seed.
spec fn payment(event: Event, dataset: Text, query: Text, seed: Text) -> Text? {
  :release(judged) = event else return none
  release = judged.release.value
  is_same = release.dataset == dataset and release.query == query and release.seed == seed
  if is_same and judged.ruling.value.charge > 0 { judged.sha256 } else { none }
}

pub spec fn paid_by(events: [Event], dataset: Text, query: Text, seed: Text) -> Text? {
  last = try events.last()
  payment(last, dataset, query, seed) else paid_by(events[..events.size - 1], dataset, query, seed)
}

// A refusal's entry needn't have a digest, and without one it's never a duplicate.
pub spec fn verdict(earlier: [Event], release: Release, sha256: Text?, may_wait: Bool) -> Verdict {
  limit = budget(earlier, release.dataset) else return :unknown_dataset
  if paid_by(earlier, release.dataset, release.query, release.seed) is some(digest) {
    return if digest == sha256 { :duplicate } else { :conflict }
  }

  if total(earlier, release.dataset) + release.spending <= limit { return :charged }
  if may_wait { :waiting } else { :over_budget }
}

// The number of the entry whose wait this one ends.
spec fn ended_by(event: Event) -> Int? {
  if event is :release(judged) { return judged.receipt.value.waited }
  if event is :malformed(file) { return file.receipt.value.waited }
  if event is :withdrawn(withdrawal) { withdrawal.waited } else { none }
}

// The file that waits under the entry with this number, unless a later entry has ended that.
pub spec fn waiting(events: [Event], number: Int) -> JudgedFile? {
  claim result is none or 1 <= number <= events.size

  last = try events.last()
  if number == events.size {
    :release(judged) = last else return none
    return if judged.ruling.value.verdict is :waiting { judged } else { none }
  }

  if ended_by(last) == number { none } else { waiting(events[..events.size - 1], number) }
}

// A waiting file is due when its header, arriving now, would get any verdict but `waiting`.
pub spec fn is_due(events: [Event], wait_list: Set<Text>, number: Int) -> Bool {
  release = waiting(events, number)?.release.value else return false
  verdict(events, release, none, wait_list.has(release.dataset)) is not :waiting
}

// Whether it's the turn of the file that waits under this number, or with none, of a new arrival.
pub spec fn is_next(events: [Event], wait_list: Set<Text>, waited: Int?) -> Bool {
  (waited is not some(number) or is_due(events, wait_list, number)) and every other: Int {
    if is_due(events, wait_list, other) { waited is some(first) and first <= other }
  }
}

// An entry can only end a wait that's still going on.
pub spec fn may_end(earlier: [Event], waited: Int?) -> Bool {
  number = waited else return true
  waiting(earlier, number) is not none
}

// The ledger doesn't have the wait list, so a release that doesn't fit may have either verdict.
pub spec fn may_follow(earlier: [Event], event: Event) -> Bool {
  if not may_end(earlier, ended_by(event)) { return false }
  match event {
    :budget(change) =>
      change.total == total(earlier, change.dataset) and change.total <= change.budget
    :release(judged) => {
      release = judged.release.value
      ruling = judged.ruling.value
      ruling.verdict == verdict(earlier, release, judged.sha256, ruling.verdict is :waiting)
        and (judged.sha256 is not none or ruling.verdict is not :charged | :duplicate)
        and ruling.charge == (if ruling.verdict is :charged { release.spending } else { 0 })
        and ruling.total == total(earlier, release.dataset) + ruling.charge
        and ruling.budget == (budget(earlier, release.dataset) else 0)
    }
    :malformed(_) => true
    :withdrawn(withdrawal) =>
      waiting(earlier, withdrawal.waited)?.release.value.dataset == withdrawal.dataset
  }
}

pub spec fn are_kept(events: [Event]) -> Bool {
  last = events.last() else return true
  earlier = events[..events.size - 1]
  are_kept(earlier) and may_follow(earlier, last)
}

// Whether an entry has charged for this dataset, query and seed, and for a file with this digest.
pub spec fn is_paid_for(events: [Event], release: Release, sha256: Text?) -> Bool {
  sha256 is not none and any event in events {
    payment(event, release.dataset, release.query, release.seed) == sha256
  }
}

// Whether an entry is about the arrival that has this ticket.
pub spec fn has_ticket(events: [Event], ticket: Text) -> Bool {
  last = events.last() else return false
  is_about_it = match last {
    :budget(_) | :withdrawn(_) => false
    :release(judged) => judged.receipt.value.ticket == ticket
    :malformed(file) => file.receipt.value.ticket == ticket
  }

  is_about_it or has_ticket(events[..events.size - 1], ticket)
}

// The harms, which no ledger that keeps those rules can do.

// A dataset's charges never add up to more than its budget.
pub proof fn nothing_is_overspent(events: [Event], dataset: Text) {
  require are_kept(events)
  claim total(events, dataset) <= (budget(events, dataset) else 0)
}

// At most one entry charges for a dataset, query and seed.
pub proof fn nothing_is_charged_twice(events: [Event], dataset: Text, query: Text, seed: Text) {
  require are_kept(events)
  claim events.count(event => payment(event, dataset, query, seed) is not none)
    == if paid_by(events, dataset, query, seed) is none { 0 } else { 1 }
}

// At most one entry ends the wait under a number, and none has while that file is waiting.
pub proof fn no_wait_ends_twice(events: [Event], number: Int) {
  require are_kept(events)
  claim events.count(event => ended_by(event) == number)
    <= if number <= events.size and waiting(events, number) is none { 1 } else { 0 }
}

// If the latest entry publishes a file, then it or an earlier one has charged for the same release
// and digest. If it doesn't, it charges nothing.
pub proof fn nothing_is_published_unpaid(events: [Event]) {
  require are_kept(events)
  claim if events.last() is some(:release(judged)) {
    release = judged.release.value
    if judged.ruling.value.verdict is :charged | :duplicate {
      is_paid_for(events, release, judged.sha256)
    } else {
      judged.ruling.value.charge == 0
    }
  }
}
