// What the ledger says. Each entry is one line of JSON.
import format { Flat }
import json { Json }
import ./book { Book, Millionths, Release, Ruling }

pub data Entry { number: Int, time: Moment, event: Flat<Event> }

pub type Event = budget(BudgetChange) | release(JudgedFile) | malformed(MalformedFile)

pub data BudgetChange { dataset: Text, total: Millionths, budget: Millionths }
pub data JudgedFile { ruling: Flat<Ruling>, release: Flat<Release>, receipt: Flat<Receipt> }
pub data MalformedFile { problem: Text, receipt: Flat<Receipt> }

pub data Receipt {
  source: Text,  // where the job dropped the file
  file: Text,    // its name in the published or the quarantine folder
  ticket: Text,  // tells this arrival from any other of the same name
}

pub Entry is Json { is_saved = true }
pub Event is Json { tag = :member("event") }

pub fn Entry.line(self) -> Text { json.encode(self) + "\n" }

pub fn parse(line: [u8]) -> Entry? {
  json.decode_saved<Entry>(line) catch _ { none }
}

pub fn Entry.receipt(self) -> Receipt? {
  match @event.value {
    :budget(_) => none
    :release(judged) => judged.receipt.value
    :malformed(malformed) => malformed.receipt.value
  }
}

pub fn Entry.is_published(self) -> Bool {
  @event.value is :release(judged) and judged.ruling.value.verdict.is_published
}

pub fn change_budget(edit book: Book, dataset: Text, wanted: Millionths) -> Event {
  budget = book.allowed_budget(dataset, wanted)
  book.set_budget(dataset, wanted)
  :budget(BudgetChange { dataset, total: book.total(dataset), budget })
}

pub fn judge(edit book: Book, release: Release, receipt: Receipt) -> Event {
  ruling = book.submit(release)
  :release(JudgedFile { ruling: Flat(ruling), release: Flat(release), receipt: Flat(receipt) })
}

// Does again what an earlier run did, and returns whether it came out as that run recorded. So a
// ledger whose amounts don't add up is noticed.
pub fn replay(edit book: Book, recorded: Event) -> Bool {
  match recorded {
    :budget(change) => change_budget(edit book, change.dataset, change.budget) == recorded
    :release(judged) => judge(edit book, judged.release.value, judged.receipt.value) == recorded
    :malformed(_) => true
  }
}
