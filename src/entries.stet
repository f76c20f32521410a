// What the ledger says. Each entry is one line of JSON.
import format { Flat }
import json { Json }
import ./book { Millionths, Release, Ruling }

pub data Entry { number: Int, time: Moment, event: Flat<Event> }

pub type Event = budget(BudgetChange) | release(JudgedFile) | malformed(MalformedFile)

pub data BudgetChange { dataset: Text, total: Millionths, budget: Millionths }
pub data JudgedFile { ruling: Flat<Ruling>, release: Flat<Release>, receipt: Flat<Receipt> }
pub data MalformedFile { problem: Text, receipt: Flat<Receipt> }

pub data Receipt {
  source: Text,  // where the job dropped the file
  file: Text,    // its name in the published or the quarantine folder
  ticket: Text,  // tells this arrival from any other of the same name
}

pub Entry is Json { is_saved = true }
pub Event is Json { tag = :member("event") }

pub fn Entry.line(self) -> Text { json.encode(self) + "\n" }

pub fn parse(line: [u8]) -> Entry? {
  json.decode_saved<Entry>(line) catch _ { none }
}

pub fn Entry.receipt(self) -> Receipt? {
  match @event.value {
    :budget(_) => none
    :release(judged) => judged.receipt.value
    :malformed(malformed) => malformed.receipt.value
  }
}

pub fn Entry.is_published(self) -> Bool {
  @event.value is :release(judged) and judged.ruling.value.verdict.is_published
}
