// What the ledger says. Each entry is one line of JSON.
import format { Flat }
import json { Json }
import ./book { Millionths, Release, Ruling }

pub data Entry { number: Int, time: Moment, event: Flat<Event> }

pub type Event =
  | budget(BudgetChange)
  | release(JudgedFile)
  | malformed(MalformedFile)
  | withdrawn(Withdrawal)

pub data BudgetChange { dataset: Text, total: Millionths, budget: Millionths }
pub data MalformedFile { problem: Text, receipt: Flat<Receipt> }
pub data Withdrawal { dataset: Text, waited: Int }

// Only a published file has its `sha256`, apart from a quarantined one in an earlier version's
// line.
pub data JudgedFile {
  ruling: Flat<Ruling>,
  release: Flat<Release>,
  sha256: Text?,
  receipt: Flat<Receipt>,
}

pub data Receipt {
  source: Text,         // where the job dropped the file
  file: Text,           // its name in the folder that it's delivered to
  ticket: Text,         // tells this arrival from any other of the same name
  waited: Int? = none,  // the number of the entry under which it waited
}

pub Entry is Json { is_saved = true }
pub Event is Json { tag = :member("event") }

pub fn Entry.line(self) -> Text {
  claim result.bytes.last() == '\n' and not result.bytes[..result.size - 1].has('\n')
  claim event_in(result.bytes[..result.size - 1]) == [@event.value]

  // The prover can't follow a Flat through JSON, so each line is checked. One that didn't read back
  // would keep the watcher from starting again.
  text = json.encode(self)
  if text.has('\n') or parse(text)?.event.value != @event.value {
    panic("an entry has to read back as it was written")
  }

  text + "\n"
}

pub fn parse(line: [u8]) -> Entry? {
  json.decode_saved<Entry>(line) catch _ { none }
}

// The event that a line has, if it has one.
pub spec fn event_in(line: [u8]) -> [Event] {
  if line.size <= 1 << 48 and parse(line) is some(entry) { [entry.event.value] } else { [] }
}

// The events in a ledger's text, whose last line needn't be finished.
pub spec fn events_in(text: [u8]) -> [Event] {
  if text.is_empty() { return [] }
  end = text.find('\n') else return event_in(text)
  event_in(text[..end]) + events_in(text[end + 1..])
}

pub spec fn is_whole_lines(text: [u8]) -> Bool { text.is_empty() or text.last() == '\n' }

pub proof fn another_line(text: [u8], line: [u8]) {
  require is_whole_lines(text), not line.has('\n')
  claim events_in(text + line + ['\n']) == events_in(text) + event_in(line)
  claim line.is_empty() or events_in(text + line) == events_in(text) + event_in(line)

  if text.find('\n') is some(end) { another_line(text[end + 1..], line) }
}

pub fn Entry.receipt(self) -> Receipt? {
  match @event.value {
    :budget(_) | :withdrawn(_) => none
    :release(judged) => judged.receipt.value
    :malformed(malformed) => malformed.receipt.value
  }
}

// The name under which this entry's result is delivered.
pub fn Entry.file(self) -> Text {
  @receipt()?.file else panic("only an entry about a file is delivered")
}

// The number of the `waiting` entry that this one ends, if any.
pub fn Event.waited(self) -> Int? {
  match self {
    :budget(_) => none
    :release(judged) => judged.receipt.value.waited
    :malformed(malformed) => malformed.receipt.value.waited
    :withdrawn(withdrawal) => withdrawal.waited
  }
}

// The digest that an entry shows, if any.
pub fn Event.sha256(self) -> Text? {
  if self is :release(judged) { judged.sha256 } else { none }
}

pub fn Entry.is_published(self) -> Bool {
  @event.value is :release(judged) and judged.ruling.value.verdict.is_published
}

pub fn Entry.is_waiting(self) -> Bool {
  @event.value is :release(judged) and judged.ruling.value.verdict is :waiting
}
