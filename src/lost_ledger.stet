// Notices a ledger that has been removed, cut short or restored from an old backup. Starting on one
// would give the datasets their allowances again.
//
// The evidence is what has been delivered. A file in published/ or quarantine/ is named for its
// entry, so the ledger has to reach the highest number there. Three kinds of name need more care:
//
// - A plain name has no number, so the `Mark` keeps that of the latest one.
// - A plain name may look numbered, as 000009-x.csv does. The ledger's own entries show which those
//   are, and they're passed over as `Lookalikes`.
// - Anyone's file may begin with a date, which `likely_entry_number` tells from a number.
//
// `Ledger.open` calls `check` before it mends anything, so a ledger that's refused stays as it was.
// With those folders emptied there's no evidence, and all that's left is `warn_if_new`.
import io
import logging
import ./entries { Entry }
import ./history { History }
import ./ledger { Ledger }
import ./naming
import ./output { Output }

// A file whose name shows that something was delivered under the entry with this number.
pub data Evidence { number: Int, path: Text }

pub data EndsEarly { last_number: Int, evidence: Evidence }

EndsEarly is Shown {
  fn text(self) -> LogLine {
    Evidence { number, path } = @evidence
    "the ledger ends at entry {@last_number}, but a file was delivered under entry {number}: {path}"
  }
}

// Fails if a file is known to have been delivered under a later entry than the ledger's last.
pub fn check(output: Output, past: History) {
  last_number = past.last?.number else 0
  if latest_evidence(output, past.lookalikes) is some(evidence) and last_number < evidence.number {
    fail EndsEarly { last_number, evidence }
  }
}

// A lost ledger that left no evidence looks like a first run.
pub fn warn_if_new(ledger: Ledger) {
  if ledger.last is none { logging.warn("starting a new ledger, so every total is 0") }
}

fn latest_evidence(output: Output, lookalikes: Lookalikes) -> Evidence? {
  published = io.list_names(output.published.path())
  found = [
    latest_in(output.published.path(), published.filter(name => not lookalikes.names.has(name))),
    latest_in(output.quarantine.path(), io.list_names(output.quarantine.path())),
    if published.is_empty() { none } else { output.mark.evidence() },
  ]

  found.filter_map(evidence => evidence).max_by(evidence => evidence.number)
}

fn latest_in(folder: Path, names: [Text]) -> Evidence? {
  name = try names.max_by(name => likely_entry_number(name) else 0)
  path: Path = "{folder}/{name}"
  Evidence { number: try likely_entry_number(name), path: path.display() }
}

const date_digits = 8

// Eight digits or more are taken for a date, such as 20270107, unless a zero shows that they've
// been padded.
fn likely_entry_number(name: Str) -> Int? {
  if name.cut('-').0.size >= date_digits and not name.starts_with("0") { return none }
  naming.entry_number(name)
}

// The names in the ledger that seem to have another entry's number. A file that's moved back from
// quarantine as 000002-big.csv gets one.
pub type Lookalikes { names: Set<Text> = Set() }

pub fn Lookalikes.new() -> Lookalikes { Lookalikes {} }

pub fn Lookalikes.note(edit self, entry: Entry) {
  name = entry.receipt()?.file else return
  if naming.entry_number(name) is some(seeming) and seeming != entry.number { @names.add(name) }
}

// The empty file in last-plain-entry/, which is named for the latest entry that published a file
// without its number. `top` is the output folder.
pub type Mark { top: Path }

pub fn Mark.new(top: Path) -> Mark { Mark { top } }

fn Mark.folder(self) -> Path { "{@top}/last-plain-entry" }
fn Mark.path_at(self, number: Int) -> Path { "{@folder()}/{number}" }

fn Mark.number(self) -> Int? {
  names = io.list_names(@folder()) catch io.Error { reason: :missing, .. } { [] }
  names.filter_map(name => name.parse_digits(10)).max()
}

fn Mark.evidence(self) -> Evidence? {
  @number().map(number => Evidence { number, path: @path_at(number).display() })
}

pub fn Mark.advance(self, number: Int) {
  claim never uses files except [files.read, io.make_folders, io.save, io.rename]
  claim before io.save(path) { path == @path_at(number) }
  claim before io.rename(from, to) {
    to == @path_at(number) and any earlier: Int { from == @path_at(earlier) }
  }

  if @number() is some(earlier) {
    // A sync would slow every result, and a power cut can only leave the mark at an earlier entry.
    if earlier < number {
      io.rename(@path_at(earlier), @path_at(number), durable: false)
    }
  } else {
    io.make_folders(@folder())
    io.save(@path_at(number), "")
  }
}

// A ledger may begin again once published/ has been emptied, and a lost one's mark mustn't be held
// against it.
pub fn Mark.discard_if_lost(self, next_number: Int) {
  claim never uses files except [files.read, io.remove]
  claim before io.remove(path) {
    any number: Int { number >= next_number and path == @path_at(number) }
  }

  if @number() is some(number) and number >= next_number { io.remove(@path_at(number)) }
}
