// The files that the ledger has as waiting.
import ./entries { Event, JudgedFile }

pub type Backlog {
  pub readonly files: Map<Int, JudgedFile> = Map(),  // by the numbers of their entries
  pub readonly last_number: Int = 0,
}

pub fn Backlog.new() -> Backlog { Backlog {} }

// Takes in the ledger's next event.
pub fn Backlog.note(edit self, event: Event) {
  if event.waited() is some(number) { @files.swap_remove(number) }
  @last_number += 1
  if event is :release(judged) and judged.ruling.value.verdict is :waiting {
    @files[@last_number] = judged
  }
}

// The numbers of the files' entries, in order.
pub fn Backlog.numbers(self) -> List<Int> { @files.keys().sorted() }
