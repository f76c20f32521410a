// The files that the ledger has as waiting, and which of them is to be judged next.
import ./book { Book, Identity }
import ./entries { Event, JudgedFile }

// Each arrival has to ask whether a file is due, so only the `candidates` are looked at. They
// include every due file, and are none if they have to be gathered again.
pub type Backlog {
  pub readonly files: Map<Int, JudgedFile> = Map(),  // by the numbers of their entries
  pub readonly wait_list: Set<Text> = Set(),  // This comes from the settings, and has no event.
  pub readonly last_number: Int = 0,
  by_identity: Map<Identity, List<Int>> = Map(),  // the numbers of all that have ever waited
  candidates: Heap<Int>? = none,
}

fn is_lower(a: Int, b: Int) -> Bool { a < b }

pub fn Backlog.new() -> Backlog { Backlog {} }

pub fn Backlog.set_wait_list(edit self, datasets: [Text]) {
  @wait_list = Set.of(datasets)
  @candidates = none
}

// Takes in the ledger's next event.
pub fn Backlog.note(edit self, event: Event) {
  if event.waited() is some(number) { @files.swap_remove(number) }
  @last_number += 1
  match event {
    :budget(_) => @candidates = none
    :release(judged) if judged.ruling.value.verdict is :waiting => {
      @files[@last_number] = judged
      @by_identity.get_or_insert(judged.release.value.identity(), []).push(@last_number)
      add_candidates(edit @candidates, [@last_number])
    }
    // A charge leaves less for the others, so it only frees files with its own query and seed.
    :release(judged) if judged.ruling.value.verdict is :charged => {
      numbers = @by_identity.get(judged.release.value.identity()) else return
      add_candidates(edit @candidates, numbers)
    }
    :release(_) | :malformed(_) | :withdrawn(_) => {}
  }
}

fn add_candidates(edit candidates: Heap<Int>?, numbers: [Int]) {
  edit heap = candidates else return
  for number in numbers { heap.push(number, is_lower) }
}

// Whether a file waits under this number, and its header wouldn't if it arrived now.
fn Backlog.is_due(self, number: Int, book: Book) -> Bool {
  release = @files.get(number)?.release.value else return false
  book.rule_on(release, none, @wait_list.has(release.dataset)).verdict is not :waiting
}

// The lowest entry number among the files that are due.
pub fn Backlog.next_due(edit self, book: Book) -> Int? {
  var heap = @candidates.take() else Heap.of(@files.keys(), is_lower)
  while heap.peek() is some(number) and not @is_due(number, book) { heap.pop(is_lower) }
  next: Int? = heap.peek()
  @candidates = heap
  next
}

// The numbers of the files' entries, in order.
pub fn Backlog.numbers(self) -> List<Int> { @files.keys().sorted() }
