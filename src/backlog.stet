// The files that the ledger has as waiting, and which of them is to be judged next.
import ./book { Book, Identity }
import ./entries { Event, JudgedFile }

// Each arrival has to ask whether a file is due, so only the `candidates` are looked at. They
// include every due file, and are none if they have to be gathered again.
pub type Backlog {
  pub readonly files: Map<Int, JudgedFile> = Map(),  // by the numbers of their entries
  pub readonly wait_list: Set<Text> = Set(),  // This comes from the settings, and has no event.
  pub readonly last_number: Int = 0,
  by_identity: Map<Identity, List<Int>> = Map(),  // the numbers of all that have ever waited
  candidates: Heap<Int>? = none,
}
  claim @candidates is not some(heap) or is_heap(heap.items(), is_lower)
  claim every number: Int {
    if @files.get(number) is some(file) {
      @by_identity.get(file.release.value.identity()) is some(numbers) and numbers.has(number)
    }
  }

// Whether no file that's due by this book would be overlooked.
pub spec fn Backlog.covers(self, book: Book) -> Bool {
  every number: Int {
    if @is_due(number, book) { is_candidate(@candidates, number) }
  }
}

spec fn is_candidate(candidates: Heap<Int>?, number: Int) -> Bool {
  candidates is not some(heap) or heap.items().has(number)
}

fn is_lower(a: Int, b: Int) -> Bool { a < b }

pub fn Backlog.new() -> Backlog { Backlog {} }

pub fn Backlog.set_wait_list(edit self, datasets: [Text]) {
  @wait_list = Set.of(datasets)
  @candidates = none
}

// Takes in the ledger's next event.
pub fn Backlog.note(edit self, event: Event) {
  if event.waited() is some(number) { @files.swap_remove(number) }
  @last_number += 1
  match event {
    :budget(_) => @candidates = none
    :release(judged) if judged.ruling.value.verdict is :waiting => {
      @files[@last_number] = judged
      @by_identity.get_or_insert(judged.release.value.identity(), []).push(@last_number)
      add_candidates(edit @candidates, [@last_number])
    }
    // A charge leaves less for the others, so it only frees files with its own query and seed.
    :release(judged) if judged.ruling.value.verdict is :charged => {
      numbers = @by_identity.get(judged.release.value.identity()) else return
      add_candidates(edit @candidates, numbers)
    }
    :release(_) | :malformed(_) | :withdrawn(_) => {}
  }
}

fn add_candidates(edit candidates: Heap<Int>?, numbers: [Int]) {
  proved require candidates is not some(heap) or is_heap(heap.items(), is_lower)
  claim candidates is not some(heap) or is_heap(heap.items(), is_lower)
  claim every number: Int {
    if is_candidate(old candidates, number) or numbers.has(number) {
      is_candidate(candidates, number)
    }
  }

  edit heap = candidates else return
  for number in numbers { heap.push(number, is_lower) }
}

// Whether a file waits under this number, and its header wouldn't if it arrived now.
pub fn Backlog.is_due(self, number: Int, book: Book) -> Bool {
  release = @files.get(number)?.release.value else return false
  book.rule_on(release, none, @wait_list.has(release.dataset)).verdict is not :waiting
}

// The lowest entry number among the files that are due.
pub fn Backlog.next_due(edit self, book: Book) -> Int? {
  proved require @covers(book)
  claim @covers(book)
  claim result is not some(number) or @is_due(number, book)
  claim every other: Int {
    if @is_due(other, book) { result is some(first) and first <= other }
  }

  claim identical(self, Backlog { ..old self, candidates: @candidates })

  var heap = @candidates.take() else Heap.of(@files.keys(), is_lower)
  while heap.peek() is some(number) and not @is_due(number, book) { heap.pop(is_lower) }
  next: Int? = heap.peek()
  @candidates = heap
  next
}

// The numbers of the files' entries, in order.
pub fn Backlog.numbers(self) -> List<Int> { @files.keys().sorted() }
