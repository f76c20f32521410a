// What `--status` prints: each dataset's budget, and what its waiting files need.
import io
import json
import ./book { Identity }
import ./history
import ./journal { Journal }

// This takes no lock, so a watcher may be adding to the ledger meanwhile.
pub fn read(ledger: Path) -> Text {
  claim never uses files except [files.read]

  lines(history.read(io.open(ledger)).journal)
}

// Each spending fits in an Int, but their sum needn't.
data Demand { files: Int = 0, unpaid: i128 = 0 }

fn lines(journal: Journal) -> Text {
  demands = demands_by_dataset(journal)
  var text = ""
  for dataset in journal.book.datasets().sorted() {
    budget = journal.book.budget(dataset) else panic("every dataset in the book has a budget")
    total = journal.book.total(dataset)
    demand = demands.get(dataset) else Demand {}
    text.add(`{"dataset":` + json.quote(dataset))
    text.add(",\"budget\":{budget},\"total\":{total},\"left\":{budget - total}")
    text.add(",\"waiting\":{demand.files},\"needs\":{demand.unpaid + total}}\n")
  }

  text
}

// Of the files with the same query and seed, only the first would be charged.
fn demands_by_dataset(journal: Journal) -> Map<Text, Demand> {
  var demands = Map<Text, Demand>(), counted = Set<Identity>()
  for number in journal.backlog.numbers() {
    release = journal.backlog.files[number].release.value
    edit demand = demands.get_or_insert(release.dataset, Demand {})
    demand.files += 1
    if not journal.book.has_charged(release) and counted.add(release.identity()) {
      demand.unpaid += release.spending
    }
  }

  demands
}
