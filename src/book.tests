fn census(seed: Str, spending: Spending) -> Release {
  Release { dataset: "census", query: "count", seed, spending }
}

// Submits a file whose contents follow from its seed and its spending.
fn Book.offer(edit self, release: Release) -> Ruling {
  @submit(release, "{release.seed} {release.spending}")
}

fn book_with(budget: Millionths) -> Book {
  var book = Book.new()
  book.set_budget("census", budget)
  book
}

test "each fresh seed is charged, up to the last millionth" {
  var book = book_with(100)
  expect book.offer(census("1", 60))
    == Ruling { verdict: :charged, charge: 60, total: 60, budget: 100 }
  expect book.offer(census("2", 41)).verdict == :over_budget
  expect book.offer(census("3", 40)).total == 100
  expect book.offer(census("4", 1)).verdict == :over_budget
}

test "a copy is free even when the budget is used up, and other contents are refused" {
  var book = book_with(60)
  _ = book.offer(census("1", 60))
  expect book.offer(census("1", 60))
    == Ruling { verdict: :duplicate, charge: 0, total: 60, budget: 60 }
  expect book.offer(census("1", 5))
    == Ruling { verdict: :conflict, charge: 0, total: 60, budget: 60 }
}

test "a refused release can be charged after a raise" {
  var book = book_with(10)
  expect book.offer(census("1", 60)).verdict == :over_budget
  book.set_budget("census", 60)
  expect book.offer(census("1", 60)).verdict == :charged
}

test "a budget can't be lowered below the total" {
  var book = book_with(100)
  _ = book.offer(census("1", 60))
  book.set_budget("census", 10)
  expect book.budget("census") == 60
}

test "the same seed is a new release under another query or dataset" {
  var book = book_with(100)
  _ = book.offer(census("1", 10))
  expect book.offer(Release { ..census("1", 10), query: "mean" }).verdict == :charged
  expect book.offer(Release { ..census("1", 10), dataset: "tax" }).verdict == :unknown_dataset
  book.set_budget("tax", 10)
  expect book.offer(Release { ..census("1", 10), dataset: "tax" }).verdict == :charged
}

test "the largest amounts don't overflow" {
  most = Int.max_value()
  var book = book_with(most)
  expect book.offer(census("1", most - 1)).verdict == :charged
  expect book.offer(census("2", most)).verdict == :over_budget
  expect book.offer(census("3", 1)).total == most
}
