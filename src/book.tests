fn census(seed: Str, spending: Spending) -> Release {
  Release { dataset: "census", query: "count", seed, spending, sha256: "{seed} {spending}" }
}

fn book_with(budget: Millionths) -> Book {
  var book = Book.new()
  book.set_budget("census", budget)
  book
}

test "each fresh seed is charged, up to the last millionth" {
  var book = book_with(100)
  expect book.submit(census("1", 60))
    == Ruling { verdict: :charged, charge: 60, total: 60, budget: 100 }
  expect book.submit(census("2", 41)).verdict == :over_budget
  expect book.submit(census("3", 40)).total == 100
  expect book.submit(census("4", 1)).verdict == :over_budget
}

test "a copy is free even when the budget is used up, and other contents are refused" {
  var book = book_with(60)
  _ = book.submit(census("1", 60))
  expect book.submit(census("1", 60))
    == Ruling { verdict: :duplicate, charge: 0, total: 60, budget: 60 }
  expect book.submit(census("1", 5))
    == Ruling { verdict: :conflict, charge: 0, total: 60, budget: 60 }
}

test "a refused release can be charged after a raise" {
  var book = book_with(10)
  expect book.submit(census("1", 60)).verdict == :over_budget
  book.set_budget("census", 60)
  expect book.submit(census("1", 60)).verdict == :charged
}

test "a budget can't be lowered below the total" {
  var book = book_with(100)
  _ = book.submit(census("1", 60))
  book.set_budget("census", 10)
  expect book.budget("census") == 60
}

test "the same seed is a new release under another query or dataset" {
  var book = book_with(100)
  _ = book.submit(census("1", 10))
  expect book.submit(Release { ..census("1", 10), query: "mean" }).verdict == :charged
  expect book.submit(Release { ..census("1", 10), dataset: "tax" }).verdict == :unknown_dataset
  book.set_budget("tax", 10)
  expect book.submit(Release { ..census("1", 10), dataset: "tax" }).verdict == :charged
}

test "the largest amounts don't overflow" {
  most = Int.max_value()
  var book = book_with(most)
  expect book.submit(census("1", most - 1)).verdict == :charged
  expect book.submit(census("2", most)).verdict == :over_budget
  expect book.submit(census("3", 1)).total == most
}
