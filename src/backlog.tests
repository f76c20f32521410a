import ./book { Release }
import ./entries { Receipt }
import ./journal { Journal }

const receipt = Receipt { source: "jobs/a", file: "a", ticket: "01" }

// Returns the verdict's name.
fn offer(edit journal: Journal, seed: Int, spending: book.Spending) -> Text {
  release = Release { dataset: "census", query: "count", seed: "{seed}", spending }
  :release(judged) = journal.judge(release, "ab", receipt) else panic("it has a header")
  judged.ruling.value.verdict.name
}

// Seeds 1 to 3 wait under the entries 2 to 4.
fn with_three_waiting() -> Journal {
  var journal = Journal.new()
  _ = journal.change_budget("census", 100)
  journal.set_wait_list(["census"])
  for at, spending in [170, 150, 120] { expect offer(edit journal, at + 1, spending) == "waiting" }
  expect journal.next_due() is none
  journal
}

test "the next file is the first that fits, however large those before it" {
  var journal = with_three_waiting()
  for (budget, next) in [(119, none), (120, some(4)), (150, 3), (170, 2), (149, 4), (0, none)] {
    _ = journal.change_budget("census", budget)
    expect journal.next_due() == next
  }
}

test "a file is due once its query and seed are charged, until its wait ends" {
  var journal = with_three_waiting()
  expect offer(edit journal, 9, 10) == "charged" and journal.next_due() is none
  expect offer(edit journal, 3, 10) == "charged" and journal.next_due() == 4
  expect offer(edit journal, 2, 10) == "charged" and journal.next_due() == 3
  _ = journal.withdraw(3)
  expect journal.next_due() == 4
}

test "a file stops being due if another spends what it needed" {
  var journal = with_three_waiting()
  _ = journal.change_budget("census", 120)
  expect journal.next_due() == 4
  expect offer(edit journal, 9, 1) == "charged" and journal.next_due() is none
}

test "every file is due while its dataset is off the list" {
  var journal = with_three_waiting()
  journal.set_wait_list(["tax"])
  expect journal.next_due() == 2
  journal.set_wait_list(["tax", "census"])
  expect journal.next_due() is none
}
