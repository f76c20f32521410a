const release = Release { dataset: "census", query: "count", seed: "7", spending: 60, sha256: "ab" }
const receipt = Receipt { source: "jobs/a.csv", file: "000002-a.csv", ticket: "01" }

fn funded() -> Journal {
  var journal = Journal.new()
  _ = journal.change_budget("census", 100)
  journal
}

test "a replay notices a charge that was made twice" {
  var first_run = funded(), second_run = funded()
  charge = first_run.judge(release, receipt)
  expect second_run.replay(charge) and second_run.book.total("census") == 60
  expect not second_run.replay(charge)
}

test "a replay notices a duplicate that nobody paid for" {
  var first_run = funded(), second_run = funded()
  _ = first_run.judge(release, receipt)
  expect not second_run.replay(first_run.judge(release, receipt))
}
