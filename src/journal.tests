const release = Release { dataset: "census", query: "count", seed: "7", spending: 60 }
const receipt = Receipt { source: "jobs/a.csv", file: "000002-a.csv", ticket: "01" }

fn funded() -> Journal {
  var journal = Journal.new()
  _ = journal.change_budget("census", 100)
  journal
}

test "a replay notices a charge that was made twice" {
  var first_run = funded(), second_run = funded()
  charge = first_run.judge(release, "ab", receipt)
  expect second_run.replay(charge) and second_run.book.total("census") == 60
  expect not second_run.replay(charge)
}

test "a replay notices a duplicate that nobody paid for" {
  var first_run = funded(), second_run = funded()
  _ = first_run.judge(release, "ab", receipt)
  expect not second_run.replay(first_run.judge(release, "ab", receipt))
}

test "a replay takes a refusal with its digest or without, but only if it was called for" {
  var first_run = funded(), second_run = funded()
  charge = first_run.judge(release, "ab", receipt)
  :release(conflict) = first_run.judge(release, "cd", receipt) else panic("it has a header")
  recorded: Event = :release(JudgedFile { ..conflict, sha256: each(none, some("cd")) })
  expect not second_run.replay(recorded)
  expect second_run.replay(charge) and second_run.replay(recorded)
  expect not second_run.replay(:release(JudgedFile { ..conflict, sha256: "ab" }))
}

test "a replay notices an entry that ends no wait, or ends one again" {
  var first_run = funded(), second_run = funded()
  first_run.set_wait_list(["census"])
  waiting = first_run.judge(Release { ..release, spending: 101 }, "ab", receipt)
  ending = first_run.withdraw(2)
  expect not second_run.replay(ending)
  expect second_run.replay(waiting) and second_run.replay(ending)
  expect not second_run.replay(ending)
}
