import ./journal { Journal }

const release = Release { dataset: "census", query: "count", seed: "7", spending: 60 }
const receipt = Receipt { source: "jobs/a.csv", file: "000002-a.csv", ticket: "01" }

test "an entry is one flat line, with its dataset's running total" {
  var funded = Journal.new()
  _ = funded.change_budget("census", 100)
  entry = Entry {
    number: 2,
    time: Moment.epoch(),
    event: Flat(funded.judge(release, "ab", receipt)),
  }

  expect entry.line()
    == `{"event":"release","number":2,"time":"1970-01-01T00:00:00.000Z","verdict":"charged",`
      + `"charge":60,"total":60,"budget":100,"dataset":"census","query":"count","seed":"7",`
      + `"spending":60,"sha256":"ab","source":"jobs/a.csv","file":"000002-a.csv","ticket":"01"}`
      + "\n"
}

test "every entry is one line, and reads back" (event: Event) {
  entry = Entry { number: 1, time: Moment.epoch(), event: Flat(event) }
  expect entry.line().count("\n") == 1 and parse(entry.line()) == entry
}
