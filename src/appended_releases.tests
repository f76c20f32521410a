// Files that hold a second release. These tests run the real main on a simulated machine.
import server/scenarios { read_file }
import ./samples { release }
import ./scene { audit, drop, ledger_entries, results_in, start, story, verdict_on, with_folders }

with scenarios

const two_headers = "the file has more than one header"

test "a rerun that's appended to a result is quarantined, and each can then be judged alone" {
  with_folders(() => {
    _ = start()
    both = release(1, 60) + release(2, 60)
    expect verdict_on(both) == two_headers
    expect results_in("out/quarantine") == [both] and results_in("out/published").is_empty()
    expect read_file("out/quarantine/000002-a.note") is some(note)
      and note.contains("Split it into a file for each release.")

    expect verdict_on(release(1, 60)) == "charged" and audit() == 60
    expect verdict_on(release(2, 60)) == "over_budget" and audit() == 60
  })
}

test "three of a second header's names are enough, however they're written" {
  with_folders(() => {
    _ = start()
    expect verdict_on(release(1, 10).trim_end() + release(2, 10)) == two_headers
    expect verdict_on(release(1, 10) + "SEED : 2\r\nKent,9\r\n Query:q\r\nspending:") == two_headers
    expect audit() == 0
  })
}

test "two of the names aren't a second header, however often they come" {
  with_folders(() => {
    _ = start()
    contents = release(1, 10)
      + "dataset: census\nquery: a\nquery: b\nseed,spending\nseeds: 3\n# spending: 4\n"
    expect verdict_on(contents) == "charged" and audit() == 10
    expect results_in("out/published") == [contents]
  })
}

test "a second header comes before any verdict but that on the file's own header" {
  with_folders(() => {
    _ = start()
    expect verdict_on(release(1, 60)) == "charged"
    for first in [release(1, 60), release(2, 60), release(3, 10, "tax")] {
      expect verdict_on(first + release(4, 10)) == two_headers
    }

    expect verdict_on("seed: 5\n" + release(5, 10) + release(4, 10))
      == "the header has more than one seed"
  })
}

test "a line of only blanks ends a header, so what's appended after it is a second one" {
  with_folders(() => {
    _ = start()
    alone = release(1, 10).replace("\n\n", "\n \t\n")
    drop("a.csv", alone)
    drop("b.csv", release(2, 10).replace("\n\n", "\n \t\n") + release(3, 10))
    expect story() == ["2 charged 000002-a.csv", "3 malformed 000003-b.csv"]
    expect read_file("out/published/000002-a.csv") == alone
    expect ledger_entries()[2].at("problem").text() == two_headers
  })
}
