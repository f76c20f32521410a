# Reviews

## 2027-01-07, of e424331
Everything here was seen on the built program.

### Bugs, worst first
**1. Without CAP_LEASE, a result that's still open is charged and published in part, and the rest is lost.**
- Input: run the watcher as test/owner.sh does, without CAP_LEASE and on a file that another user
  owns, but with the default `--settle`. The budget is 100. The job writes its header, which spends
  60, and then appends its rows:

      printf 'dataset: census\nquery: q\nseed: 1\nspending: 60\n\n' > jobs/r.csv
      chown 65534 jobs/r.csv
      { sleep 5; echo Kent,1204; } >> jobs/r.csv

- Right answer: the whole file is published after the last close, as it is with CAP_LEASE. README.md
  says that a result is taken once it's closed, and that half a file is only judged in two cases.
  This is neither: nothing was moved in, and no hour passed. Rule 6 says that no result is lost.
- What it did: 2 seconds in, with the file open, it charged 60, published the header alone and removed
  the original. The row was lost, with no warning. The whole result, dropped afterwards, was
  quarantined as a `conflict`, and a rerun with a fresh seed no longer fits the budget.
- A job that never closes its file in between loses rows too, if a second writer opens and closes it.
  With `{ header; echo Essex,7 >> jobs/r.csv; sleep 5; echo Kent,1204; } >> jobs/r.csv`, Essex was
  published and Kent was lost.

**2. A name that isn't UTF-8 is cut though it's short, and its entry doesn't lead to the file.** This is minor.
- Input: a good result whose name is 100 bytes of 0xE9 and then `.csv`, with `--plain-names`.
- Right answer: it's published under those 104 bytes, since README.md and the ticket cut a name to its
  last 220 bytes. By rule 14, the entry's `file` is that name.
- What it did: it published the file under the last 58 bytes, with no warning, and cut it likewise
  without the option. A Russian name of 92 bytes in Windows-1251 lost its first 25. In `file`, each
  such byte is U+10FE00 plus the byte. No page says so, and a script that opens `file` finds nothing.

### Known gaps that could hurt, for the owner to decide
- **A budget can be spent twice without a warning.** With published/ emptied and the ledger restored
  from an older backup, 200 was released on a budget of 100. The start said nothing, though
  last-plain-entry/ was numbered beyond the ledger's end.
- **A second release can go out free.** One that was appended gzipped, without a header, in UTF-16 or
  with CR alone for line ends was published uncharged. README.md's warning names only the first two.
- Without CAP_LEASE, a file that's moved in while it's being written is charged and published in
  part, and the rest is lost.
- With `--plain-names`, a rerun under a taken name keeps its number, so the announced name still has
  the old numbers. That's the open question in NOTES.md.
- With `--plain-names`, quarantine/000002-big.csv, moved back as its note says, is published as
  000002-big.csv under entry 4, and not as big.csv.
- Renaming published/20270107-counts.csv to 20270107-counts.csv.old stops the next start, with
  "a file was delivered under entry 20270107".
- If the ledger is restored to before a `waiting` entry, that file stays in waiting/ after a raise,
  and nothing says so.
- The seeds 7 and 007 are charged as two releases.
- A new result that's dropped as .budget-watcher-TICKET-NAME, with a ticket that the ledger has, is
  removed with no entry and no log line. A job is unlikely to do that.

### Tried, with nothing wrong
- Input: names with newlines, control characters, dates or 250 bytes, every Unicode character and a
  MiB in a header, odd blank lines, spendings and settings, odd modification times, and deep paths.
- The disk: hard links, links and pipes among the results, folders and settings reached through links,
  overlapping folders, published/ or work/ removed, names taken by a folder or a dangling link, busy
  writers, and folders that come and go. `--output new/.` is refused at the start, which is harmless.
- Size: 20,000 folders moved in at once, 5,000 results of one name, and 10,000 waiting files with a
  raise and a withdrawal.
- Restarts: three runs of 900 results and 60 kills each, mixing waits, raises, clashing names, and
  `--plain-names` on and off. Every entry and every delivered byte was right.
