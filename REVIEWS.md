# Reviews

## 2027-01-07, of e424331
Everything here was seen on the built program.

### Bugs, worst first
**1. Without CAP_LEASE, a result that's still open is charged and published in part, and the rest is lost.**
- Input: run the watcher as test/owner.sh does, without CAP_LEASE and on a file that another user
  owns, but with the default `--settle`. The budget is 100. The job writes its header, which spends
  60, and then appends its rows:

      printf 'dataset: census\nquery: q\nseed: 1\nspending: 60\n\n' > jobs/r.csv
      chown 65534 jobs/r.csv
      { sleep 5; echo Kent,1204; } >> jobs/r.csv

- Right answer: the whole file is published after the last close, as it is with CAP_LEASE. README.md
  says that a result is taken once it's closed, and that half a file is only judged in two cases.
  This is neither: nothing was moved in, and no hour passed. Rule 6 says that no result is lost.
- What it did: 2 seconds in, with the file open, it charged 60, published the header alone and removed
  the original. The row was lost, with no warning. The whole result, dropped afterwards, was
  quarantined as a `conflict`, and a rerun with a fresh seed no longer fits the budget.
- A job that never closes its file in between loses rows too, if a second writer opens and closes it.
  With `{ header; echo Essex,7 >> jobs/r.csv; sleep 5; echo Kent,1204; } >> jobs/r.csv`, Essex was
  published and Kent was lost.

**2. A name that isn't UTF-8 is cut though it's short, and its entry doesn't lead to the file.** This is minor.
- Input: a good result whose name is 100 bytes of 0xE9 and then `.csv`, with `--plain-names`.
- Right answer: it's published under those 104 bytes, since README.md and the ticket cut a name to its
  last 220 bytes. By rule 14, the entry's `file` is that name.
- What it did: it published the file under the last 58 bytes, with no warning, and cut it likewise
  without the option. A Russian name of 92 bytes in Windows-1251 lost its first 25. In `file`, each
  such byte is U+10FE00 plus the byte. No page says so, and a script that opens `file` finds nothing.

### Known gaps that could hurt, for the owner to decide
- **A budget can be spent twice without a warning.** With published/ emptied and the ledger restored
  from an older backup, 200 was released on a budget of 100. The start said nothing, though
  last-plain-entry/ was numbered beyond the ledger's end.
- **A second release can go out free.** One that was appended gzipped, without a header, in UTF-16 or
  with CR alone for line ends was published uncharged. README.md's warning names only the first two.
- Without CAP_LEASE, a file that's moved in while it's being written is charged and published in
  part, and the rest is lost.
- With `--plain-names`, a rerun under a taken name keeps its number, so the announced name still has
  the old numbers. That's the open question in NOTES.md.
- With `--plain-names`, quarantine/000002-big.csv, moved back as its note says, is published as
  000002-big.csv under entry 4, and not as big.csv.
- Renaming published/20270107-counts.csv to 20270107-counts.csv.old stops the next start, with
  "a file was delivered under entry 20270107".
- If the ledger is restored to before a `waiting` entry, that file stays in waiting/ after a raise,
  and nothing says so.
- The seeds 7 and 007 are charged as two releases.
- A new result that's dropped as .budget-watcher-TICKET-NAME, with a ticket that the ledger has, is
  removed with no entry and no log line. A job is unlikely to do that.

### Tried, with nothing wrong
- Input: names with newlines, control characters, dates or 250 bytes, every Unicode character and a
  MiB in a header, odd blank lines, spendings and settings, odd modification times, and deep paths.
- The disk: hard links, links and pipes among the results, folders and settings reached through links,
  overlapping folders, published/ or work/ removed, names taken by a folder or a dangling link, busy
  writers, and folders that come and go. `--output new/.` is refused at the start, which is harmless.
- Size: 20,000 folders moved in at once, 5,000 results of one name, and 10,000 waiting files with a
  raise and a withdrawal.
- Restarts: three runs of 900 results and 60 kills each, mixing waits, raises, clashing names, and
  `--plain-names` on and off. Every entry and every delivered byte was right.

## 2027-01-07, a second review, of 90802e1
The code is the same as above, so those two bugs are still open. Everything here was seen on the built
program, with a budget of 100 and the default `--settle` for the bugs. Below, `header SEED SPENDING`
prints a census header and its empty line.

### Bugs, worst first
**1. A few busy jobs stop every other result from being judged, for as long as they write.**
- Input: on four cores, four jobs write their rows unbuffered, and then a finished result arrives.

      for i in 1 2 3 4; do
        timeout 180 bash -c 'while :; do echo Kent,1204; done' > jobs/big$i.csv &
      done
      sleep 2; { header 1 60; echo Kent,1204; } > jobs/a.csv

- Right answer: a.csv is published in about 2 seconds. README.md says that a result is taken once it's
  closed and has been left alone for that long. It is, if the same four jobs write outside jobs/.
- What it did: it took 180 seconds, until the others stopped, and logged nothing meanwhile. Four
  `python3 -u` jobs did the same, and so did jobs that wrote under dot names. Two shell loops were
  enough with 5,000 empty folders in jobs/, once a batch of 200 results had been dropped. Two jobs at
  25,000 rows a second each did no harm.

**2. A result that takes the name of a large one is judged before it has settled, even with CAP_LEASE.**
- Input:

      { header 1 1; yes Kent,1204 | head -c 500M; } > jobs/r.csv
      sleep 2.3
      header 2 60 > jobs/.new; mv jobs/.new jobs/r.csv; sleep 1.5; echo Kent,1204 >> jobs/r.csv

- Right answer: the second result is published whole, since it was never left alone for 2 seconds
  before its last row. That happens if the first sleep is 2.6 seconds.
- What it did: it charged 60 and published the header alone. The row became a file of its own, and was
  quarantined as `malformed`. That happened with each of 2.1, 2.2, 2.3 and 2.4 seconds. With a first
  result of 2 GB, it happened from 2.3 to 2.6, the longest that I tried.

**3. A result whose own name begins with `budget-watcher-` can be lost, if it's dropped the safest way.**
- Input: write a result as jobs/.budget-watcher-test-jan.csv, and after 3 seconds rename it without
  the dot, as README.md advises. Do the same with a fresh seed as .budget-watcher-test-feb.csv.
- Right answer: both are charged and published after their renames. README.md says that names that
  begin with a dot are ignored, and rule 6 that no result is lost.
- What it did: both renames failed. The first file had been published as 000002-jan.csv, and the
  second had been deleted, with no entry and no log line. This is the last gap in the review above, but
  the job needn't know any ticket.

**4. Renaming the output folder withdraws a waiting file that nobody touched.**
- Input: with census on the wait list, drop a.csv and b.csv, which spend 150 each and wait. Run
  `mv out out2`, and the watcher soon stops. Raise the budget to 1000, and start it on out2.
- Right answer: it stops without an entry, and both files are then published. By README.md, a file is
  withdrawn when it's removed or renamed, but these stayed in the waiting/ beside their ledger.
- What it did: as it stopped, it added a `withdrawn` entry for a.csv to the moved ledger, and didn't
  log that. Only b.csv was published. 000002-a.csv stayed in waiting/, and `--status` said `"waiting":0`.
  Moving the folder back before the restart leaves the file withdrawn too.

**5. Without CAP_LEASE, a finished result isn't taken if its time is then set.** This is minor.
- Input: as in test/owner.sh, write and close another user's result, and straight away run
  `touch -c -m` on it. Trimming it by its path, as Python's `os.truncate` does, has the same effect.
- Right answer: it's taken after 2 seconds, or at worst after the hour that README.md gives.
- What it did: it logged `waiting for a job to close its file`, though nobody had it open. Both files
  were still there after 61 minutes, when one that was there at the start had been taken.

### Gaps that could hurt, for the owner to decide
- **Clearing work/ after a stop loses a charged result.** With published/ moved away, the next result
  is charged, and the watcher stops with `"out/work/000002-a.csv": no such file or folder`, though
  that file is there. If the operator then empties work/, the next start deletes the original too, and
  says nothing. No page says that work/ has to be kept.
- A budget that's lowered while a file is being copied doesn't apply to that file. One of 1 GB was
  charged and published 1.7 seconds after its budget was set to 0.
- Two watchers with different output folders can share a job folder, with no warning. They split 500
  results about evenly, so each ledger had half of the dataset's charges.

### Tried, with nothing wrong
- Settings whose link or folder is swapped during a run, odd command lines, the log in a job folder, and
  every byte in a name, through a wait, a restart and `--plain-names`.
- quarantine/ removed, the ledger touched or hard-linked, a limit on file size, and files and folders
  that can't be read or changed until later. A published/ or a ledger that links out of the output
  folder is refused at the start.
- Ten runs of about 1,500 results, some still open, while folders were renamed, swapped, hidden and
  moved between two job folders. Every result was there once and whole, and none was overlooked.
- A kill, and one or two SIGTERMs, during the copy of a large file, and a SIGTERM during a start.
- Size: a ledger of a million entries opens in 5 seconds and 250 MB. 20,000 datasets, 200 MB bodies of
  colons or blanks, and a backlog of 30,000 results in as many folders were all in good time.
