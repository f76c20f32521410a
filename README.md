# Release folder budget watcher

Watches the folders where jobs drop noisy results, and charges each release to its dataset's privacy
budget. A release that fits is published, and one that would overspend is quarantined with a note,
or waits for a raise. A copy costs nothing, whatever it's called, and a rerun with a fresh seed is
charged again. It runs on Linux.

## Running it
Build it with `stet build -o tmp/budget-watcher`. Then:

    mkdir -p tmp/demo/jobs && cd tmp/demo
    echo '{"budgets": {"census": 1000000}}' > settings.json
    ../budget-watcher --settings settings.json --output releases --jobs jobs &

    cat > jobs/counts.csv <<END
    dataset: census
    query: count by county
    seed: 8812
    spending: 250000

    Kent,1204
    END

    sleep 3
    cat releases/ledger.jsonl
    ls releases/published
    kill $!

Give `--jobs` once for each job folder. All amounts are whole millionths. To raise a budget, edit the
settings file while the watcher runs. The log goes to standard error, as lines of JSON.

A result begins with those four header lines, in any order, and then an empty line. It's published
whole, seed and all, and the ledger shows the seed too. **A reader who knows the seed may subtract the
noise,** so a job should give a label from which the seed can't be worked out.

A file holds one release. Every line after that empty line is looked at, to the end of the file. A
line counts if it begins with `dataset`, `query`, `seed` or `spending` and then a colon, in any case,
with any spaces or tabs around the name. If three or more different names are found, together or
apart, the file has more than one header, and is malformed. **A second release isn't seen if it's
compressed, or has no header of its own.**

A result is taken once it's closed and has been left alone for 2 seconds, or for the time given by
`--settle`, however long other jobs go on writing. Names that begin with a dot are ignored, so the
safest way to drop a result is to write it under such a name, and then rename it.

The watcher keeps one form of name in a job folder for itself: `.budget-watcher-TICKET-NAME`, where
TICKET is exactly 16 characters from `0123456789abcdef`, and NAME is anything. It's the name of a file
in hand, so don't make one or remove one. Every other dot name is left alone, and so is any folder
whose name begins with a dot. In waiting/, the file in hand is `.budget-watcher-NUMBER`.

If jobs run as another user, give the watcher CAP_LEASE, as with `setcap cap_lease+ep` or systemd's
`AmbientCapabilities`. Without it, Linux won't say whether their files are open, and a close doesn't
show that one is finished. **Such a file then waits until it has been left alone for an hour, unless it
was moved in from outside or from a dot name, and hasn't been written to since.** The log warns once of
each such wait. The rule has limits:
- Half a file is still judged, and the rest lost, if its job moves it or its folder in while still
  writing, even from another job folder or a dot name.
- The same goes for a job that pauses for the whole hour, unless the next limit holds its file.
- A file that's seen to have been written and not closed waits for that close, and then for the hour.
  `touch -c -m` or a truncate by path looks like such a write. An empty file waits until it isn't.
- The watcher has to see the move. So a file waits for the hour if it was there at the start, or in a
  new folder before the watcher looked, or if its folder is renamed or Linux drops some changes.
  **A few jobs that write unbuffered into the same job folder are enough for that.**

| In the output folder | What it has |
|-|-|
| ledger.jsonl | A line for each verdict and each change of budget, with the dataset's running `total` and `budget`, and for each withdrawal. Follow it with `tail -f`, and don't edit or rotate it |
| published/ | Results, named for their ledger entries, as in 000002-counts.csv, unless `--plain-names` is given |
| quarantine/ | Refused results, each beside a .note that says why. To have one judged again, move it back to a job folder |
| waiting/ | Results that wait for a raise, named for their entries. It's as private as quarantine/ |
| work/ | The watcher's copy of the file in hand |
| last-plain-entry/ | Only after `--plain-names`: an empty file named for the last entry that published a plain name, by which a start notices a lost ledger |

| Verdict | Charge | Goes to |
|-|-|-|
| `charged`: a new dataset, query and seed, within the budget | its spending | published/ |
| `duplicate`: an exact copy of a charged file | 0 | published/ |
| `conflict`: a charged dataset, query and seed, with other contents | 0 | quarantine/ |
| `over_budget` or `unknown_dataset` | 0 | quarantine/ |
| `waiting`: it would be `over_budget`, but its dataset is on the wait list | 0 | waiting/ |
| `malformed`: a bad header or a second one, which comes before any other verdict | 0 | quarantine/ |

Anyone may read the ledger, unless the umask or the output folder says otherwise. A published file's
entry has its `sha256`. A quarantined or waiting file's has no digest, and nor has the log, since a
reader could try numbers against it. The file's name and header are still shown, so a job shouldn't
name a file for its contents. **Lines that an earlier version wrote aren't rewritten, and keep their
digests.**

SIGTERM, SIGINT or SIGHUP stops it after the file in hand, with exit code 0. It exits with 2 for a
wrong command line, and with 1 if it can't go on, as when the ledger can't be written. After that, a
kill or a power cut, start it again, and it finishes what it was doing. NOTES.md has the finer rules.

If the copy in work/ has been lost by then, the start delivers the result from its original, under the
same entry and at no new charge. It can't tell that from a delivery whose file has since been taken
away, so **if the original is still in hand, such a file is delivered a second time.** If an original
that's to be published no longer has its entry's digest, it's kept, and the watcher stops with an error
that names it. Put its bytes back, or move it away. A result that was bound for waiting/ isn't
delivered again: if it's missing there, it's withdrawn, and its original is removed.

A start that finds the ledger missing or without entries, and goes on, logs one warning:
`starting a new ledger, so every total is 0`. Unless it's the first run, the ledger has been lost, and
every budget can be spent again.

A start stops if a name in published/ or quarantine/ is numbered beyond the ledger's last entry, as
000009-x.csv may be, and the error gives its path. A name that begins with eight or more digits, the
first not 0, is taken for a date and never counts. So **numbered names don't show the loss of entries
from 10,000,000 on,** and a name of your own such as 202701-counts.csv can still stop a start.

## Publishing results under their own names
With `--plain-names`, a `charged` or `duplicate` result is published under the name that it had in its
job folder, so jobs/north/counts-jan.csv becomes published/counts-jan.csv. That goes for a file that
has waited too. A long name is cut to its last 220 bytes. The entry's `file` is the name that the
result got. Files in quarantine/ and waiting/ keep their numbers.

**A result never replaces other bytes.** If published/ already has something else of that name, the
result keeps its number, as in 000007-counts-jan.csv, and the log warns:
`a result's name is taken, so it keeps its number`. So to put a rerun under an announced name, move
the earlier file out of published/ first. An exact copy of the file that has the name just shares it.

The option changes no verdict, charge or total. It may be given on one run and left out on the next,
and files that are already published, or already have their entries, keep their names.

## Waiting for a raise
List a dataset under `wait`, and its releases that don't fit go to waiting/, at no cost. Each name in
the list needs a budget. In tmp/ again:

    mkdir -p round/jobs && cd round
    echo '{"budgets": {"census": 100}, "wait": ["census"]}' > settings.json
    ../budget-watcher --settings settings.json --output releases --jobs jobs &

    printf 'dataset: census\nquery: q\nseed: 1\nspending: 150\n\nKent,1204\n' > jobs/a.csv
    sleep 3
    ls releases/waiting
    # 000002-a.csv
    ../budget-watcher --status releases
    # {"dataset":"census","budget":100,"total":0,"left":100,"waiting":1,"needs":150}

    echo '{"budgets": {"census": 150}, "wait": ["census"]}' > settings.json
    sleep 1
    ls releases/published
    # 000004-a.csv
    kill $!

`--status` prints a line for each dataset that has ever had a budget. `waiting` counts files, and
`needs` is a budget that would clear them: the total, plus each waiting query and seed that isn't
charged yet, by its first file. It only reads the ledger, whether or not a watcher is running, and
exits with 1 if that's missing or damaged.

A waiting file is *due* once the header in its entry fits, once its dataset, query and seed have been
charged for another file, or once its dataset is off the list. Due files are judged before any file in
a job folder, lowest entry number first, on the bytes that they then hold. The new entry keeps the
`source`, and its `waited` is the number of the entry under which the file waited.
- A release that fits is charged even while larger ones wait, so raise a budget in one step.
- Taking a dataset off the list sends its waiting files that don't fit to quarantine, and nothing
  leaves there by itself.
- **A due file that can't be read or copied holds up all the others,** until it's mended or withdrawn.
  The log says so.

To withdraw a waiting file, remove or rename it. Within seconds, or at the next start, it gets a
`withdrawn` entry. It then no longer waits, even if it's put back, but it can be dropped in a job
folder again. Other files in waiting/ are left alone.

## What's proved
These rules share some gaps:
- They're about steps that finish. None says that a step succeeds, or what a crash leaves.
- They suppose that the ledger keeps what was synced to the disk, and that nobody else changes it.
- Where a rule says that a file was *found* to be missing, in place or the same, it's proved that
  the watcher checked first. That the check gives the right answer is only tested.
- How names and paths are spelled is only tested, and so is reading the command line.

The rules:
- **Amounts.** A dataset's total never exceeds its budget in the ledger, and is the exact sum of its
  charges there. A release is charged exactly when its dataset, query and seed are new and it fits the
  budget, and then in full. No later release or change of budget forgets or refunds a charge.
- **Entries.** Every entry has the verdict, charge, total and budget that the entries before it call
  for (src/rules.stet). So no two entries charge for the same dataset, query and seed. A new entry
  says `waiting` in place of `over_budget` exactly when its dataset is on the wait list.
- **Waiting.** No file from a job folder gets an entry while a waiting file is due, and due files are
  judged lowest number first. No wait is ended twice. A due file's new entry has the same `source`. A
  file is only withdrawn if it was found to be missing. That the watcher gets round to due files and
  missing ones is only tested.
- **Restarts.** A restart gives the same budgets, totals, paid releases and waiting files. Each write
  leaves the ledger synced and in step with the watcher's memory, and a start reads every entry. That
  an entry reads back as it was written is checked on every write.
- **Delivery.** A file is only published under a synced entry that names it, and only if that entry
  or an earlier one has charged for the same release and digest. It's only quarantined under an entry
  that charged nothing, and after its note is saved. It's only delivered to waiting/ under a `waiting`
  entry, which charges nothing.
- **Names.** `--plain-names` can't change a verdict, or the name of a file that isn't published. A
  result is published under its entry's `file`. That name has a number in front without the option,
  and none with it, unless it was found to be taken. A file in published/ is only replaced if it was
  found to have the same bytes. That the rest of the name is the one that the job gave is only tested.
- **The file in hand.** A file is judged by the header and the SHA-256 of the bytes that were read as
  it was copied, and the copy is delivered under that entry. That the copy holds those bytes, and that
  the job had finished writing them, is only tested. A start only delivers a copy that was left in
  work/ under the last entry, and does so before it discards any.
- **Originals.** A file in a job folder, or a due one, is only removed once its result has been
  delivered, or found in place, or its wait has ended. A result is only delivered again under its own
  entry, from a new copy, and that changes no total or budget.
- **Once each.** A file taken from a job folder is judged just once, and isn't removed until its entry
  is synced. That's proved of its `ticket`, a tag that's put in the file's name when it's taken. That
  each file gets its own ticket, and is known by it after a restart, is only tested.
- **Digests.** A new entry has a `sha256` exactly when its file is to be published. That nothing else
  in the ledger or the log depends on a refused or waiting file's numbers is only tested.
- **Second headers.** If the bytes that were read have a second header, by the rule above
  (src/second_header.stet), the file is malformed, so it's neither charged nor published. No other
  file is malformed, unless its own header couldn't be read.
- **Other ways to write.** Only the functions listed in src/main.stet change any file, and only
  delivery writes to published/. The refusal of a job folder that overlaps the output folder is only
  tested.
- **Settings.** When an edit is taken up, each dataset gets its budget, or its total if that's more,
  and one that's left out can spend no more. The wait list becomes the one in the settings. No file is
  judged if the latest try at reading the settings failed.

## What's checked as it runs
- Before an entry is written, that it's one line and reads back the same.
- Before a copy that's been made again, or was left in work/, is published, that it has its entry's
  digest.
- After a failed write to the ledger, that nothing more is recorded.
- At each start, that the ledger adds up, and that no file in published/ or quarantine/ is numbered
  beyond its end. A name that's taken for a date doesn't count, and nor does a plain name that the
  ledger has. The number in last-plain-entry/ is checked too, but only while published/ has something
  in it.

## What's only tested
Reading headers and settings, noticing that a file or an edit has arrived and is complete, the notes'
wording, the log, what `--status` prints, the folders' permissions, which files in work/ a start
discards, and what a crash or a power cut leaves on the disk. So it's only tested that no result is
lost, that no crash withdraws a waiting file, that the watcher can start again after a crash, and that
the file in published/ holds all of the original's bytes, and just those that were judged.

- src/model.tests compares the whole program with a plain model, through every verdict, with renames,
  copies, moves back from quarantine, withdrawals, edits of the settings and of waiting files, kills,
  power cuts, and runs with and without `--plain-names`.
- src/desk.tests checks that each entry is written before its file is published, and cuts the power
  at each step, and at each step of a recovery.
- src/faults.tests runs the program under disk faults, kills, signals and racing jobs.
- src/unpaid.tests covers second headers, refused files' digests, a ledger from an earlier version,
  and the warning of a new ledger.
- src/waiting.tests covers waiting, raises, withdrawals and the status, and test/waiting.sh kills the
  built program again and again as a raise lets 1,500 files through.
- src/plain_names.tests covers plain names, those that are taken or look numbered, and a ledger that
  has lost one. test/plain_names.sh kills the built program as it publishes 1,000 of them.
- src/lost_copies.tests covers deliveries whose copies are lost. src/desk.tests loses the copy at each
  step, by each route to the output folder, and test/lost_copy.sh loses a large one.
- src/dot_names.tests draws dot names that are nearly the watcher's own.
- src/inbox.tests keeps another user's file open through restarts, renames and lost changes, and draws
  what its writers may do. src/other_users.tests runs the whole program on such files.
- The scripts in test/ run the built program on real files. busy.sh does so beside four busy jobs, and
  owner.sh where Linux won't say whether a file is open, as for another user's job. That needs root,
  and is skipped otherwise. No test runs a job as another user, so the permissions that such a setup
  needs aren't tested.
