# Release folder budget watcher

A statistics team publishes noisy counts and averages from sensitive datasets, and each release spends
part of its dataset's privacy budget. This Linux program keeps that spending within the budget. It
watches the folders where jobs drop their results, charges each new release in a ledger, and publishes
it. A release that would overspend is quarantined with a note, or waits for a raise. A copy costs
nothing, whatever it's called, but a rerun with a fresh seed is charged again.

## Running it
Run these commands at the top of the project. They build the watcher, give the dataset `census` a
budget, and drop a result that spends a quarter of it. All amounts are whole millionths.

    stet build -o tmp/budget-watcher
    mkdir -p tmp/demo/jobs && cd tmp/demo
    echo '{"budgets": {"census": 1000000}}' > settings.json
    ../budget-watcher --settings settings.json --output releases --jobs jobs 2> log &

    printf 'dataset: census\nquery: count\nseed: 8812\nspending: 250000\n\nKent,1204\n' > jobs/counts.csv
    sleep 3
    ls releases/published
    # 000002-counts.csv
    ../budget-watcher --status releases
    # {"dataset":"census","budget":1000000,"total":250000,"left":750000,"waiting":0,"needs":250000}

    kill $!
    cd ../..

The published file is named for its entry in releases/ledger.jsonl, where entry 1 is the budget.

Give `--jobs` once for each job folder. To raise a budget, edit the settings file while the watcher
runs. The log goes to standard error, as lines of JSON. Read the [limits](#limits) before you use it on
real data. NOTES.md has the finer rules.

## What a job drops
A result begins with four header lines, in any order, and then an empty line. A line of only blanks
ends the header too. This is the file from the example:

    dataset: census
    query: count
    seed: 8812
    spending: 250000

    Kent,1204

A result is taken once it's closed and has been left alone for 2 seconds, or for the time given by
`--settle`. Names that begin with a dot are ignored, so the safest way to drop a result is to write it
under such a name, and then rename it.

## Where a result goes
Each result gets a verdict, which decides its charge and its folder.

| Verdict | When it's given | Charge | Folder |
|-|-|-|-|
| `charged` | Its dataset, query and seed are new, and it fits the budget. | its spending | published/ |
| `duplicate` | It's an exact copy of a charged file. | 0 | published/ |
| `conflict` | Its dataset, query and seed were charged for other contents. | 0 | quarantine/ |
| `over_budget` | It would spend more than is left. | 0 | quarantine/ |
| `unknown_dataset` | Its dataset has never had a budget. | 0 | quarantine/ |
| `waiting` | It would be `over_budget`, but its dataset is on the wait list. | 0 | waiting/ |
| `malformed` | It has a bad header or a second one. This comes before any other verdict. | 0 | quarantine/ |

The output folder holds the following:
- **ledger.jsonl** has a line for each verdict and each change of budget, with the dataset's running
  `total` and `budget`, and a line for each withdrawal. Follow it with `tail -f`, and don't edit or
  rotate it.
- **published/** has the results that were paid for. Each one's entry has its `sha256`.
- **quarantine/** has the refused results, each beside a .note that says why. Nothing leaves it by
  itself, even after a raise. To have a file judged again, move it back to a job folder.
- **waiting/** has the results that wait for a raise. It's as private as quarantine/. The ledger and the
  log have no digest of a file in either, since a reader could try numbers against it.
- **work/** has the watcher's copy of the *file in hand*, which is the one that it's judging.
- **last-plain-entry/** only appears after `--plain-names`. It has an empty file, named for the last
  entry that published a plain name.

## Waiting for a raise
If you list a dataset under `wait`, its releases that don't fit go to waiting/, at no cost. Each name in
the list needs a budget. This example follows on from the first:

    mkdir -p tmp/round/jobs && cd tmp/round
    echo '{"budgets": {"census": 100}, "wait": ["census"]}' > settings.json
    ../budget-watcher --settings settings.json --output releases --jobs jobs 2> log &

    printf 'dataset: census\nquery: q\nseed: 1\nspending: 150\n\nKent,1204\n' > jobs/a.csv
    sleep 3
    ls releases/waiting
    # 000002-a.csv
    ../budget-watcher --status releases
    # {"dataset":"census","budget":100,"total":0,"left":100,"waiting":1,"needs":150}

    echo '{"budgets": {"census": 150}, "wait": ["census"]}' > settings.json
    sleep 1
    ls releases/published
    # 000004-a.csv

    kill $!
    cd ../..

`--status` prints a line for each dataset that has ever had a budget. `waiting` counts files, and
`needs` is a budget that would clear them: the total, plus each waiting query and seed that isn't
charged yet, by its first file. It only reads the ledger, whether or not a watcher is running, and
exits with 1 if that's missing or damaged.

A waiting file is *due* once the header in its entry fits, once its dataset, query and seed have been
charged for another file, or once its dataset is off the list. Due files are judged before any file in
a job folder, lowest entry number first, on the bytes that they then hold. The new entry keeps the
`source`, and its `waited` is the number of the entry under which the file waited.

A release that fits is charged even while larger ones wait, so raise a budget in one step. Taking a
dataset off the list sends its waiting files that don't fit to quarantine.

To withdraw a waiting file, remove or rename it. Within seconds, or at the next start, it gets a
`withdrawn` entry. It then no longer waits, even if it's put back, but it can be dropped in a job
folder again. Other files in waiting/ are left alone.

## Publishing results under their own names
With `--plain-names`, a `charged` or `duplicate` result is published under the name that it had in its
job folder, so jobs/north/counts-jan.csv becomes published/counts-jan.csv. That goes for a file that
has waited too. A long name is cut to its last 220 bytes. The entry's `file` is the name that the
result got. Files in quarantine/ and waiting/ keep their numbers.

A result never replaces other bytes. If published/ already has something else of that name, the result
keeps its number, as in 000007-counts-jan.csv, and the log warns:
`a result's name is taken, so it keeps its number`. So to put a rerun under an announced name, move
the earlier file out of published/ first. An exact copy of the file that has the name just shares it.

The option may be given on one run and left out on the next. Files that are already published, or
already have their entries, keep their names.

## Stopping and starting again
SIGTERM, SIGINT or SIGHUP stops the watcher after the file in hand, with exit code 0. It exits with 2
for a wrong command line, and with 1 if it can't go on, as when the ledger can't be written. After
that, a kill or a power cut, start it again, and it finishes what it was doing.

If the copy in work/ has been lost by then, the start delivers the result from its original, under the
same entry and at no new charge. If an original that's to be published no longer has its entry's
digest, it's kept, and the watcher stops with an error that names it. Put its bytes back, or move it
away. A result that was bound for waiting/ isn't delivered again: if it's missing there, it's
withdrawn, and its original is removed.

A start also looks for signs that the ledger has lost entries. It stops if a name in published/,
quarantine/ or last-plain-entry/ is numbered beyond the ledger's last entry, as 000009-x.csv may be, and
the error gives its path. If it finds the ledger missing or without entries, and goes on, it warns once,
before the first entry: `starting a new ledger, so every total is 0`. Unless it's the first run, the
ledger has been lost, and every budget can be spent again.

## More about job folders
**A file holds one release.** Every line after the header is looked at, to the end of the file. A line
ends at LF. It counts if it begins with `dataset`, `query`, `seed` or `spending` and then a colon, in
any case, with any spaces or tabs around the name. If three or more different names are found, together
or apart, the file has more than one header, and is malformed.

**The watcher keeps one form of name for itself.** The file in hand is renamed to
`.budget-watcher-TICKET-NAME`, where TICKET is exactly 16 characters from `0123456789abcdef`, and NAME
is anything. Don't make or remove such a file. Every other dot name is left alone, and so is any folder
whose name begins with a dot. In waiting/, the file in hand is `.budget-watcher-NUMBER`.

**If jobs run as another user, give the watcher CAP_LEASE,** as with `setcap cap_lease+ep` or systemd's
`AmbientCapabilities`. Root usually has it. Without it, Linux won't say whether another user's file is
open, and a close doesn't show that one is finished. Such a file then waits until it has been left alone
for an hour, unless it was moved in from outside or from a dot name, and hasn't been written to since.
The log warns once of each such wait.

## Limits
### What readers can learn
- A result is published whole, seed and all, and the ledger shows the seed too. **A reader who knows
  the seed may subtract the noise,** so a job should give a label from which the seed can't be worked
  out.
- Anyone may read the ledger, unless the umask or the output folder says otherwise. It shows the name
  and header of a quarantined or waiting file, so a job shouldn't name a file for its contents.
- Ledger lines that an earlier version wrote aren't rewritten, so they keep refused files' digests.
- **A second release in a file isn't seen, and so goes out free,** if it's compressed, is in UTF-16, has
  CR alone for line ends, or has no header of its own.

### Budgets and the ledger
- A budget that's lowered while a file is being copied doesn't apply to that file.
- Two watchers with different output folders can share a job folder, with no warning. Each ledger then
  has only some of the charges.
- An older ledger, such as one from a backup, forgets later waits, and those files just stay in
  waiting/. **With published/ emptied, it forgets later charges unnoticed,** unless quarantine/ has a
  later file.
- A name that begins with eight or more digits, the first not 0, is taken for a date. So numbered names
  don't show the loss of entries from 10,000,000 on. A shorter date in a name of your own, such as
  202701-counts.csv, can still stop a start.

### Taking and delivering results
- A result that takes a large one's name just as that's being taken can skip its settling. If its job
  hasn't finished, only part of it is judged.
- A due file that can't be read or copied holds up all the others, until it's mended or withdrawn. The
  log says so.
- Renaming the output folder during a run can withdraw a waiting file, so stop the watcher first.
- A start can't tell a lost copy from a delivered file that has since been taken away. If the original
  is still in hand, such a file is delivered a second time.
- A name that isn't UTF-8 may be cut well under 220 bytes, and its entry's `file` doesn't open it.
- With `--plain-names`, a file that's moved back from quarantine keeps its old number, unless you take
  that off its name.

### Another user's files, without CAP_LEASE
- Half a file is still judged, and the rest lost, if its job moves it or its folder in while still
  writing, even from another job folder or a dot name.
- The same goes for a job that pauses for the whole hour, unless the next limit holds its file.
- A file that's seen to have been written and not closed waits for that close, and then for the hour.
  `touch -c -m` or a truncate by path looks like such a write. An empty file waits until it isn't.
- The watcher has to see the move. So a file waits for the hour if it was there at the start, or in a
  new folder before the watcher looked, or if its folder is renamed or Linux drops some changes.
  **A few jobs that write unbuffered into the same job folder are enough for that.**

## What's proved and what's only tested
`stet prove` proves these rules:
- **Amounts.** A dataset's total never exceeds its budget in the ledger, and is the exact sum of its
  charges there. A release is charged exactly when its dataset, query and seed are new and it fits, and
  then in full. Every entry has the verdict and amounts that the earlier ones call for (src/rules.stet).
- **Restarts.** Each entry is synced, and a start reads them all. So a restart gives the same budgets,
  totals, paid releases and waiting files.
- **Judging.** A file is judged by the header and the SHA-256 of the bytes that were read. It's
  malformed exactly when that header can't be read or there's a second one (src/second_header.stet).
  No ticket is judged twice, unless its file is waiting. Only a new entry that publishes has a digest.
- **Delivery.** A file is only published under a synced entry that names it, once the same release and
  digest have been charged. It only replaces a file that was found to have the same bytes. A
  quarantined or waiting file's entry charged nothing, and a note is saved before its file is
  quarantined.
- **Names.** `--plain-names` can't change a verdict, or the name of a file that isn't published. A
  published result gets the name that the option calls for, unless that was found to be taken.
- **Originals.** An original is only removed after its entry is synced, and its result has been
  delivered, or found in place, or its wait has ended. Delivering it again changes no total or budget.
  Only the functions that src/main.stet lists change any file.
- **Waiting.** A new entry says `waiting` in place of `over_budget` exactly when its dataset is listed.
  No file from a job folder gets an entry while a waiting file is due, and due files are judged lowest
  number first. No wait is ended twice. A file is only withdrawn if it was found missing.
- **Settings.** When an edit is taken up, each dataset gets its budget, or its total if that's more, and
  one that's left out can spend no more. The wait list becomes the one in the settings. No file is
  judged if the latest try at reading the settings failed.

The proofs are about steps that finish, so none says that a step succeeds, or what a crash leaves. They
suppose that the ledger keeps what was synced, and that nobody else changes it. Where a file was *found*
to be so, it's proved that the watcher looked first, but only tested that it gets the right answer.

Some rules are checked as the program runs. Each entry has to read back as it was written, and nothing
is recorded after a failed write. A copy that was left in work/, or made again, has to have its entry's
digest to be published. Each start checks that the ledger adds up, and looks for lost entries.

Everything else is only tested, by `stet test --scripts`. That includes:
- that no crash or power cut loses a result, withdraws a waiting file or prevents the next start;
- that a file is complete when it's taken, gets its own ticket, and is known by it after a restart;
- that the delivered copy holds just the bytes that were judged, and all of the original's;
- that the watcher gets round to new files, due ones, missing ones and edits of the settings;
- how it reads headers, settings and the command line, and refuses folders that overlap;
- how names and paths are spelled, the folders' permissions, and which files in work/ a start discards;
- what the notes, the log and `--status` say, and that neither the ledger nor the log depends on a
  refused or waiting file's numbers.

Most of the tests in src/ run on a simulated machine, and scene.tests has their helpers. model.tests
compares the whole program with a plain model, desk.tests cuts the power at each step, and faults.tests
adds disk faults, kills and racing jobs. The scripts in test/ run the built program on real files.
owner.sh runs it without CAP_LEASE, and is skipped unless you're root. The hour is only tested on
simulated time. No test runs a job as another user, so the permissions that such a setup needs aren't
tested.
