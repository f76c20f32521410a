# Release folder budget watcher

Watches the folders where jobs drop noisy results, and charges each release to its dataset's privacy
budget. A release that fits is published, and one that would overspend is quarantined with a note.
A copy costs nothing, whatever it's called, and a rerun with a fresh seed is charged again. It runs
on Linux.

## Running it
Build it with `stet build -o tmp/budget-watcher`. Then:

    mkdir -p tmp/demo/jobs && cd tmp/demo
    echo '{"budgets": {"census": 1000000}}' > settings.json
    ../budget-watcher --settings settings.json --output releases --jobs jobs &

    cat > jobs/counts.csv <<END
    dataset: census
    query: count by county
    seed: 8812
    spending: 250000

    Kent,1204
    END

    sleep 3
    cat releases/ledger.jsonl
    ls releases/published
    kill $!

Give `--jobs` once for each job folder. All amounts are whole millionths. To raise a budget, edit the
settings file while the watcher runs. The log goes to standard error, as lines of JSON.

A result begins with those four header lines, in any order, and then an empty line. It's taken once
it's closed and has been left alone for 2 seconds, or for the time given by `--settle`. Names that
begin with a dot are ignored, so the safest way to drop a result is to write it under such a name,
and then rename it.

| In the output folder | What it has |
|-|-|
| ledger.jsonl | A line for each file and each change of budget, with the dataset's running `total` and `budget`. Follow it with `tail -f`, and don't edit or rotate it |
| published/ | Results, named for their ledger entries, as in 000002-counts.csv |
| quarantine/ | Refused results, each beside a .note that says why. To have one judged again, move it back to a job folder |
| work/ | The watcher's copy of the file in hand |

| Verdict | Charge | Goes to |
|-|-|-|
| `charged`: a new dataset, query and seed, within the budget | its spending | published/ |
| `duplicate`: an exact copy of a charged file | 0 | published/ |
| `conflict`: a charged dataset, query and seed, with other contents | 0 | quarantine/ |
| `over_budget`, `unknown_dataset`, or a `malformed` header | 0 | quarantine/ |

SIGTERM, SIGINT or SIGHUP stops it after the file in hand, with exit code 0. It exits with 2 for a
wrong command line, and with 1 if it can't go on, as when the ledger can't be written. After that, a
kill or a power cut, start it again, and it finishes what it was doing. NOTES.md has the finer rules.

## What's proved
- A dataset's total never exceeds its budget, and is the exact sum of its charges.
- A release is charged exactly when its dataset, query and seed are new and it fits the budget, and
  then in full. No later release or change of budget forgets or refunds a charge.
- A release is only ruled fit to publish if a file with the same digest has paid for it. One that's
  ruled into quarantine costs nothing, and a release's ledger entry says just what was charged.
- Writing a ledger entry only succeeds once its line has been added and synced. Delivery takes such
  an entry, and only publishes the file that it names, and only if its verdict says so.

Those are about the budgets in memory and the order of calls. Each time it starts, the watcher also
checks that the ledger adds up, and that no delivered file is numbered beyond its end.

## What's only tested
Reading headers, settings and the ledger, computing digests, noticing files, the notes, the log, and
recovery from a crash. So it's only tested that charges outlast a restart, that no result is lost,
and that the published bytes are those that were judged.

src/desk.tests checks that each entry is written before its file is published, and cuts the power at
each step. src/faults.tests compares the whole program with a plain model, and runs it under disk
faults, kills and racing jobs. The scripts in test/ run the built program on real files.
