# Notes

## Open questions about the spec
- **Should a published file still show its seed?** The spec says to move the file, so it's published
  whole, header and all, and the ledger has the seed too. Anyone who knows the seed and the noise
  generator can subtract the noise. So if those folders are public, jobs should put a label for the
  seed in the header, such as its hash, and not the seed itself.
- **Who may read the ledger?** It's readable by all users, unless the umask or the output folder says
  otherwise, and it has the header and SHA-256 of refused results too. If a result is only a number or
  two, a reader can find them by trying each, though nobody paid for them. The alternatives are a
  private ledger, or one without the digests of refused files.
- **Can one file hold several releases?** Only its first header is read. So if a job appends a rerun
  to a file that hasn't been taken yet, both are published for the first one's spending. The
  alternative is to quarantine a file whose body has another header in it.
- **What if a file repeats a charged dataset, query and seed, but its bytes differ?** The spec says
  that it's charged nothing, but not where it goes. Publishing it would give away numbers that nobody
  paid for, as when a seed is reused on newer data. So it's quarantined. An exact copy is published.
- **What if a budget is lowered below what's been charged, or taken out of the settings?** A charge
  can't be undone, so the budget stops at the total charged, and nothing more can be spent.
- **Does raising a budget release what's in quarantine?** No, since a quarantined file is never
  charged. An operator moves the file back to a job folder, where it's judged as a new arrival.
- **May a release spend 0?** The spec says that each release spends part of the allowance, so a
  spending of 0 is taken for a job's mistake, and the file is quarantined.
- **Do jobs run as another user, and is an hour's wait acceptable then?** A watcher without CAP_LEASE
  can't ask Linux whether such a job's file is open, and publishing half of one can't be undone. So
  when it's in doubt (see below) it waits an hour, even for a file that's in fact finished. A job that's
  silent for that whole hour still has its half judged, and loses the rest. So does one that moves a
  file or folder in, even from another job folder, while it's still writing. On a local disk, giving
  the watcher CAP_LEASE ends both the wait and the risk.

## Rules that must always hold
1. A dataset's total charge never exceeds its budget, and is the exact sum of its charges.
2. A dataset, query and seed are charged at most once, whatever the file is called.
3. A release with a fresh seed is charged in full, or else it isn't published.
4. A quarantined file is never charged, and has a note that says why it's there.
5. A published file always has a ledger entry, which was on the disk first, and it holds the very
   bytes that were judged.
6. No result file is lost, and no charge is forgotten, even if the power fails.

## Other rules
- Datasets, queries and seeds are compared exactly, apart from spaces around them. So the seeds 7 and
  007 are two releases.
- A header's names may be in any case, and lines with other names are skipped. CR LF and a byte-order
  mark are allowed. A field that's empty or repeated makes it malformed, and so does a header that
  doesn't end within the file's first MiB.
- Of the files that are ready at the same time, the one that was modified first is judged first.
- While the settings file is missing or invalid, results wait in their job folders. At startup,
  that's an error.
- Links, pipes and devices are left where they are, with a warning. A file that can't be read,
  renamed or copied isn't charged, and is tried again each minute. A folder that can't be listed is
  tried again too.
- Linux only says whether a file is open to its owner, to root or with CAP_LEASE. For any other file,
  the watcher goes by the writes and closes that it sees, and leaves an empty one where it is, since
  its job may have yet to write. What's moved in from outside or from a dot name counts as finished.
- Such a file is in doubt if it was there at startup, was in a new folder before the watcher looked,
  or had its folder renamed, or if Linux dropped some changes, as it does in a backlog of thousands.
  It's then taken once it's seen to be closed, or after an hour with no sign of its job.
- A file is renamed to .budget-watcher-TICKET-NAME while it's judged. One that's left under such a
  name is still to be finished, so don't remove it. If the ledger already has its ticket, it isn't
  judged again, and the watcher tries each minute to remove it.
- What's delivered is a copy that belongs to the watcher's user, with the last 220 bytes of the
  original's name. It makes quarantine/ and work/ so that only that user can open them. If they were
  there already, they keep their permissions, with a warning if others can open them.
- A start removes the watcher's own leftover copies from work/, which it knows by their entry numbers.
  Other files in the output folder are left alone.
- A ledger line that a crash left unfinished is dropped. Any other damage stops the watcher from
  starting, and so does a file in published/ or quarantine/ that's numbered beyond the last entry.
  If those folders have been emptied, a ledger that's removed or cut short goes unnoticed, and the
  charges that it lost are forgotten.
- A result whose path is longer than about 4,000 bytes may only be found at the next start.
- The watcher stops if a job folder is removed or replaced, or at its next entry if the ledger is.
- No job folder may overlap another or the output folder, or hold the settings file. Only one watcher
  can use an output folder.
- An entry whose delivery was interrupted may be logged twice, with the same number.
