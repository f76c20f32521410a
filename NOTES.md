# Notes

## Open questions about the spec
- **Should a published file still show its seed?** The spec says to move the file, so it's published
  whole, header and all, and the ledger has the seed too. Anyone who knows the seed and the noise
  generator can subtract the noise. So if those folders are public, jobs should put a label for the
  seed in the header, such as its hash, and not the seed itself.
- **What if a file repeats a charged dataset, query and seed, but its bytes differ?** The spec says
  that it's charged nothing, but not where it goes. Publishing it would give away numbers that nobody
  paid for, as when a seed is reused on newer data. So it's quarantined. An exact copy is published.
- **What if a budget is lowered below what's been charged, or taken out of the settings?** A charge
  can't be undone, so the budget stops at the total charged, and nothing more can be spent.
- **Does raising a budget release what's in quarantine?** No, since a quarantined file is never
  charged. An operator moves the file back to a job folder, where it's judged as a new arrival.
- **May a release spend 0?** The spec says that each release spends part of the allowance, so a
  spending of 0 is taken for a job's mistake, and the file is quarantined.
- **Do jobs run as another user, and write their results in place?** Then a watcher that isn't root
  can't always tell a finished file from a paused one. If a job wrote half of a file before the
  watcher started, or in a folder that it had only just made, and pauses for the settling time, that
  half is judged and the rest is lost. Such jobs should write under a dot name, and then rename.

## Rules that must always hold
1. A dataset's total charge never exceeds its budget, and is the exact sum of its charges.
2. A dataset, query and seed are charged at most once, whatever the file is called.
3. A release with a fresh seed is charged in full, or else it isn't published.
4. A quarantined file is never charged, and has a note that says why it's there.
5. A published file always has a ledger entry, which was on the disk first, and it holds the very
   bytes that were judged.
6. No result file is lost, and no charge is forgotten, even if the power fails.

## Other rules
- Datasets, queries and seeds are compared exactly, apart from spaces around them. So the seeds 7 and
  007 are two releases.
- A header's names may be in any case, and lines with other names are skipped. CR LF and a byte-order
  mark are allowed. A field that's empty or repeated makes it malformed, and so does a header that
  doesn't end within the file's first MiB.
- Of the files that are ready at the same time, the one that was modified first is judged first.
- While the settings file is missing or invalid, results wait in their job folders. At startup,
  that's an error.
- Links, pipes and devices are left where they are, with a warning. A file that can't be read,
  renamed or copied isn't charged, and is tried again each minute. So is a folder that can't be listed.
- Linux only says whether a file is open to its owner or to root. For another user's file, the
  watcher goes by the writes and closes that it has seen since it began to watch that folder, and
  leaves an empty file where it is, since its job may have yet to write. A close just after
  the file's folder is renamed can be missed, so a file that was open then is taken after an hour
  with no sign of its job.
- A file is renamed to .budget-watcher-TICKET-NAME while it's judged. One that's left under such a
  name is still to be finished, so don't remove it.
- What's delivered is a copy that belongs to the watcher's user, with the last 220 bytes of the
  original's name. It makes quarantine/ and work/ so that only that user can open them. If they were
  there already, they keep their permissions, with a warning if others can open them.
- A start removes the watcher's own leftover copies from work/, which it knows by their entry numbers.
  Other files in the output folder are left alone.
- A ledger line that a crash left unfinished is dropped. Any other damage stops the watcher from
  starting, and so does a file in published/ or quarantine/ that's numbered beyond the last entry.
- The watcher stops if a job folder is removed or replaced, or at its next entry if the ledger is.
- No job folder may overlap another or the output folder, or hold the settings file. Only one watcher
  can use an output folder.
- An entry whose delivery was interrupted may be logged twice, with the same number.
