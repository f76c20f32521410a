# Notes

## Rules that must always hold
1. A dataset's total charge never exceeds its budget, and is the exact sum of its charges.
2. A dataset, query and seed are charged at most once, whatever the file is called. A release with a
   fresh seed is charged in full, or else it isn't published.
3. A quarantined or waiting file costs nothing, and no new ledger line or log line shows its numbers or
   its digest. A quarantined one has a note that says why it's there.
4. A published file always has a ledger entry, which was on the disk first, and it holds the very bytes
   that were judged. That's so even if a later run finishes the delivery, which changes no charge or
   total.
5. No result is lost, and no charge is forgotten, even if the power fails. The watcher only removes an
   original once its result has been delivered or withdrawn.
6. A file with a second header, by the rule in README.md, is never charged or published.
7. A restart gives the same totals, budgets and later verdicts, even on an earlier version's ledger.
8. A raise goes to waiting files first: no file from a job folder is judged while one is due.
9. Each `waiting` entry is ended by one later entry at most. No kill or power cut withdraws a waiting
   file, reorders it or delivers it twice.
10. `--plain-names` changes no verdict, charge or total. An entry's `file` is the name under which its
    result was delivered, whatever options the run that finishes the delivery has.
11. A dot name in a job folder is left alone, unless it has the watcher's own form.
12. Where Linux won't say whether a file is open, it's only taken as it was moved in, or after it has
    been left alone for an hour.
13. However long other jobs go on writing, a finished result is taken soon after it has settled. The
    exception is a file under rule 12: once Linux has dropped changes, it waits for the hour even if it
    was moved in.

## Other rules
### Headers
- A header's names may be in any case, and lines with other names are skipped. CR LF and a byte-order
  mark are allowed. A field that's empty or repeated makes it malformed, and so does a spending of 0, or
  a header that doesn't end within the file's first MiB.
- Datasets, queries and seeds are compared exactly, apart from spaces around them. So the seeds 7 and
  007 are two releases.
- A file whose own header is malformed gets that problem, even if it has a second header too.
- After a byte-order mark, a name doesn't count toward a second header.

### Settings
- A budget that's lowered below its total, or taken out of the settings, stops at the total. The log
  warns if that's more than the settings allow.
- While the settings file is missing or invalid, results stay in their job folders or in waiting/,
  though withdrawals are still recorded. At startup, that's an error.

### Job folders
- No job folder may overlap another or the output folder, or hold the settings file. The watcher stops
  if one is removed or replaced.
- Of the files that are ready at the same time, the one that was modified first is judged first.
- Links, pipes and devices are left where they are, with a warning. A file that can't be read,
  renamed or copied isn't charged, and is tried again each minute. A folder that can't be listed is
  tried again too.
- A file's hour begins again at each change that's seen, even a close, a rename or a new mode. A hard
  link that's made in a job folder wasn't moved in, so it has the hour to wait. A file that's renamed
  during its hour is warned of again.
- When Linux drops changes, the job folder is listed again. A file with the same size and time goes on
  with its settling, and with its hour if that had begun.
- A result whose path is longer than about 4,000 bytes may only be found at the next start.

### The output folder
- Only one watcher can use an output folder.
- What's delivered is a copy that belongs to the watcher's user, with the last 220 bytes of the
  original's name.
- The watcher makes quarantine/, waiting/ and work/ so that only its user can open them. If they were
  there already, they keep their permissions, with a warning if others can open them.
- A start removes the watcher's own leftover copies from work/, which it knows by their entry numbers.
  Other files in the output folder are left alone, and so is the note of a file that leaves quarantine.
- A name in published/ is taken by whatever has it now: a result, or anyone's file, folder or link.
  It's free again once that's removed, so several entries may have the same `file`.
- A numbered name that's taken in published/ or waiting/ gets another leading zero.

### Waiting files
- A due file that can't be taken, as when it's open for writing, is logged once. It's tried again every
  2 seconds until it's taken, withdrawn or no longer due.
- A due file that has been edited may get `waiting` again. It then waits under its new entry, behind
  the others. Each of a file's entries has the same `ticket`.
- Once a due file is in hand, it's too late to withdraw it. If a crash leaves it so, the next start
  finishes with it or gives it its name back.
- waiting/ is looked over each second, so a file that's back before it's missed goes on waiting. One
  that's replaced by a link, a pipe or a folder is withdrawn, and so are all if waiting/ itself goes.

### Interrupted deliveries
- An entry stands once it's written. So if an earlier version charged a file with a second header, and
  crashed before publishing it, the next start finishes that. A later copy of it is malformed.
- A file that's left in hand isn't judged again if the ledger already has its ticket. It's delivered
  unless its result is found in place, and then removed. That's done at the start, or as soon as it's
  found, and what fails is tried each minute.
- A result is in place if published/ has its name with the entry's digest, or quarantine/ has its name
  and its note. Its original is then removed even if that has changed. A refused result has no digest,
  so it's delivered again as its original now is.
- A copy in work/ that's to be published counts as lost if it doesn't have its entry's digest.
- If both the copy and the original are gone, the start goes on, and the charge stands. The original is
  a `duplicate` if it's dropped again.
- An original in waiting/ that's needed for a delivery, and can't be copied, stops the start.
- If other bytes are put under a name in published/ after its entry is written, and before its result
  is delivered, the watcher stops. It delivers the result at the first start after they're moved away.
  But if the ledger has later entries by then, it keeps the original, and warns each minute instead.
- An entry whose delivery was interrupted may be logged twice, with the same number.

### The ledger
- A line that a crash left unfinished is dropped, but a last entry that only lacks its newline counts,
  for a start and for `--status`. Any other damage stops the watcher from starting.
- For a ledger with no entries, `--status` prints nothing and exits with 0.
- A start that's refused for its settings doesn't warn of a new ledger, and the next one does.
- If the ledger is removed or replaced during a run, the watcher stops at its next entry.
- A name in waiting/ never stops a start, whatever its number, and nor does a plain name that one of the
  ledger's entries published.
- The number in last-plain-entry/ only stops a start while published/ has anything in it. It isn't
  synced, so a power cut may leave it at an earlier entry until the next plain name is published.
- Versions that kept refused files' digests can't open a ledger that has a refusal without one, and
  versions without `wait` can't open one that has a `waiting` entry.
