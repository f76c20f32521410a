# Notes

## Open questions about the spec
- Without CAP_LEASE, should a file that was moved in be taken promptly even if Linux has since dropped
  some changes, as it does beside busy jobs? The ticket wants results to get past such jobs, but also
  says that no file is taken sooner than before, and a dropped change may be the move or a write. So it
  waits for the hour, once, however long those jobs go on. With CAP_LEASE it isn't held up.

## Rules that must always hold
1. A dataset's total charge never exceeds its budget, and is the exact sum of its charges.
2. A dataset, query and seed are charged at most once, whatever the file is called.
3. A release with a fresh seed is charged in full, or else it isn't published.
4. A quarantined file is never charged, and has a note that says why it's there.
5. A published file always has a ledger entry, which was on the disk first, and it holds the very
   bytes that were judged.
6. No result file is lost, and no charge is forgotten, even if the power fails.
7. A file with a second header, by the rule in README.md, is never charged or published.
8. No new ledger line or log line has a digest of a file that it sends to quarantine.
9. A restart gives the same totals, budgets and later verdicts, on an old ledger or a new one.
10. A raise goes to waiting files first: no file from a job folder is judged while one is due.
11. A waiting file costs nothing, and its numbers and digest stay private, until an entry publishes it.
12. Each `waiting` entry is ended by one later entry at most. No kill or power cut loses a waiting
    file, withdraws it, reorders it or delivers it twice.
13. `--plain-names` changes no verdict, charge or total.
14. An entry's `file` is the name under which its result was delivered, whatever options the run that
    finishes the delivery has.
15. A dot name in a job folder is left alone, unless it has the watcher's own form.
16. Where Linux won't say whether a file is open, it's only taken as it was moved in, or after it has
    been left alone for an hour.
17. However long other jobs go on writing, a finished result is taken soon after it has settled.
18. The watcher only removes a result that has been delivered or withdrawn.
19. Finishing a delivery changes no charge or total, and publishes only the bytes that were judged.

## Other rules
- A file that repeats a charged dataset, query and seed with other bytes is quarantined.
- A budget that's lowered below its total, or taken out of the settings, stops at the total.
- A spending of 0 is refused as malformed.
- A raise doesn't release anything from quarantine. A file that's moved back is a new arrival.
- A file is published whole, seed and all.
- Datasets, queries and seeds are compared exactly, apart from spaces around them. So the seeds 7 and
  007 are two releases.
- A header's names may be in any case, and lines with other names are skipped. CR LF and a byte-order
  mark are allowed. A field that's empty or repeated makes it malformed, and so does a header that
  doesn't end within the file's first MiB.
- A file whose own header is malformed gets that problem, even if it has a second header too.
- A line ends at LF. After a lone CR or a byte-order mark, a name doesn't count toward a second header.
- An entry stands once it's written. So if an earlier version charged a file with a second header, and
  crashed before publishing it, the next start finishes that. A later copy of it is malformed.
- Of the files that are ready at the same time, the one that was modified first is judged first.
- While the settings file is missing or invalid, results stay in their job folders or in waiting/,
  though withdrawals are still recorded. At startup, that's an error.
- A due file that can't be read or copied, or is open for writing, holds up every other file. It's
  logged once, and tried again every 2 seconds until it's taken, withdrawn or no longer due.
- A due file that has been edited may get `waiting` again. It then waits under its new entry, behind
  the others. Each of a file's entries has the same `ticket`.
- A due file is renamed to .budget-watcher-NUMBER in waiting/ while it's judged, and it's then too late
  to withdraw it. If a crash leaves it so, the next start finishes with it or gives it its name back.
- waiting/ is looked over each second, so a file that's back before it's missed goes on waiting. One
  that's replaced by a link, a pipe or a folder is withdrawn, and so are all if waiting/ itself goes.
- A name in waiting/ never stops a start, whatever its number, so files that a lost ledger had as
  waiting just stay there. If one has the name that a new entry would give its file, the new name gets
  another leading zero.
- A name in published/ is taken by whatever has it now: a result, or anyone's file, folder or link.
  It's free again once that's removed, so several entries may have the same `file`.
- With `--plain-names`, a result still gets its name if a regular file with the same bytes has it, as
  a `duplicate` may find. The two entries then share that file.
- A numbered name that's taken in published/ gets another leading zero, with the option or without.
- If other bytes are put under a name in published/ after its entry is written, and before its result
  is delivered, the watcher stops. It delivers the result at the first start after they're moved away.
  But if the ledger has later entries by then, it keeps the original, and warns each minute instead.
- `--status` counts a last entry that only lacks its newline, as a start does. For a ledger with no
  entries, it prints nothing and exits with 0.
- Links, pipes and devices are left where they are, with a warning. A file that can't be read,
  renamed or copied isn't charged, and is tried again each minute. A folder that can't be listed is
  tried again too.
- Linux only says whether a file is open to its owner, to root or with CAP_LEASE. Any other file's hour
  begins again at each change that's seen, even a close, a rename or a new mode. A hard link that's made
  in a job folder wasn't moved in, so it waits. A file that's renamed as it waits is warned of again.
- When Linux drops changes, the job folder is listed again. A file with the same size and time goes on
  with its settling, and with its hour if that had begun.
- A file that's left as .budget-watcher-TICKET-NAME is still to be finished. If the ledger already has
  its ticket, it isn't judged again. It's delivered unless its result is found in place, and then
  removed. That's done at the start, or as soon as it's found, and what fails is tried each minute.
- A result is in place if published/ has its name with the entry's digest, or quarantine/ has its name
  and its note. Its original is then removed even if that has changed. A refused result has no digest,
  so it's delivered again as its original now is.
- A copy in work/ that's to be published counts as lost if it doesn't have its entry's digest.
- An original in waiting/ that's needed for a delivery, and can't be copied, stops the start.
- What's delivered is a copy that belongs to the watcher's user, with the last 220 bytes of the
  original's name. It makes quarantine/, waiting/ and work/ so that only that user can open them. If
  they were there already, they keep their permissions, with a warning if others can open them.
- A start removes the watcher's own leftover copies from work/, which it knows by their entry numbers.
  Other files in the output folder are left alone.
- Versions that kept refused files' digests can't open a ledger that has a refusal without one, and
  versions without `wait` can't open one that has a `waiting` entry.
- A ledger line that a crash left unfinished is dropped. Any other damage stops the watcher from
  starting, and so does a file in published/ or quarantine/ that's numbered beyond the last entry,
  unless it's taken for a date, or an entry published it under that name. So does a number beyond
  the last entry in last-plain-entry/, while published/ has anything in it. That number isn't synced,
  so a power cut may leave it at an earlier entry until the next plain name is published.
  If those folders have been emptied, the charges that a ledger has lost are forgotten. One that's cut
  short but still has an entry then goes unnoticed.
- The warning of a new ledger comes once the settings have been read, and before the first entry. So a
  start that's refused for its settings doesn't give it, and the next one does.
- A result whose path is longer than about 4,000 bytes may only be found at the next start.
- The watcher stops if a job folder is removed or replaced, or at its next entry if the ledger is.
- No job folder may overlap another or the output folder, or hold the settings file. Only one watcher
  can use an output folder.
- An entry whose delivery was interrupted may be logged twice, with the same number.
