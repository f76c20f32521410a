# Notes

## Open questions about the spec
- **What if a file repeats a charged dataset, query and seed, but its bytes differ?** The spec says
  that it's charged nothing, but not where it goes. Publishing it would give away numbers that nobody
  paid for, as when a seed is reused on newer data. So it's quarantined. An exact copy is published.
- **What if a budget is lowered below what's been charged, or taken out of the settings?** A charge
  can't be undone, so the budget stops at the total charged, and nothing more can be spent.
- **Does raising a budget release what's in quarantine?** No, since a quarantined file is never
  charged. An operator moves the file back to a job folder, where it's judged as a new arrival.
- **May a release spend 0?** The spec says that each release spends part of the allowance, so a
  spending of 0 is taken for a job's mistake, and the file is quarantined.

## Rules that must always hold
1. A dataset's total charge never exceeds its budget, and is the exact sum of its charges.
2. A dataset, query and seed are charged at most once, whatever the file is called.
3. A release with a fresh seed is charged in full, or else it isn't published.
4. A quarantined file is never charged, and has a note that says why it's there.
5. A published file always has a ledger entry, which was on the disk first, and it holds the very
   bytes that were judged.
6. No result file is lost, and no charge is forgotten, even if the power fails.
