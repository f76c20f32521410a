// Finishes the deliveries that an earlier run left undone. A start does that in this order:
//
// 1. If the last entry's copy is still in work/, it's delivered. Only the last entry can have one,
//    since each delivery ends before the next entry is written.
// 2. Any other copy is discarded. Another can be made from its original.
// 3. If the last entry ended a wait, its original may still be held in waiting/, and is recovered.
// 4. Once the watcher has listed the job folders, so is each original that's held in one of them
//    and has an entry, as its ticket shows. `Desk.process` does that for any that's found later.
//
// To recover an original is to make sure that its result has been delivered, from a new copy if
// need be, and then to remove it. A due file that was held but not judged gets its name back, in
// `Desk.withdraw_if_gone`.
part of desk

// Steps 1 to 3, which have to come before any new entry.
fn Desk.recover_output_folder(edit self) {
  last = copy @ledger.last
  if last is some(recorded) { @deliver_leftover_copy(recorded) }
  @output.work.discard_copies(@ledger.next_number())
  if last is some(recorded) { @recover_from_waiting(recorded) }
}

fn Desk.deliver_leftover_copy(edit self, recorded: Recorded) {
  receipt = recorded.entry.receipt() else return
  if not @output.work.has_copy(recorded.entry) { return }
  logging.log(:info, "finishing an interrupted delivery", numbers: [
    ("entry", recorded.entry.number),
  ])
  report.log_entry(recorded.entry)
  @output.deliver(recorded)
  @delivered.add(receipt.ticket)
}

fn Desk.recover_from_waiting(edit self, recorded: Recorded) {
  receipt = recorded.entry.receipt() else return
  number = receipt.waited else return
  original = @output.waiting.find_held(number) else return
  if not @delivered.has(receipt.ticket) {
    output = copy @output
    @ensure_delivered(
      recorded,
      original,
      add => output.waiting.read_held(number, add),
    ) catch NotTaken(e) {
      fail e.cause
    }
  }

  @output.waiting.remove_held(number)
}

// Step 4, for one held file. One that has no entry is left to be judged in its turn, so this
// needn't wait for due files.
pub fn Desk.recover_from_job_folder(edit self, jobs: JobFolder, path: Str) {
  claim before Held.remove(original) {
    may_remove_original(original.ticket) or (old @delivered).has(original.ticket)
  }

  claim every ticket: Text {
    not @delivered.has(ticket) or (old @delivered).has(ticket) or may_remove_original(ticket)
  }

  claim identical(@ledger.journal.book, old @ledger.journal.book)

  if job_folder.ticket_of(path) is some(ticket) and @ledger.has_judged(ticket) {
    held = jobs.hold(path) catch cause { fail NotTaken { cause } }
    @ensure_delivered_then_remove(held)
  }
}

fn Desk.ensure_delivered_then_remove(edit self, held: Held) {
  if not @delivered.has(held.ticket) {
    @ensure_delivered(@ledger.first_verdict(held.ticket), held.path(), add => held.read(add))
  }

  @remove_original(held)
}

// Makes sure that an entry's result has been delivered or withdrawn, so that its original can go.
fn Desk.ensure_delivered(
  edit self,
  recorded: Recorded,
  original: Text,
  read: fn(fn([u8]) fails io.Error) fails io.Error,
) {
  claim if succeeds { is_delivered_or_withdrawn(recorded.entry) }

  // It delivers once, under that entry, and only a copy that it has just made for that entry.
  claim Output.deliver.calls.size <= 1
  claim before Output.deliver(_, delivered) {
    identical(delivered, recorded)
      and not recorded.entry.is_waiting()
      and any WorkFolder.copy_again(_, entry) returned _ { entry == recorded.entry }
  }

  // It changes no charge, total or budget.
  claim identical(@ledger.journal.book, old @ledger.journal.book)

  entry = recorded.entry
  if entry.is_waiting() { return @withdraw_if_gone(entry.number) }
  {
    if @output.has_delivered(entry) { return }

    // A later result may rightly have taken its name, and that's no reason to stop.
    if entry.is_published() and entry.number + 1 < @ledger.next_number() {
      @output.published.check_is_free(entry.file())
    }

    @output.work.copy_again(entry, original, read)
  } catch io.Error(cause) {
    fail NotTaken { cause }
  }

  logging.log(:warn, "delivering a result again from its original", numbers: [
    ("entry", entry.number),
  ])
  report.log_entry(entry)
  @output.deliver(recorded)
}

// Whether this entry's result has been delivered, or found in place. One that was bound for
// waiting/ has to have been withdrawn if it isn't there.
spec fn is_delivered_or_withdrawn(entry: Entry) -> Bool {
  (any Output.deliver(_, recorded) returned _ { recorded.entry == entry })
    or (any Output.has_delivered(_, found) returned true { found == entry })
    or (entry.is_waiting() and Desk.withdraw_if_gone(_, entry.number) returned _)
}

// Whether that's so of the arrival with this ticket.
spec fn may_remove_original(ticket: Text) -> Bool {
  (any Desk.record(_, _, receipt) returned recorded {
    receipt.ticket == ticket and is_delivered_or_withdrawn(recorded.entry)
  })
    or (any Ledger.first_verdict(_, asked) returned recorded {
      asked == ticket and is_delivered_or_withdrawn(recorded.entry)
    })
}
