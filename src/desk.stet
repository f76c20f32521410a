// Takes a result from a job folder to published/, quarantine/ or waiting/, in five steps. Each is
// on the disk before the next begins:
//
// 1. The original is held, under a hidden name.
// 2. It's copied to work/, under the number of the next ledger entry.
// 3. That entry is written, with the name that the copy is to be delivered under.
// 4. The copy is delivered.
// 5. The original is removed.
//
// A waiting file that's due takes the same steps, as the original. desk_recovery.stet finishes the
// steps after a crash, and desk_settings.stet takes up the settings.
part desk_recovery, desk_settings

import io
import logging
import ./book { Millionths }
import ./budgets { Settings, SettingsFile }
import ./copied { Copied }
import ./entries { Entry, Receipt }
import ./job_folder { Held, JobFolder }
import ./ledger { Ledger, Recorded }
import ./lost_ledger
import ./naming
import ./output { Output }
import ./published_folder { PublishedFolder }
import ./report
import ./rules
import ./second_header
import ./waiting_folder { WaitingFolder }
import ./work_folder { WorkFolder }

// `delivered` has the tickets of results that this run is done with, but whose originals may be
// left.
pub type Desk {
  output: Output,
  ledger: Ledger,
  settings: SettingsFile,
  delivered: Set<Text> = Set(),
}

// The file couldn't be held, copied or removed. It's still where it was, and can be tried again.
pub data NotTaken { cause: io.Error }

pub fn Desk.open(output_path: Path, settings_path: Path, plain_names: Bool = false) -> Desk {
  claim before Ledger.open(folder) {
    any Output.open returned opened { identical(folder, opened) }
  }

  // The only delivery that it finishes is that of the ledger's last entry.
  claim before Output.deliver(_, delivered) {
    any Ledger.open returned opened { identical(opened.last, some(delivered)) }
  }

  // A copy that has its entry is delivered before any is discarded, or a later entry is written.
  claim before WorkFolder.has_copy(_, entry) {
    any Ledger.open returned opened { opened.last?.entry == entry }
  }

  claim before WorkFolder.discard_copies(_) {
    Output.deliver returned _
      or WorkFolder.has_copy returned false
      or any Ledger.open returned opened { opened.last?.entry.receipt() is none }
  }

  // The only held file that it removes is the one whose wait the last entry ended, once its result
  // has been delivered or withdrawn.
  claim before WaitingFolder.remove_held(_, number) {
    any Ledger.open returned opened {
      opened.last is some(last)
        and last.entry.receipt()?.waited == number
        and is_delivered_or_withdrawn(last.entry)
    }
  }

  // It's only done with a result that it has delivered.
  claim if succeeds {
    every ticket: Text {
      if result.delivered.has(ticket) {
        any Output.deliver(_, recorded) returned _ { recorded.entry.receipt()?.ticket == ticket }
      }
    }
  }

  claim before Ledger.append(_) { WorkFolder.discard_copies returned _ }
  claim if succeeds { WorkFolder.discard_copies returned _ }

  // It takes up the settings that it has read, and no others.
  claim if succeeds {
    any SettingsFile.read_if_changed returned read {
      read is some(settings) and result.has_applied(settings)
    }
  }

  claim before Desk.apply_settings(_, settings) {
    any SettingsFile.read_if_changed returned read { identical(read, some(settings)) }
  }

  out = Output.open(output_path, plain_names)
  var desk = Desk {
    ledger: Ledger.open(out),
    output: out,
    settings: SettingsFile.new(settings_path),
  }

  desk.output.mark.discard_if_lost(desk.ledger.next_number())
  desk.recover_output_folder()
  settings = desk.settings.read_if_changed() else panic("they haven't been read before")

  // The warning waits for valid settings, without which the start ends, but comes before the first
  // entry, after which no start would give it.
  lost_ledger.warn_if_new(desk.ledger)
  desk.apply_settings(settings)
  desk
}

// The entry numbers of the waiting files that a listing doesn't show, in order.
pub fn Desk.unlisted_files(self) -> List<Int> {
  files = @ledger.journal.backlog.files
  if files.is_empty() { return [] }
  names = @output.waiting.list()
  unlisted = files.filter_map((number, waiting) => {
    if names.has(waiting.receipt.value.file) { none } else { number }
  })

  unlisted.sorted()
}

// A listing can miss a file that's being saved, or that a crash left held, so this looks again.
pub fn Desk.withdraw_if_gone(edit self, number: Int) {
  spec file = (old self).ledger.journal.backlog.files.get(number)?.receipt.value.file
  claim before Ledger.record_withdrawal(_, withdrawn) {
    withdrawn == number
      and WaitingFolder.put_back(_, number) returned _
      and last WaitingFolder.has(_, name) returned false
      and name == file
  }

  claim if succeeds {
    identical(@ledger.journal, old @ledger.journal) or not @ledger.journal.backlog.files.has(number)
  }

  // A file only goes on waiting if it was found.
  claim if succeeds and @ledger.journal.backlog.files.has(number) {
    any WaitingFolder.has(_, name) returned true { name == file }
  }

  waiting = @ledger.journal.backlog.files.get(number) else return
  @output.waiting.put_back(number, waiting.receipt.value.file)
  if @output.waiting.has(waiting.receipt.value.file) { return }
  report.log_entry(@ledger.record_withdrawal(number).entry)
}

// After a failure other than NotTaken, the Desk has to be opened again.
pub fn Desk.process(edit self, jobs: JobFolder, path: Str) {
  proved require @is_next(none)

  // The original stays until its entry is on the disk.
  claim before Held.remove(original) {
    Desk.record returned _ or Ledger.has_judged(_, original.ticket) returned true
  }

  // It stays until its result has been delivered or withdrawn, too.
  claim before Held.remove(original) {
    may_remove_original(original.ticket) or (old @delivered).has(original.ticket)
  }

  claim every ticket: Text {
    not @delivered.has(ticket) or (old @delivered).has(ticket) or may_remove_original(ticket)
  }

  // It takes one file, and that's the one that it copies, records and removes.
  claim JobFolder.hold.calls.size <= 1 and WorkFolder.copy_in.calls.size <= 1
  claim Desk.record.calls.size <= 1 and Output.deliver.calls.size <= 1
  claim before JobFolder.hold(_, taken) { taken == path }
  claim before Held.read(original) {
    any JobFolder.hold returned held { identical(held, original) }
  }

  claim before Held.remove(original) {
    any JobFolder.hold returned held { identical(held, original) }
  }

  // What's judged is the copy that it has just made, and the receipt names that copy.
  claim before Desk.record(_, judged, receipt) {
    is_new_copy(judged, receipt)
      and (any JobFolder.hold returned held { held.ticket == receipt.ticket })
  }

  // What's delivered is the entry that it has just recorded for that copy, or the one that the file
  // already had.
  claim before Output.deliver(_, delivered) {
    (any Ledger.first_verdict(_, ticket) returned recorded {
      identical(recorded, delivered) and any JobFolder.hold returned held { held.ticket == ticket }
    }) or is_entry_of_new_copy(delivered)
  }

  claim if succeeds {
    Held.remove returned _ and (Output.deliver returned _ or Ledger.has_judged returned true)
  }

  // The watcher goes on after NotTaken, so that never leaves an entry without its delivery.
  claim if fails NotTaken {
    Output.deliver returned _
      or (Desk.record never called
        and (identical(@ledger.journal, old @ledger.journal)
          or Ledger.record_withdrawal returned _))
  }

  held = jobs.hold(path) catch cause { fail NotTaken { cause } }
  if @ledger.has_judged(held.ticket) { return @ensure_delivered_then_remove(held) }
  file = @output.waiting.unused_name(@ledger.next_number(), held.name)
  copied = @output.work.copy_in(file, add => held.read(add)) catch cause { fail NotTaken { cause } }
  recorded = @record(copied, Receipt { source: held.source, file, ticket: held.ticket })
  report.log_entry(recorded.entry)
  @output.deliver(recorded)
  @remove_original(held)
}

// If that fails, a later try in this run mustn't deliver the result again.
fn Desk.remove_original(edit self, held: Held) {
  held.remove() catch cause {
    @delivered.add(held.ticket)
    fail NotTaken { cause }
  }
}

pub spec fn Desk.is_next(self, waited: Int?) -> Bool { @ledger.journal.is_next(waited) }

pub fn Desk.next_due(edit self) -> Int? {
  claim @is_next(result)

  @ledger.next_due()
}

// Judges the file that waits under this entry, unless it turns out to have been withdrawn. After a
// failure other than NotTaken, the Desk has to be opened again.
pub fn Desk.process_due(edit self, number: Int) {
  proved require @is_next(number)
  spec waited = (old self).ledger.journal.backlog.files.get(number)?.receipt.value

  // It takes one file, which is this entry's, and keeps that until its copy has been delivered.
  claim WaitingFolder.hold.calls.size <= 1 and WorkFolder.copy_in.calls.size <= 1
  claim Desk.record.calls.size <= 1 and Output.deliver.calls.size <= 1
  claim before WaitingFolder.hold(_, held, name) { held == number and name == waited?.file }
  claim before WaitingFolder.read_held(_, held) { held == number and WaitingFolder.hold returned _ }
  claim before WaitingFolder.remove_held(_, held) { held == number and Output.deliver returned _ }

  // What's judged is the copy that it has just made, and the receipt names that copy.
  claim before Desk.record(_, judged, receipt) {
    is_new_copy(judged, receipt) and receipt.waited == number and receipt.source == waited?.source
  }

  // What's delivered is the entry that it has just recorded for that copy.
  claim before Output.deliver(_, delivered) { is_entry_of_new_copy(delivered) }

  // The watcher goes on after this returns or fails with NotTaken, so neither leaves a file in
  // hand.
  claim if succeeds {
    WaitingFolder.hold never returned _ or WaitingFolder.remove_held returned _
  }

  claim if fails NotTaken {
    Desk.record never called and WaitingFolder.put_back returned _
  }

  @withdraw_if_gone(number)
  first = @ledger.journal.backlog.files.get(number)?.receipt.value else return
  file = @output.waiting.unused_name(@ledger.next_number(), naming.original_name(first.file))
  @output.waiting.hold(number, first.file) catch io.Error { reason: :missing, .. } {
    return @withdraw_if_gone(number)
  }

  copied = @output.work.copy_in(file, add => @output.waiting.read_held(number, add)) catch cause {
    @output.waiting.put_back(number, first.file)
    fail NotTaken { cause }
  }

  recorded = @record(copied, Receipt { ..first, file, waited: number })
  report.log_entry(recorded.entry)
  @output.deliver(recorded)
  @output.waiting.remove_held(number)
}

// Whether this copy has just been made, under the name that the receipt gives.
spec fn is_new_copy(copied: Copied, receipt: Receipt) -> Bool {
  any WorkFolder.copy_in(_, name) returned made { identical(made, copied) and name == receipt.file }
}

// Whether this entry has just been recorded, and the new copy is where its delivery will look.
spec fn is_entry_of_new_copy(delivered: Recorded) -> Bool {
  (last Desk.record returned recorded and identical(recorded, delivered))
    and (any WorkFolder.copy_in(_, name) returned _ {
      delivered.entry.receipt() is some(receipt)
        and if delivered.entry.is_published() {
          any WorkFolder.rename_copy(_, from, to) returned _ {
            from == name and to == work_folder.copy_name_of(delivered.entry)
          }
        } else {
          name == receipt.file and name == work_folder.copy_name_of(delivered.entry)
        }
    })
}

fn Desk.record(edit self, copied: Copied, receipt: Receipt) -> Recorded {
  proved require @is_next(receipt.waited)

  // No arrival is judged again unless it's still waiting. A second verdict could charge for a file
  // that's in quarantine.
  proved require if receipt.waited is some(number) {
    rules.waiting(@ledger.journal.events, number)?.receipt.value.ticket == receipt.ticket
  } else {
    not rules.has_ticket(@ledger.journal.events, receipt.ticket)
  }

  // A second release would go out free, so such a file never reaches the book.
  claim before Ledger.record_release(_) { not second_header.is_in(copied.bytes) }

  // It's judged by the copy's own header and digest, and is only malformed if the copy says so.
  claim before Ledger.record_release(_, release, sha256) {
    copied.has_digest(sha256)
      and any Copied.release(read) returned found { identical(read, copied) and found == release }
  }

  claim before Ledger.record_malformed(_) {
    any Copied.release(read) failed _ { identical(read, copied) }
  }

  // It adds one entry, which is the one that it returns.
  claim if succeeds {
    @ledger.has_added(old @ledger, result)
      and result.entry.receipt() is some(written)
      and written == Receipt { ..receipt, file: written.file }
  }

  // Only a published file gets another name, and its copy is then where a delivery will look.
  claim WorkFolder.rename_copy.calls.size <= 1
  claim if succeeds {
    result.entry.receipt() is some(written)
      and if result.entry.is_published() {
        (any PublishedFolder.choose_name(_, name, _) returned chosen {
          name == receipt.file and chosen == written.file
        })
          and (any WorkFolder.rename_copy(_, from, to) returned _ {
            from == receipt.file and to == naming.copy_name(result.entry.number, written.file)
          })
      } else {
        written.file == receipt.file and WorkFolder.rename_copy never called
      }
  }

  claim if succeeds {
    (any Ledger.record_release returned recorded { identical(recorded, result) })
      or (any Ledger.record_malformed returned recorded { identical(recorded, result) })
  }

  release = copied.release() catch problem {
    return @ledger.record_malformed(problem.message(), receipt)
  }

  // A published file's name may differ from its copy's, and has to be in the entry.
  sha256 = copied.sha256()
  if not @ledger.journal.book.rule_on(release, sha256, may_wait: false).verdict.is_published {
    return @ledger.record_release(release, sha256, receipt)
  }

  copy_path = @output.work.path_of(receipt.file)
  file = @output.published.choose_name(receipt.file, copy_path, sha256)
  @output.work.rename_copy(receipt.file, naming.copy_name(@ledger.next_number(), file))
  @ledger.record_release(release, sha256, Receipt { ..receipt, file })
}
