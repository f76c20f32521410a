// The output folder, which has the ledger, published/, quarantine/, waiting/ and work/, and
// last-plain-entry/ once a result has been published under its own name. Each has its own module,
// and this one takes an entry's copy to the right folder.
import io
import ./entries { Entry }
import ./ledger { Recorded }
import ./lost_ledger { Mark }
import ./naming
import ./note
import ./published_folder { PublishedFolder }
import ./quarantine_folder { QuarantineFolder }
import ./rules
import ./waiting_folder { WaitingFolder }
import ./work_folder { WorkFolder }

pub type Output {
  top: Path,
  pub readonly work: WorkFolder,
  pub readonly waiting: WaitingFolder,
  pub readonly quarantine: QuarantineFolder,
  pub readonly published: PublishedFolder,
  pub readonly mark: Mark,
}

pub fn Output.open(top: Path, plain_names: Bool = false) -> Output {
  claim never uses files except [files.read, io.make_folders, io.make_private_folders, io.sync_all]

  output = Output {
    top,
    work: WorkFolder.new(top),
    waiting: WaitingFolder.new(top),
    quarantine: QuarantineFolder.new(top),
    published: PublishedFolder.new(top, plain_names),
    mark: Mark.new(top),
  }

  io.make_folders(output.published.path())

  // These hold results that haven't been paid for.
  io.make_private_folders(output.quarantine.path())
  io.make_private_folders(output.waiting.path())
  io.make_private_folders(output.work.path())

  // A run that was killed may not have synced its last delivery.
  io.sync_all([
    output.published.path(),
    output.quarantine.path(),
    output.waiting.path(),
    output.work.path(),
  ])
  output
}

pub fn ledger_in(top: Path) -> Path { "{top}/ledger.jsonl" }
pub fn Output.ledger(self) -> Path { ledger_in(@top) }

// Whether an entry's result is in published/ or quarantine/. If it isn't, it may have been taken
// away since, or may never have got there.
pub fn Output.has_delivered(self, entry: Entry) -> Bool {
  name = entry.file()
  if entry.is_published() { return @published.has(name, entry.event.value.sha256()) }

  @quarantine.has_with_note(name)
}

// Moves the copy that an entry is about to the folder that its verdict calls for.
pub fn Output.deliver(self, recorded: Recorded) {
  claim before PublishedFolder.publish(_, copy_path, name, sha256) {
    recorded.entry.is_published()
      and recorded.entry.receipt()?.file == name
      and copy_path == @work.copy_of(recorded.entry)
      and sha256 == recorded.entry.event.value.sha256()
  }

  // A file whose name doesn't show its entry's number is only published once the mark does.
  claim before PublishedFolder.publish(_, _, name, _) {
    naming.entry_number(name) == recorded.entry.number
      or Mark.advance(_, recorded.entry.number) returned _
  }

  // That entry, or one before it, has paid for a file with the same release and digest.
  claim before PublishedFolder.publish(_, _, _, _) {
    recorded.entry.event.value is :release(judged)
      and rules.is_paid_for(recorded.events, judged.release.value, judged.sha256)
  }

  claim before QuarantineFolder.set_aside(_, copy_path, name, _) {
    not recorded.entry.is_published()
      and not recorded.entry.is_waiting()
      and recorded.entry.receipt()?.file == name
      and copy_path == @work.copy_of(recorded.entry)
  }

  claim before WaitingFolder.admit(_, copy_path, name) {
    recorded.entry.is_waiting()
      and recorded.entry.receipt()?.file == name
      and copy_path == @work.copy_of(recorded.entry)
  }

  // Any other entry has charged nothing.
  claim before QuarantineFolder.set_aside(_) {
    recorded.entry.event.value is not :release(judged) or judged.ruling.value.charge == 0
  }

  claim before WaitingFolder.admit(_) {
    recorded.entry.event.value is :release(judged) and judged.ruling.value.charge == 0
  }

  claim if succeeds {
    PublishedFolder.publish returned _
      or QuarantineFolder.set_aside returned _
      or WaitingFolder.admit returned _
  }

  proof rules.nothing_is_published_unpaid(recorded.events)
  name = recorded.entry.file()
  copy_path = @work.copy_of(recorded.entry)
  if recorded.entry.is_published() {
    if naming.entry_number(name) != recorded.entry.number { @mark.advance(recorded.entry.number) }

    @published.publish(copy_path, name, recorded.entry.event.value.sha256())
  } else if recorded.entry.is_waiting() {
    @waiting.admit(copy_path, name)
  } else {
    @quarantine.set_aside(copy_path, name, note.text(recorded.entry))
  }
}
