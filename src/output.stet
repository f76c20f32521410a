// The output folder, which has the ledger, published/, quarantine/, waiting/ and work/, and
// last-plain-entry/ once a result has been published under its own name.
import codec
import io
import logging
import sha256 { Sha256 }
import ./entries { Entry }
import ./file_checks { blame_folder, has_digest, is_file }
import ./header
import ./ledger { Recorded }
import ./lost_ledger { Mark }
import ./naming
import ./note
import ./quarantine_folder { QuarantineFolder }
import ./rules
import ./waiting_folder { WaitingFolder }
import ./work_folder { WorkFolder }

pub type Output {
  top: Path,
  plain_names: Bool,
  pub readonly work: WorkFolder,
  pub readonly waiting: WaitingFolder,
  pub readonly quarantine: QuarantineFolder,
  pub readonly mark: Mark,
}

pub fn Output.open(top: Path, plain_names: Bool = false) -> Output {
  claim never uses files except [files.read, io.make_folders, io.make_private_folders, io.sync_all]

  output = Output {
    top,
    plain_names,
    work: WorkFolder.new(top),
    waiting: WaitingFolder.new(top),
    quarantine: QuarantineFolder.new(top),
    mark: Mark.new(top),
  }

  io.make_folders(output.published())

  // These hold results that haven't been paid for.
  io.make_private_folders(output.quarantine.path())
  io.make_private_folders(output.waiting.path())
  io.make_private_folders(output.work.path())

  // A run that was killed may not have synced its last delivery.
  io.sync_all([
    output.published(),
    output.quarantine.path(),
    output.waiting.path(),
    output.work.path(),
  ])
  output
}

pub fn ledger_in(top: Path) -> Path { "{top}/ledger.jsonl" }
pub fn Output.ledger(self) -> Path { ledger_in(@top) }
pub fn Output.published(self) -> Path { "{@top}/published" }

fn Output.in_published(self, name: Str) -> Path { "{@published()}/{name}" }

// The name to publish a copy under. It's never one that has other bytes, since those would be lost.
pub fn Output.name_to_publish(self, copy_name: Str, sha256: Text) -> Text {
  claim if succeeds {
    (any Output.is_free(_, name) returned true { name == result })
      or (any Output.has_same_bytes(_, name, _, digest) returned true {
        name == result and digest == sha256
      })
  }

  // A result only goes without the name that's called for if that was found taken.
  claim if succeeds {
    wanted = if @plain_names { naming.original_name(copy_name) } else { copy_name }
    result == wanted or any Output.is_free(_, name) returned false { name == wanted }
  }

  if @plain_names {
    name = naming.original_name(copy_name)
    if @is_free(name) or @has_same_bytes(name, @work.path_of(copy_name), sha256) { return name }
    logging.warn("a result's name is taken, so it keeps its number", [("name", "{name}")])
  }

  var file: Text = copy_name
  while not @is_free(file) { file = "0{file}" }
  file
}

// A job can give a result a name that no file can have, by dropping it as if it were held.
fn Output.is_free(self, name: Str) -> Bool {
  name is not "" | "." | ".." and io.stat_no_follow(@in_published(name)) is none
}

// Whether a name in published/ is known to be a regular file with the same bytes as a copy.
fn Output.has_same_bytes(self, name: Str, copy_path: Path, sha256: Text?) -> Bool {
  {
    stat = io.stat_no_follow(@in_published(name)) else return false
    stat.size == io.stat(copy_path)?.size and has_digest(@in_published(name), sha256)
  } catch _ {
    false  // One that can't be read may hold anything.
  }
}

// Whether an entry's result is in published/ or quarantine/. If it isn't, it may have been taken
// away since, or may never have got there.
pub fn Output.has_delivered(self, entry: Entry) -> Bool {
  name = entry.file()
  if entry.is_published() {
    return has_digest(@in_published(name), entry.event.value.sha256())
  }

  @quarantine.has_with_note(name)
}

// Fails if something in published/ has the name that an entry is to publish.
pub fn Output.check_name_is_free(self, entry: Entry) {
  name = entry.file()
  if entry.is_published() and not @is_free(name) { fail io.error(@in_published(name), :exists) }
}

// Moves the copy that an entry is about to the folder that its verdict calls for.
pub fn Output.deliver(self, recorded: Recorded) {
  claim before Output.publish(_, copy_path, name, sha256) {
    recorded.entry.is_published()
      and recorded.entry.receipt()?.file == name
      and copy_path == @work.copy_of(recorded.entry)
      and sha256 == recorded.entry.event.value.sha256()
  }

  // A file whose name doesn't show its entry's number is only published once the mark does.
  claim before Output.publish(_, _, name, _) {
    naming.entry_number(name) == recorded.entry.number
      or Mark.advance(_, recorded.entry.number) returned _
  }

  // That entry, or one before it, has paid for a file with the same release and digest.
  claim before Output.publish(_, _, _, _) {
    recorded.entry.event.value is :release(judged)
      and rules.is_paid_for(recorded.events, judged.release.value, judged.sha256)
  }

  claim before QuarantineFolder.set_aside(_, copy_path, name, _) {
    not recorded.entry.is_published()
      and not recorded.entry.is_waiting()
      and recorded.entry.receipt()?.file == name
      and copy_path == @work.copy_of(recorded.entry)
  }

  claim before WaitingFolder.admit(_, copy_path, name) {
    recorded.entry.is_waiting()
      and recorded.entry.receipt()?.file == name
      and copy_path == @work.copy_of(recorded.entry)
  }

  // Any other entry has charged nothing.
  claim before QuarantineFolder.set_aside(_) {
    recorded.entry.event.value is not :release(judged) or judged.ruling.value.charge == 0
  }

  claim before WaitingFolder.admit(_) {
    recorded.entry.event.value is :release(judged) and judged.ruling.value.charge == 0
  }

  claim if succeeds {
    Output.publish returned _
      or QuarantineFolder.set_aside returned _
      or WaitingFolder.admit returned _
  }

  proof rules.nothing_is_published_unpaid(recorded.events)
  name = recorded.entry.file()
  copy_path = @work.copy_of(recorded.entry)
  if recorded.entry.is_published() {
    if naming.entry_number(name) != recorded.entry.number { @mark.advance(recorded.entry.number) }

    @publish(copy_path, name, recorded.entry.event.value.sha256())
  } else if recorded.entry.is_waiting() {
    @waiting.admit(copy_path, name)
  } else {
    @quarantine.set_aside(copy_path, name, note.text(recorded.entry))
  }
}

// Fails if a file with other bytes has taken the name since it was chosen.
fn Output.publish(self, copy_path: Path, name: Str, sha256: Text?) {
  claim never uses files except [files.read, io.rename, io.rename_new]
  claim before io.rename(from, to) { from == copy_path and to == @in_published(name) }
  claim before io.rename_new(from, to) { from == copy_path and to == @in_published(name) }

  // It only replaces a file that it has just found to have the same bytes.
  claim before io.rename(_) {
    any Output.has_same_bytes(_, found, _, digest) returned true {
      found == name and digest == sha256
    }
  }

  {
    // It may be a duplicate of the same name, or a power cut may have left it in both folders.
    if @has_same_bytes(name, copy_path, sha256) {
      io.rename(copy_path, @in_published(name))
    } else {
      io.rename_new(copy_path, @in_published(name))
    }
  } catch cause {
    fail blame_folder(cause, @published())
  }
}
