// The output folder, which has the ledger, published/, quarantine/, waiting/ and work/, and
// last-plain-entry/ once a result has been published under its own name.
//
// What's delivered is the watcher's own copy of a result. A job that still has the original, open
// or by a hard link, then can't change it after it has been judged.
import codec
import file_trees
import io
import logging
import sha256 { Sha256 }
import ./copied { Copied }
import ./entries { Entry }
import ./header
import ./job_folder
import ./ledger { Recorded }
import ./lost_ledger { Mark }
import ./naming
import ./rules

pub type Output { top: Path, plain_names: Bool, pub readonly mark: Mark }

// The original of the entry with this number has other bytes than those that were judged.
pub data OriginalChanged { path: Text, number: Int }

OriginalChanged is Shown {
  fn text(self) -> LogLine {
    "{@path}: it has changed since entry {@number} was written, so it's kept and can't be published"
  }
}

pub fn Output.open(top: Path, plain_names: Bool = false) -> Output {
  claim never uses files except [files.read, io.make_folders, io.make_private_folders, io.sync_all]

  output = Output { top, plain_names, mark: Mark.new(top) }
  io.make_folders(output.published())

  // These hold results that haven't been paid for.
  io.make_private_folders(output.quarantine())
  io.make_private_folders(output.waiting())
  io.make_private_folders(output.work())

  // A run that was killed may not have synced its last delivery.
  io.sync_all([output.published(), output.quarantine(), output.waiting(), output.work()])
  output
}

pub fn ledger_in(top: Path) -> Path { "{top}/ledger.jsonl" }
pub fn Output.ledger(self) -> Path { ledger_in(@top) }
pub fn Output.published(self) -> Path { "{@top}/published" }
pub fn Output.quarantine(self) -> Path { "{@top}/quarantine" }
fn Output.waiting(self) -> Path { "{@top}/waiting" }
fn Output.work(self) -> Path { "{@top}/work" }

fn Output.in_published(self, name: Str) -> Path { "{@published()}/{name}" }
fn Output.in_quarantine(self, name: Str) -> Path { "{@quarantine()}/{name}" }
fn Output.note_path(self, name: Str) -> Path { "{@quarantine()}/{name}.note" }
fn Output.in_waiting(self, name: Str) -> Path { "{@waiting()}/{name}" }
fn Output.in_work(self, name: Str) -> Path { "{@work()}/{name}" }

// A save or a rename into a folder that has gone names a file, which may well be there.
fn blame_folder(cause: io.Error, folder: Path) -> io.Error {
  is_gone = cause.reason is :missing | :not_folder and io.stat(folder)?.kind != :folder
  if is_gone { io.error(folder, cause.reason) } else { cause }
}

// A file in waiting/ mustn't be replaced, and one that an operator put there may have any name.
pub fn Output.name_for(self, number: Int, name: Str) -> Text {
  var file = naming.delivered_name(number, name)
  while io.stat_no_follow(@in_waiting(file)) is not none { file = "0{file}" }
  file
}

// The name to publish a copy under. It's never one that has other bytes, since those would be lost.
pub fn Output.name_to_publish(self, copy_name: Str, sha256: Text) -> Text {
  claim if succeeds {
    (any Output.is_free(_, name) returned true { name == result })
      or (any Output.has_same_bytes(_, name, _, digest) returned true {
        name == result and digest == sha256
      })
  }

  // A result only goes without the name that's called for if that was found taken.
  claim if succeeds {
    wanted = if @plain_names { naming.original_name(copy_name) } else { copy_name }
    result == wanted or any Output.is_free(_, name) returned false { name == wanted }
  }

  if @plain_names {
    name = naming.original_name(copy_name)
    if @is_free(name) or @has_same_bytes(name, copy_name, sha256) { return name }
    logging.warn("a result's name is taken, so it keeps its number", [("name", "{name}")])
  }

  var file: Text = copy_name
  while not @is_free(file) { file = "0{file}" }
  file
}

// A job can give a result a name that no file can have, by dropping it as if it were held.
fn Output.is_free(self, name: Str) -> Bool {
  name is not "" | "." | ".." and io.stat_no_follow(@in_published(name)) is none
}

// Whether a name in published/ is known to be a regular file with the same bytes as a copy.
fn Output.has_same_bytes(self, name: Str, copy_name: Str, sha256: Text?) -> Bool {
  {
    stat = io.stat_no_follow(@in_published(name)) else return false
    stat.size == io.stat(@in_work(copy_name))?.size and has_digest(@in_published(name), sha256)
  } catch _ {
    false  // One that can't be read may hold anything.
  }
}

// Whether this is a regular file with this digest.
fn has_digest(path: Path, sha256: Text?) -> Bool {
  if not is_file(path) { return false }
  var digest = Sha256.new()
  io.open(path).read_with(chunk => digest.add(chunk))
  codec.hex(digest.digest()) == sha256
}

fn is_file(path: Path) -> Bool { io.stat_no_follow(path)?.kind == :file }

// Whether an entry's result is in published/ or quarantine/. If it isn't, it may have been taken
// away since, or may never have got there.
pub fn Output.has_delivered(self, entry: Entry) -> Bool {
  name = file_of(entry)
  if entry.is_published() {
    return has_digest(@in_published(name), entry.event.value.sha256())
  }

  is_file(@in_quarantine(name)) and is_file(@note_path(name))
}

// Fails if something in published/ has the name that an entry is to publish.
pub fn Output.check_name_is_free(self, entry: Entry) {
  name = file_of(entry)
  if entry.is_published() and not @is_free(name) { fail io.error(@in_published(name), :exists) }
}

fn file_of(entry: Entry) -> Text {
  entry.receipt()?.file else panic("only an entry about a file is delivered")
}

// Copies what `read` passes on into work/. If that fails, no copy is left.
pub fn Output.copy_in(self, name: Str, read: fn(fn([u8]) fails io.Error) fails io.Error) -> Copied {
  claim never uses files except [files.read, io.save_with, read]
  claim before io.save_with(path) { path == @in_work(name) }

  var copied = Copied.new()
  io.save_with(@in_work(name), add => read(chunk => copied.write(chunk, add))) catch cause {
    fail blame_folder(cause, @work())
  }

  copied
}

// Makes an entry's copy again, from what `read` passes on of the original. If that fails, or a
// result that's to be published doesn't have the entry's digest, no copy is left.
pub fn Output.copy_again(
  self,
  entry: Entry,
  original: Text,
  read: fn(fn([u8]) fails io.Error) fails io.Error,
) {
  claim never uses files except [files.read, io.save_with, read]
  claim before io.save_with(path) {
    entry.receipt() is some(receipt)
      and path == @in_work(naming.copy_name(entry.number, receipt.file))
  }

  claim if succeeds and entry.is_published() {
    any Copied.sha256 returned digest { digest == entry.event.value.sha256() }
  }

  var copied = Copied.new()
  io.save_with(@in_work(naming.copy_name(entry.number, file_of(entry))), add => {
    read(chunk => copied.write(chunk, add))
    if entry.is_published() and copied.sha256() != entry.event.value.sha256() {
      fail OriginalChanged { path: original, number: entry.number }
    }
  }) catch io.Error(cause) {
    fail blame_folder(cause, @work())
  }
}

pub fn Output.rename_copy(self, name: Str, new_name: Str) {
  claim never uses files except [io.rename]
  claim before io.rename(from, to) { from == @in_work(name) and to == @in_work(new_name) }

  if name != new_name { io.rename(@in_work(name), @in_work(new_name)) }
}

// Whether an entry's copy is in work/. One that's to be published has to have the entry's digest.
pub fn Output.has_copy(self, entry: Entry) -> Bool {
  path = @in_work(naming.copy_name(entry.number, file_of(entry)))
  if entry.is_published() { has_digest(path, entry.event.value.sha256()) } else { io.exists(path) }
}

// The names of the regular files in waiting/.
pub fn Output.list_waiting(self) -> Set<Text> {
  listed = io.list(@waiting()) catch io.Error { reason: :missing, .. } { [] }
  Set.of(listed.filter_map(entry => if entry.stat.kind is :file { entry.name } else { none }))
}

pub fn Output.has_waiting(self, name: Str) -> Bool { is_file(@in_waiting(name)) }

// A due file is held under this name while it's judged. An operator's removal or rename then either
// comes in time to withdraw it, or fails.
fn held_name(number: Int) -> Text { "{job_folder.held_prefix}{number}" }

pub fn Output.hold(self, number: Int, name: Str) {
  claim never uses files except [io.rename]
  claim before io.rename(from, to) {
    from == @in_waiting(name) and to == @in_waiting(held_name(number))
  }

  io.rename(@in_waiting(name), @in_waiting(held_name(number)))
}

// The path of the file that waited under this number, if it's held.
pub fn Output.find_held(self, number: Int) -> Text? {
  if @has_waiting(held_name(number)) { @in_waiting(held_name(number)).display() } else { none }
}

pub fn Output.read_held(self, number: Int, add: fn([u8]) fails io.Error) {
  job_folder.read_finished(io.Folder.open_to_read(@waiting()), held_name(number), add)
}

// Gives a file its name back if it's held, unless someone has saved another under that name.
pub fn Output.put_back(self, number: Int, name: Str) {
  claim never uses files except [files.read, io.rename]
  claim before io.rename(from, to) {
    from == @in_waiting(held_name(number)) and to == @in_waiting(name)
  }

  if @has_waiting(held_name(number)) and io.stat_no_follow(@in_waiting(name)) is none {
    io.rename(@in_waiting(held_name(number)), @in_waiting(name))
  }
}

pub fn Output.remove_held(self, number: Int) {
  claim never uses files except [io.remove]
  claim before io.remove(path) { path == @in_waiting(held_name(number)) }

  io.remove(@in_waiting(held_name(number)))
}

// Removes the copies that were made for entries up to `next_number`, and any that's unfinished. The
// folder may be older than the watcher, so whatever else is in it stays.
pub fn Output.discard_copies(self, next_number: Int) {
  claim never uses files except [files.read, io.remove]
  claim before io.remove(path) {
    any name: Text { path == @in_work(name) }
  }

  for name in io.list_names(@work()) {
    is_copy = naming.entry_number(name) is some(number) and number <= next_number
    if is_copy or file_trees.is_unfinished(name) { io.remove(@in_work(name)) }
  }
}

// Moves the copy that an entry is about to the folder that its verdict calls for.
pub fn Output.deliver(self, recorded: Recorded) {
  claim before Output.publish(_, copy_name, name, sha256) {
    recorded.entry.is_published()
      and recorded.entry.receipt()?.file == name
      and copy_name == naming.copy_name(recorded.entry.number, name)
      and sha256 == recorded.entry.event.value.sha256()
  }

  // A file whose name doesn't show its entry's number is only published once the mark does.
  claim before Output.publish(_, _, name, _) {
    naming.entry_number(name) == recorded.entry.number
      or Mark.advance(_, recorded.entry.number) returned _
  }

  // That entry, or one before it, has paid for a file with the same release and digest.
  claim before Output.publish(_, _, _, _) {
    recorded.entry.event.value is :release(judged)
      and rules.is_paid_for(recorded.events, judged.release.value, judged.sha256)
  }

  claim before Output.set_aside(_, name, _) {
    not recorded.entry.is_published()
      and not recorded.entry.is_waiting()
      and recorded.entry.receipt()?.file == name
  }

  claim before Output.keep_waiting(_, name) {
    recorded.entry.is_waiting() and recorded.entry.receipt()?.file == name
  }

  // Any other entry has charged nothing.
  claim before Output.set_aside(_, _, _) {
    recorded.entry.event.value is not :release(judged) or judged.ruling.value.charge == 0
  }

  claim before Output.keep_waiting(_, _) {
    recorded.entry.event.value is :release(judged) and judged.ruling.value.charge == 0
  }

  claim if succeeds {
    Output.publish returned _ or Output.set_aside returned _ or Output.keep_waiting returned _
  }

  proof rules.nothing_is_published_unpaid(recorded.events)
  receipt = recorded.entry.receipt() else panic("only an entry about a file is delivered")
  if recorded.entry.is_published() {
    copy_name = naming.copy_name(recorded.entry.number, receipt.file)
    if naming.entry_number(receipt.file) != recorded.entry.number {
      @mark.advance(recorded.entry.number)
    }

    @publish(copy_name, receipt.file, recorded.entry.event.value.sha256())
  } else if recorded.entry.is_waiting() {
    @keep_waiting(receipt.file)
  } else {
    @set_aside(receipt.file, note(recorded.entry))
  }
}

// Fails if a file with other bytes has taken the name since it was chosen.
fn Output.publish(self, copy_name: Str, name: Str, sha256: Text?) {
  claim never uses files except [files.read, io.rename, io.rename_new]
  claim before io.rename(from, to) { from == @in_work(copy_name) and to == @in_published(name) }
  claim before io.rename_new(from, to) { from == @in_work(copy_name) and to == @in_published(name) }

  // It only replaces a file that it has just found to have the same bytes.
  claim before io.rename(_) {
    any Output.has_same_bytes(_, found, _, digest) returned true {
      found == name and digest == sha256
    }
  }

  {
    // It may be a duplicate of the same name, or a power cut may have left it in both folders.
    if @has_same_bytes(name, copy_name, sha256) {
      io.rename(@in_work(copy_name), @in_published(name))
    } else {
      io.rename_new(@in_work(copy_name), @in_published(name))
    }
  } catch cause {
    fail blame_folder(cause, @published())
  }
}

fn Output.keep_waiting(self, name: Str) {
  claim never uses files except [files.read, io.make_private_folders, io.rename]
  claim before io.rename(from, to) { from == @in_work(name) and to == @in_waiting(name) }

  // An operator may have withdrawn every file by removing the folder.
  if not io.exists(@waiting()) { io.make_private_folders(@waiting()) }
  io.rename(@in_work(name), @in_waiting(name)) catch cause { fail blame_folder(cause, @waiting()) }
}

fn Output.set_aside(self, name: Str, note_text: Str) {
  claim never uses files except [files.read, io.save, io.rename]
  claim before io.save(path) { path == @note_path(name) }

  // The note comes first, so that no crash leaves a file here without one.
  claim before io.rename(from, to) {
    io.save returned _ and from == @in_work(name) and to == @in_quarantine(name)
  }

  {
    io.save(@note_path(name), note_text)
    io.rename(@in_work(name), @in_quarantine(name))
  } catch cause {
    fail blame_folder(cause, @quarantine())
  }
}

fn note(entry: Entry) -> Text {
  """
    This file was not published, and nothing was charged for it.
    {reason(entry)}
    To have it judged again, move it back to a job folder.

    Its ledger entry:
    {entry.line()}
    """
}

fn reason(entry: Entry) -> Text {
  match entry.event.value {
    :budget(_) | :withdrawn(_) => panic("only an entry about a file has a note")
    :malformed(malformed) if malformed.problem == header.Problem.second_header.message() =>
      "It's malformed: {malformed.problem}. Split it into a file for each release."
    :malformed(malformed) => "Its header can't be read: {malformed.problem}."
    :release(judged) => {
      release = judged.release.value
      ruling = judged.ruling.value
      match ruling.verdict {
        :over_budget => "It would spend {release.spending} millionths, but {release.dataset} had "
          + "{ruling.budget - ruling.total} left of its budget of {ruling.budget}."
        :unknown_dataset => "The settings gave no budget for {release.dataset}."
        :conflict =>
          "Its dataset, query and seed were already charged, for a file with other contents."
        :charged | :duplicate | :waiting => panic("only a quarantined file has a note")
      }
    }
  }
}
