// work/, which has the watcher's own copy of the result in hand.
//
// It's the copy that's judged and delivered. A job that still has the original, open or by a hard
// link, then can't change it after it has been judged.
import file_trees
import io
import ./copied { Copied }
import ./entries { Entry }
import ./file_checks { blame_folder, has_digest }
import ./naming

// The original of the entry with this number has other bytes than those that were judged.
pub data OriginalChanged { path: Text, number: Int }

OriginalChanged is Shown {
  fn text(self) -> LogLine {
    "{@path}: it has changed since entry {@number} was written, so it's kept and can't be published"
  }
}

// `top` is the output folder.
pub type WorkFolder { top: Path }

pub fn WorkFolder.new(top: Path) -> WorkFolder { WorkFolder { top } }

pub fn WorkFolder.path(self) -> Path { "{@top}/work" }
pub fn WorkFolder.path_of(self, name: Str) -> Path { "{@path()}/{name}" }

// Where the copy that an entry is about lies until it's delivered.
pub fn WorkFolder.copy_of(self, entry: Entry) -> Path { @path_of(copy_name_of(entry)) }

// Only a published file's name may lack its entry's number.
pub fn copy_name_of(entry: Entry) -> Text {
  if entry.is_published() { naming.copy_name(entry.number, entry.file()) } else { entry.file() }
}

// Copies what `read` passes on into work/. If that fails, no copy is left.
pub fn WorkFolder.copy_in(
  self,
  name: Str,
  read: fn(fn([u8]) fails io.Error) fails io.Error,
) -> Copied {
  claim never uses files except [files.read, io.save_with, read]
  claim before io.save_with(path) { path == @path_of(name) }

  var copied = Copied.new()
  io.save_with(@path_of(name), add => read(chunk => copied.write(chunk, add))) catch cause {
    fail blame_folder(cause, @path())
  }

  copied
}

// Makes an entry's copy again, from what `read` passes on of the original. If that fails, or a
// result that's to be published doesn't have the entry's digest, no copy is left.
pub fn WorkFolder.copy_again(
  self,
  entry: Entry,
  original: Text,
  read: fn(fn([u8]) fails io.Error) fails io.Error,
) {
  claim never uses files except [files.read, io.save_with, read]
  claim before io.save_with(path) { entry.receipt() is not none and path == @copy_of(entry) }

  claim if succeeds and entry.is_published() {
    any Copied.sha256 returned digest { digest == entry.event.value.sha256() }
  }

  var copied = Copied.new()
  io.save_with(@copy_of(entry), add => {
    read(chunk => copied.write(chunk, add))
    if entry.is_published() and copied.sha256() != entry.event.value.sha256() {
      fail OriginalChanged { path: original, number: entry.number }
    }
  }) catch io.Error(cause) {
    fail blame_folder(cause, @path())
  }
}

pub fn WorkFolder.rename_copy(self, name: Str, new_name: Str) {
  claim never uses files except [io.rename]
  claim before io.rename(from, to) { from == @path_of(name) and to == @path_of(new_name) }

  if name != new_name { io.rename(@path_of(name), @path_of(new_name)) }
}

// Whether an entry's copy is in work/. One that's to be published has to have the entry's digest.
pub fn WorkFolder.has_copy(self, entry: Entry) -> Bool {
  path = @copy_of(entry)
  if entry.is_published() { has_digest(path, entry.event.value.sha256()) } else { io.exists(path) }
}

// Removes the copies that were made for entries up to `next_number`, and any that's unfinished. The
// folder may be older than the watcher, so whatever else is in it stays.
pub fn WorkFolder.discard_copies(self, next_number: Int) {
  claim never uses files except [files.read, io.remove]
  claim before io.remove(path) {
    any name: Text { path == @path_of(name) }
  }

  for name in io.list_names(@path()) {
    is_copy = naming.entry_number(name) is some(number) and number <= next_number
    if is_copy or file_trees.is_unfinished(name) { io.remove(@path_of(name)) }
  }
}
