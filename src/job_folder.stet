// A folder that jobs drop results into. Others write here, so no link in it is followed.
//
// Before a file is judged, it's moved into a hidden folder beside it, which is called its holder.
// A job can then reuse the name, and removing the old result can't remove the new one.
import codec
import file_watch { TreeWatch }
import io
import logging

pub type JobFolder { pub readonly path: Path, folder: io.Folder }

// `parent` stays open, so the file is still found if a job renames a folder above it.
pub type Held {
  parent: io.Folder,
  pub readonly ticket: Text,
  pub readonly name: Text,
  pub readonly source: Text,
}

const holder_prefix = ".budget-watcher-"

pub fn JobFolder.open(path: Path) -> JobFolder {
  JobFolder { path, folder: io.Folder.open_to_edit(path) }
}

pub fn JobFolder.watch(self) -> TreeWatch { file_watch.watch_tree_filtered(@path, [], is_skipped) }
pub fn JobFolder.name_of(self, path: Str) -> Text { @folder.name_of(path) }
pub fn JobFolder.stat(self, path: Str) -> io.Stat? { @folder.stat(path) }
pub fn JobFolder.is_open_for_writing(self, path: Str) -> Bool? { @folder.is_open_for_writing(path) }

// Fails if the folder has been removed or replaced, since what jobs drop would then go unseen.
pub fn JobFolder.check_in_place(self) {
  if io.stat(@path) is some(named)
      and @folder.stat() is some(opened)
      and named.is_same_file(opened) {
    return
  }

  fail io.error(@path, :missing)
}

// Jobs and tools such as rsync give a file a hidden name until it's complete. The folders above
// `path` have been asked about already.
pub fn is_skipped(path: [u8], is_folder: Bool) -> Bool {
  (before, after) = path.cut_last('/')
  name = after else before
  name.starts_with(".") and not (is_folder and name.starts_with(holder_prefix))
}

// Returns the folder and the last name of a path.
fn split(path: Str) -> (Str, Str) {
  (before, after) = path.cut_last('/')
  if after is some(name) { (before, name) } else { ("", before) }
}

fn holder_ticket(folder_path: Str) -> Str? { split(folder_path).1.strip_prefix(holder_prefix) }

// Returns the ticket of a file that's in a holder.
pub fn ticket_of(path: Str) -> Str? { holder_ticket(split(path).0) }

fn JobFolder.walk(self) -> List<io.Entry> {
  entries = @folder.walk(
    enter: below => not is_skipped(below, true),
    on_failure: (_, e) => logging.warn("can't look in a folder", [("error", "{e}")]),
  )
  entries.filter(entry => not is_skipped(entry.name, entry.stat.kind is :folder))
}

// The paths of all that's below it apart from folders, including files that are held.
pub fn JobFolder.files(self) -> List<Text> {
  @walk().filter(entry => entry.stat.kind is not :folder).map(entry => entry.name)
}

// A crash can leave one behind.
pub fn JobFolder.remove_empty_holders(self) {
  for entry in @walk() {
    if holder_ticket(entry.name) is not none { _ = @folder.remove_folder_if_empty(entry.name) }
  }
}

// Moves a file into a new holder, unless it's in one already.
pub fn JobFolder.hold(self, path: Str) -> Held {
  (folder_path, name) = split(path)
  if holder_ticket(folder_path) is some(ticket) { return @held(split(folder_path).0, ticket, name) }

  _ = @folder.open(path)  // A file that can't be read stays where its owner will see it.
  held = @held(folder_path, codec.hex(Random.bytes(8)), name)
  held.parent.make_folders(held.holder())
  held.parent.rename(name, held.path()) catch e {
    _ = held.parent.remove_folder_if_empty(held.holder())
    fail e
  }

  held
}

fn JobFolder.held(self, folder_path: Str, ticket: Str, name: Str) -> Held {
  if folder_path.is_empty() {
    return Held { parent: io.Folder.open_to_edit(@path), ticket, name, source: @name_of(name) }
  }

  parent = @folder.subfolder(folder_path)
  Held { parent, ticket, name, source: @name_of("{folder_path}/{name}") }
}

fn Held.holder(self) -> Text { holder_prefix + @ticket }
fn Held.path(self) -> Text { "{@holder()}/{@name}" }

// Passes the file's bytes to `add`. Fails if a job turns out to be still writing it.
pub fn Held.read(self, add: fn([u8]) fails io.Error) {
  file = @parent.open(@path())
  file.fail_if_changed(() => {
    file.read_with(chunk => add(chunk))
    if @parent.is_open_for_writing(@path()) == true { fail file.error(:busy) }
  })
}

pub fn Held.remove(self) {
  @parent.remove(@path())
  _ = @parent.remove_folder_if_empty(@holder(), durable: false)
}
