// A folder that jobs drop results into. Others write here, so no link in it is followed.
//
// Before a file is judged, it's *held*: renamed to a hidden name that has a random ticket in it. A
// job can then reuse the name, and removing the old result can't remove the new one. It stays in
// its folder, since a move to another could leave it under both names after a power cut.
import codec
import file_watch { TreeWatch }
import io

pub type JobFolder { pub readonly path: Path, folder: io.Folder }

// `parent` stays open, so the file is still found if a job renames a folder above it.
pub type Held {
  parent: io.Folder,
  pub readonly ticket: Text,
  pub readonly name: Text,
  pub readonly source: Text,
}

pub const held_prefix = ".budget-watcher-"

const ticket_bytes = 8
const hex_digits = ascii_set("0123456789abcdef")

// Linux allows a name 255 bytes, and a ticket or an entry's number needs some of them.
const max_kept_name_bytes = 220

pub fn JobFolder.open(path: Path) -> JobFolder {
  claim never uses files except [io.Folder.open_to_edit]

  JobFolder { path, folder: io.Folder.open_to_edit(path) }
}

pub fn JobFolder.watch(self) -> TreeWatch { file_watch.watch_tree_filtered(@path, [], is_skipped) }

pub fn JobFolder.name_of(self, path: Str) -> Text { @folder.name_of(path) }
pub fn JobFolder.stat(self, path: Str) -> io.Stat? { @folder.stat(path) }
pub fn JobFolder.is_open_for_writing(self, path: Str) -> Bool? { @folder.is_open_for_writing(path) }

// Fails if the folder has been removed or replaced, since what jobs drop would then go unseen.
pub fn JobFolder.check_in_place(self) {
  if io.stat(@path) is some(named)
      and @folder.stat() is some(opened)
      and named.is_same_file(opened) {
    return
  }

  fail io.error(@path, :missing)
}

// Jobs and tools such as rsync give a file a hidden name until it's complete. The folders above
// `path` have been asked about already.
pub fn is_skipped(path: [u8], is_folder: Bool) -> Bool {
  (before, after) = path.cut_last('/')
  name = after else before
  name.starts_with(".") and (is_folder or not is_held_name(name))
}

// A job's own hidden name may begin with the prefix too, so only a whole ticket counts.
fn is_held_name(name: [u8]) -> Bool {
  (ticket, some(_)) = (name.strip_prefix(held_prefix) else return false).cut('-') else return false
  ticket.size == 2 * ticket_bytes and ticket.all(digit => hex_digits.has(digit))
}

// Returns the folder and the last name of a path.
fn split(path: Str) -> (Str, Str) {
  (before, after) = path.cut_last('/')
  if after is some(name) { (before, name) } else { ("", before) }
}

// Returns the ticket and the earlier name of a file that's held.
fn parse_held(name: Str) -> (Str, Str)? {
  if not is_held_name(name) { return none }
  (ticket, earlier_name) = name.trim_prefix(held_prefix).cut('-')
  (ticket, try earlier_name)
}

pub fn ticket_of(path: Str) -> Str? { (try parse_held(split(path).1)).0 }

// `files` has all but folders, including files that are held. `failures` has the folders that
// couldn't be listed.
pub data Listing { files: List<Text> = [], failures: List<(Text, io.Error)> = [] }

// Lists all that's below one of its folders, by paths from the top.
pub fn JobFolder.list(self, folder: Str = "") -> Listing {
  prefix = if folder.is_empty() { "" } else { "{folder}/" }
  var listing = Listing {}
  entries = @folder.walk(
    folder,
    enter: below => not is_skipped(below, is_folder: true),
    on_failure: (below, cause) => listing.failures.push((prefix + below, cause)),
  ) catch cause {
    return Listing { failures: [(folder, cause)] }
  }

  for entry in entries {
    if entry.stat.kind is :folder or is_skipped(entry.name, is_folder: false) { continue }
    listing.files.push(prefix + entry.name)
  }

  listing
}

// Holds a file, unless it's held already.
pub fn JobFolder.hold(self, path: Str) -> Held {
  // It only renames the file, within its folder.
  claim never uses files except [
    files.read,
    io.Folder.open_to_edit,
    io.Folder.subfolder,
    io.Folder.rename,
  ]
  claim before io.Folder.open_to_edit(opened) { opened == @path }
  claim before io.Folder.rename(_, _, _, _, into) { into is none }

  (folder_path, name) = split(path)
  parent = if folder_path.is_empty() {
    io.Folder.open_to_edit(@path)
  } else {
    @folder.subfolder(folder_path)
  }

  if parse_held(name) is some((ticket, earlier_name)) {
    source = @name_of(path.trim_suffix(name) + earlier_name)
    return Held { parent, ticket, name: earlier_name, source }
  }

  _ = parent.open(name)  // A file that can't be read stays where its owner will see it.
  held = Held {
    parent,
    ticket: codec.hex(Random.bytes(ticket_bytes)),
    name: name.last_bytes(max_kept_name_bytes),
    source: @name_of(path),
  }

  held.parent.rename(name, held.hidden_name())
  held
}

fn Held.hidden_name(self) -> Text { "{held_prefix}{@ticket}-{@name}" }

pub fn Held.path(self) -> Text { @parent.name_of(@hidden_name()) }

pub fn Held.read(self, add: fn([u8]) fails io.Error) { read_finished(@parent, @hidden_name(), add) }

// Passes a file's bytes to `add`. Fails if someone turns out to be still writing it.
pub fn read_finished(folder: io.Folder, name: Str, add: fn([u8]) fails io.Error) {
  file = folder.open(name)
  file.fail_if_changed(() => {
    file.read_with(chunk => add(chunk))
    if folder.is_open_for_writing(name) == true { fail file.error(:busy) }
  })
}

pub fn Held.remove(self) {
  claim never uses files except [io.Folder.remove]

  @parent.remove(@hidden_name())
}
