// published/, and the names that results get there. No result ever replaces other bytes.
import io
import logging
import ./file_checks { blame_folder, has_digest }
import ./naming

// `top` is the output folder.
pub type PublishedFolder { top: Path, plain_names: Bool }

pub fn PublishedFolder.new(top: Path, plain_names: Bool) -> PublishedFolder {
  PublishedFolder { top, plain_names }
}

pub fn PublishedFolder.path(self) -> Path { "{@top}/published" }
fn PublishedFolder.path_of(self, name: Str) -> Path { "{@path()}/{name}" }

// The name to publish a copy under. It's never one that has other bytes, since those would be lost.
pub fn PublishedFolder.choose_name(self, copy_name: Str, copy_path: Path, sha256: Text) -> Text {
  claim if succeeds {
    (any PublishedFolder.is_free(_, name) returned true { name == result })
      or (any PublishedFolder.has_same_bytes(_, name, _, digest) returned true {
        name == result and digest == sha256
      })
  }

  // A result only goes without the name that's called for if that was found taken.
  claim if succeeds {
    wanted = if @plain_names { naming.original_name(copy_name) } else { copy_name }
    result == wanted or any PublishedFolder.is_free(_, name) returned false { name == wanted }
  }

  if @plain_names {
    name = naming.original_name(copy_name)
    if @is_free(name) or @has_same_bytes(name, copy_path, sha256) { return name }
    logging.warn("a result's name is taken, so it keeps its number", [("name", "{name}")])
  }

  var file: Text = copy_name
  while not @is_free(file) { file = "0{file}" }
  file
}

// A job can give a result a name that no file can have, by dropping it as if it were held.
fn PublishedFolder.is_free(self, name: Str) -> Bool {
  name is not "" | "." | ".." and io.stat_no_follow(@path_of(name)) is none
}

pub fn PublishedFolder.check_is_free(self, name: Str) {
  if not @is_free(name) { fail io.error(@path_of(name), :exists) }
}

pub fn PublishedFolder.has(self, name: Str, sha256: Text?) -> Bool {
  has_digest(@path_of(name), sha256)
}

// Whether a name here is known to be a regular file with the same bytes as a copy.
fn PublishedFolder.has_same_bytes(self, name: Str, copy_path: Path, sha256: Text?) -> Bool {
  {
    stat = io.stat_no_follow(@path_of(name)) else return false
    stat.size == io.stat(copy_path)?.size and @has(name, sha256)
  } catch _ {
    false  // One that can't be read may hold anything.
  }
}

// Fails if a file with other bytes has taken the name since it was chosen.
pub fn PublishedFolder.publish(self, copy_path: Path, name: Str, sha256: Text?) {
  claim never uses files except [files.read, io.rename, io.rename_new]
  claim before io.rename(from, to) { from == copy_path and to == @path_of(name) }
  claim before io.rename_new(from, to) { from == copy_path and to == @path_of(name) }

  // It only replaces a file that it has just found to have the same bytes.
  claim before io.rename(_) {
    any PublishedFolder.has_same_bytes(_, found, _, digest) returned true {
      found == name and digest == sha256
    }
  }

  {
    // It may be a duplicate of the same name, or a power cut may have left it in both folders.
    if @has_same_bytes(name, copy_path, sha256) {
      io.rename(copy_path, @path_of(name))
    } else {
      io.rename_new(copy_path, @path_of(name))
    }
  } catch cause {
    fail blame_folder(cause, @path())
  }
}
