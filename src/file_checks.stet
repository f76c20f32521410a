// Looks at files and folders for the parts of the output folder.
import codec
import io
import sha256 { Sha256 }

pub fn is_file(path: Path) -> Bool { io.stat_no_follow(path)?.kind == :file }

// Whether this is a regular file with this digest.
pub fn has_digest(path: Path, sha256: Text?) -> Bool {
  if not is_file(path) { return false }
  var digest = Sha256.new()
  io.open(path).read_with(chunk => digest.add(chunk))
  codec.hex(digest.digest()) == sha256
}

// A save or a rename into a folder that has gone names a file, which may well be there.
pub fn blame_folder(cause: io.Error, folder: Path) -> io.Error {
  is_gone = cause.reason is :missing | :not_folder and io.stat(folder)?.kind != :folder
  if is_gone { io.error(folder, cause.reason) } else { cause }
}
