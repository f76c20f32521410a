// quarantine/, which has the refused results, each beside its note.
import io
import ./file_checks { blame_folder, is_file }

// `top` is the output folder.
pub type QuarantineFolder { top: Path }

pub fn QuarantineFolder.new(top: Path) -> QuarantineFolder { QuarantineFolder { top } }

pub fn QuarantineFolder.path(self) -> Path { "{@top}/quarantine" }
fn QuarantineFolder.path_of(self, name: Str) -> Path { "{@path()}/{name}" }
fn QuarantineFolder.note_path(self, name: Str) -> Path { "{@path()}/{name}.note" }

pub fn QuarantineFolder.has_with_note(self, name: Str) -> Bool {
  is_file(@path_of(name)) and is_file(@note_path(name))
}

pub fn QuarantineFolder.set_aside(self, copy_path: Path, name: Str, note_text: Str) {
  claim never uses files except [files.read, io.save, io.rename]
  claim before io.save(path) { path == @note_path(name) }

  // The note comes first, so that no crash leaves a file here without one.
  claim before io.rename(from, to) {
    io.save returned _ and from == copy_path and to == @path_of(name)
  }

  {
    io.save(@note_path(name), note_text)
    io.rename(copy_path, @path_of(name))
  } catch cause {
    fail blame_folder(cause, @path())
  }
}
