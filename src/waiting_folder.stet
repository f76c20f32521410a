// waiting/, which has the results that wait for a raise. An operator may take one away at any time.
import io
import ./file_checks { blame_folder, is_file }
import ./job_folder
import ./naming

// `top` is the output folder.
pub type WaitingFolder { top: Path }

pub fn WaitingFolder.new(top: Path) -> WaitingFolder { WaitingFolder { top } }

pub fn WaitingFolder.path(self) -> Path { "{@top}/waiting" }
fn WaitingFolder.path_of(self, name: Str) -> Path { "{@path()}/{name}" }

// A numbered name that nothing here has, since an operator's file may have any name and mustn't be
// replaced. Every new copy gets one, as it isn't yet known whether it will wait.
pub fn WaitingFolder.unused_name(self, number: Int, name: Str) -> Text {
  var file = naming.delivered_name(number, name)
  while io.stat_no_follow(@path_of(file)) is not none { file = "0{file}" }
  file
}

pub fn WaitingFolder.admit(self, copy_path: Path, name: Str) {
  claim never uses files except [files.read, io.make_private_folders, io.rename]
  claim before io.rename(from, to) { from == copy_path and to == @path_of(name) }

  // An operator may have withdrawn every file by removing the folder.
  if not io.exists(@path()) { io.make_private_folders(@path()) }
  io.rename(copy_path, @path_of(name)) catch cause { fail blame_folder(cause, @path()) }
}

// The names of the regular files in waiting/.
pub fn WaitingFolder.list(self) -> Set<Text> {
  listed = io.list(@path()) catch io.Error { reason: :missing, .. } { [] }
  Set.of(listed.filter_map(entry => if entry.stat.kind is :file { entry.name } else { none }))
}

pub fn WaitingFolder.has(self, name: Str) -> Bool { is_file(@path_of(name)) }

// A due file is held under this name while it's judged. An operator's removal or rename then either
// comes in time to withdraw it, or fails.
fn held_name(number: Int) -> Text { "{job_folder.held_prefix}{number}" }

pub fn WaitingFolder.hold(self, number: Int, name: Str) {
  claim never uses files except [io.rename]
  claim before io.rename(from, to) { from == @path_of(name) and to == @path_of(held_name(number)) }

  io.rename(@path_of(name), @path_of(held_name(number)))
}

// The path of the file that waited under this number, if it's held.
pub fn WaitingFolder.find_held(self, number: Int) -> Text? {
  if @has(held_name(number)) { @path_of(held_name(number)).display() } else { none }
}

pub fn WaitingFolder.read_held(self, number: Int, add: fn([u8]) fails io.Error) {
  job_folder.read_finished(io.Folder.open_to_read(@path()), held_name(number), add)
}

// Gives a file its name back if it's held, unless someone has saved another under that name.
pub fn WaitingFolder.put_back(self, number: Int, name: Str) {
  claim never uses files except [files.read, io.rename]
  claim before io.rename(from, to) { from == @path_of(held_name(number)) and to == @path_of(name) }

  if @has(held_name(number)) and io.stat_no_follow(@path_of(name)) is none {
    io.rename(@path_of(held_name(number)), @path_of(name))
  }
}

pub fn WaitingFolder.remove_held(self, number: Int) {
  claim never uses files except [io.remove]
  claim before io.remove(path) { path == @path_of(held_name(number)) }

  io.remove(@path_of(held_name(number)))
}
