// The files in a job folder that may not have been closed. Linux won't say whether another user's
// file is open, so the changes that a watch reports are all there is to go by then.
import unix

// `unclosed` has the time until which each file counts as open, unless its close is seen first.
pub type Writers {
  unclosed: Map<Text, MonotonicTime> = Map(),
  last_move: Move? = none,
  moved_in: Text? = none,  // the folder being listed, if it came from outside or from a hidden name
}

// The first half of a rename of a folder or of an unclosed file. `files` has the unclosed ones'
// paths after the name that moved: "" for a file itself, or such as "/a.csv" for one in a folder.
data Move { id: Int, files: List<(Text, MonotonicTime)> }

// How long a file counts as open if its close may have gone unseen, unless it's written to again.
const wait_in_doubt = 1h

pub fn Writers.new() -> Writers { Writers {} }

pub fn Writers.has(self, path: Str) -> Bool {
  @unclosed.get(path) is some(until) and Clock.monotonic() < until
}

// For a file that was found by a listing, which doesn't show whether it's open.
pub fn Writers.doubt(edit self, path: Text) {
  if not @has(path) { @unclosed[path] = Clock.monotonic() + wait_in_doubt }
}

pub fn Writers.track(edit self, path: Text, change: unix.Change) {
  // The watch lists a folder straight after the change that brought it, and reports each file as
  // written and closed, even if it's still open. But a job only moves in what it has finished.
  if change.was_listed {
    is_finished = @moved_in is some(folder) and path.starts_with("{folder}/")
    if change.kind is :written and not is_finished { @doubt(path) }
    return
  }

  @moved_in = none
  match change.kind {
    :written => @unclosed[path] = Clock.monotonic() + forever
    :moved_away => {
      files = @forget(path, change.is_folder)
      if change.is_folder or not files.is_empty() {
        @last_move = Move { id: change.move_id, files }
      }
    }
    :moved_here => {
      _ = @forget(path, change.is_folder)
      if @last_move is some(move) and move.id == change.move_id {
        // The watch misses a close that comes just after the file's folder is renamed.
        limit = Clock.monotonic() + if change.is_folder { wait_in_doubt } else { forever }
        for (ending, until) in move.files { @unclosed[path + ending] = min(until, limit) }
      } else if change.is_folder {
        @moved_in = path
      }
    }
    :closed_after_write | :created | :removed => @unclosed.swap_remove(path)
    :events_lost => @unclosed.clear()  // The listing that follows puts every file in doubt.
    :metadata_changed | :watch_ended | :unreadable => {}
  }
}

// Removes the unclosed files at or below `path`, and returns them as a Move has them.
fn Writers.forget(edit self, path: Text, is_folder: Bool) -> List<(Text, MonotonicTime)> {
  if not is_folder {
    until = @unclosed.swap_remove(path) else return []
    return [("", until)]
  }

  files = @unclosed.filter_map((file, until) => {
    ending = try file.strip_prefix(path)
    if ending.starts_with("/") { ("{ending}", until) } else { none }
  })

  for (ending, _) in files { @unclosed.swap_remove(path + ending) }
  files
}
