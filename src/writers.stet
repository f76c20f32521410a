// The files in a job folder that were written to and haven't been closed. Linux won't say whether
// another user's file is open, so the changes that a watch reports are all there is to go by then.
import unix

// `unclosed` has the time until which each file counts as open, unless its close is seen first.
pub type Writers { unclosed: Map<Text, MonotonicTime> = Map(), last_move: Move? = none }

// The first half of a rename that took unclosed files along. `files` has their paths after the name
// that moved: "" for a file itself, or such as "/a.csv" for one in a folder.
data Move { id: Int, files: List<(Text, MonotonicTime)> }

// The watch misses a close that comes just after the file's folder is renamed. So from then on, a
// file only counts as open for this long, unless it's written to again.
const wait_after_folder_move = 1h

pub fn Writers.new() -> Writers { Writers {} }

pub fn Writers.has(self, path: Str) -> Bool {
  @unclosed.get(path) is some(until) and Clock.monotonic() < until
}

pub fn Writers.track(edit self, path: Text, change: unix.Change) {
  // A listing reports each file as written and closed, even if it's still open.
  if change.was_listed { return }
  match change.kind {
    :written => @unclosed[path] = Clock.monotonic() + forever
    :moved_away => {
      files = @forget(path)
      if not files.is_empty() { @last_move = Move { id: change.move_id, files } }
    }
    :moved_here => {
      _ = @forget(path)
      if @last_move is some(move) and move.id == change.move_id {
        limit = Clock.monotonic() + if change.is_folder { wait_after_folder_move } else { forever }
        for (ending, until) in move.files { @unclosed[path + ending] = min(until, limit) }
      }
    }
    :closed_after_write | :created | :removed => @unclosed.swap_remove(path)
    :events_lost => @unclosed.clear()
    :metadata_changed | :watch_ended | :unreadable => {}
  }
}

// Removes the unclosed files at or below `path`, and returns them as a Move has them.
fn Writers.forget(edit self, path: Text) -> List<(Text, MonotonicTime)> {
  files = @unclosed.filter_map((file, until) => {
    ending = try file.strip_prefix(path)
    if ending.is_empty() or ending.starts_with("/") { ("{ending}", until) } else { none }
  })

  for (ending, _) in files { @unclosed.swap_remove(path + ending) }
  files
}
