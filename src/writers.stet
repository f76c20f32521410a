// What the changes in a job folder show of its files' writers. Linux won't say whether another
// user's file is open, so that's all there is to go by then.
//
// A close doesn't show that a file is finished, since a job may open it again, or may be one of two
// writers. Only moving it in does.
import io
import unix
import ./job_folder

pub type Sign =
  | moved_in(first_seen: io.Stat?)  // from outside or from a hidden name, and not written to since
  | unclosed                        // written to since its last close
  | in_doubt

// `moves` has the first halves of this round's renames, by their ids. The second half may come
// after other changes, or in the next round.
pub type Writers {
  signs: Map<Text, Sign> = Map(),  // A file that has none is in doubt.
  moves: Map<Int, Sign> = Map(),
  earlier_moves: Map<Int, Sign> = Map(),
  finished_folder: Text? = none,  // the folder being listed, if it was moved in
}

pub fn Writers.new() -> Writers { Writers {} }

pub fn Writers.sign_of(self, path: Str) -> Sign { @signs.get(path) else :in_doubt }

pub fn Writers.begin_round(edit self) { @earlier_moves = replace(edit @moves, Map()) }

// For a file that was found by a listing, which doesn't show how it got there.
pub fn Writers.doubt(edit self, path: Text) {
  if @sign_of(path) is not :unclosed { @signs[path] = :in_doubt }
}

// For lost changes, any of which may have been a write. Returns the files that weren't in doubt
// yet.
pub fn Writers.doubt_all(edit self) -> List<Text> {
  signs = replace(edit @signs, Map())
  signs.filter_map((path, sign) => if sign is :in_doubt { none } else { path })
}

// A file that's held was found complete before.
pub fn Writers.trust_if_held(edit self, path: Text) {
  if job_folder.ticket_of(path) is not none and @sign_of(path) is :in_doubt {
    @signs[path] = :moved_in(none)
  }
}

// A write isn't reported if it's made through a mapping, or a link that's outside the folder.
pub fn Writers.compare(edit self, path: Text, stat: io.Stat) {
  :moved_in(first_seen) = @sign_of(path) else return
  if (first_seen else stat) == stat { @signs[path] = :moved_in(stat) } else { @doubt(path) }
}

pub fn Writers.track(edit self, path: Text, change: unix.Change) {
  // The watch lists a folder straight after the change that brought it, and reports each file as
  // written and closed, even if it's still open. But a job only moves in what it has finished.
  if change.was_listed {
    if change.kind is not :written { return }
    is_finished = @finished_folder is some(folder) and path.starts_with("{folder}/")
    if is_finished { @signs[path] = :moved_in(none) } else { @doubt(path) }
    return
  }

  @finished_folder = none
  match change.kind {
    :written => @signs[path] = :unclosed
    :closed_after_write => if @sign_of(path) is :unclosed { @signs.swap_remove(path) }

    // Setting a file's time doesn't write to it.
    :metadata_changed => if @sign_of(path) is :moved_in(_) { @signs[path] = :moved_in(none) }
    :moved_away => {
      @moves[change.move_id] = @sign_of(path)
      @signs.swap_remove(path)

      // Its files are in doubt under their new paths, since the watch misses what comes next.
      if change.is_folder {
        for file in @files_below(path) { @signs.swap_remove(file) }
      }
    }
    :moved_here => {
      carried = @moves.get(change.move_id) else @earlier_moves.get(change.move_id)
      if not change.is_folder {
        @signs[path] = carried else :moved_in(none)
        @trust_if_held(path)
      } else if carried is none {
        // If it has taken the place of another, it has been listed already.
        for file in @files_below(path) { @signs[file] = :moved_in(none) }
        @finished_folder = path
      }
    }
    :created | :removed => @signs.swap_remove(path)
    :events_lost => {}  // That's for `doubt_all`.
    :watch_ended | :unreadable => {}
  }
}

fn Writers.files_below(self, folder: Str) -> List<Text> {
  prefix = "{folder}/"
  @signs.filter_map((file, _) => if file.starts_with(prefix) { file } else { none })
}
