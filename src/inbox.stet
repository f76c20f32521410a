// Watches one job folder, and tells when a file in it looks complete.
import file_watch { TreeWatch }
import io
import logging
import system
import unix
import ./job_folder { JobFolder }
import ./writers { Writers }

pub type Inbox {
  pub readonly jobs: JobFolder,
  settle: Duration,
  watch: TreeWatch,
  changes: List<unix.Change> = [],
  waiting: Map<Text, Waiting> = Map(),
  unseen: Map<Text, MonotonicTime> = Map(),  // what couldn't be looked at, and when to try again
  writers: Writers = Writers.new(),
}

// A file is taken at `due` if it still looks as it did when it was seen.
data Waiting { due: MonotonicTime, seen: io.Stat, was_open: Bool = false }

pub data Arrival { path: Text, modified: system.FileTime }

const retry_delay = 1m

pub fn Inbox.open(take jobs: JobFolder, settle: Duration) -> Inbox {
  // The watch begins before the first listing, so that no file can arrive unseen between the two.
  watch = jobs.watch()
  var inbox = Inbox { jobs, settle, watch }
  inbox.notice_below("")
  inbox
}

// Gathers changes until the task's time limit. They're looked into by `catch_up`, where that limit
// can't cut a listing short.
pub fn Inbox.listen(edit self) {
  while @watch.next_skipping(job_folder.is_skipped) is some(changes) {
    if changes.any(change => change.kind is :watch_ended) { fail io.error(@jobs.path, :missing) }
    @changes.append(changes)
  }
}

pub fn Inbox.catch_up(edit self) {
  @jobs.check_in_place()
  var changed = Set<Text>(), were_lost = false
  for change in replace(edit @changes, []) {
    path = system.decode_file_name(change.name)
    @writers.track(path, change)
    if change.kind is :events_lost {
      were_lost = true
    } else if change.kind is :unreadable {
      logging.warn("can't look in a folder", [("folder", "{@jobs.name_of(path)}")])
    } else if not change.is_folder {
      changed.add(path)
    }
  }

  // This comes last, since the other changes are older than the listing and mustn't end a doubt.
  if were_lost { @notice_below("") }
  for path in changed { @notice(path) }
  @look_again()
}

fn Inbox.notice_below(edit self, folder: Str) {
  listing = @jobs.list(folder)
  for (path, cause) in listing.failures { @look_later(path, cause) }
  for path in listing.files {
    // A file that's held was found complete before.
    if job_folder.ticket_of(path) is none { @writers.doubt(path) }
    @notice(path)
  }
}

// Starts the file's settling time again, or forgets the file if it's gone.
fn Inbox.notice(edit self, path: Text) {
  @waiting.swap_remove(path)
  stat = (@jobs.stat(path) catch e { return @look_later(path, e) }) else return
  match stat.kind {
    :file => @waiting[path] = Waiting { due: Clock.monotonic() + @settle, seen: stat }
    :folder => @notice_below(path)
    else => @warn_left(path, "it isn't a regular file")
  }
}

// The watch needn't report this path again, so it has to be remembered.
fn Inbox.look_later(edit self, path: Text, cause: io.Error) {
  if not @unseen.has(path) { @warn_left(path, "{cause}") }
  @unseen[path] = Clock.monotonic() + retry_delay
}

fn Inbox.look_again(edit self) {
  now = Clock.monotonic()
  for path, due in copy @unseen {
    if due <= now { @notice(path) }
  }

  @unseen.retain((_, due) => due > now)  // Those that failed again have a later time.
}

fn Inbox.warn_left(self, path: Str, why: LogLine) {
  logging.warn("left in its job folder", [("source", "{@jobs.name_of(path)}"), ("error", why)])
}

// The files that have been left alone for the settling time.
pub fn Inbox.arrivals(self) -> List<Arrival> {
  now = Clock.monotonic()
  @waiting.filter_map((path, waiting) => {
    if waiting.due <= now { Arrival { path, modified: waiting.seen.modified } } else { none }
  })
}

// Returns whether an arrival still looks complete. If it doesn't, it goes on waiting. Other files
// may have taken a long time since the last changes were gathered.
pub fn Inbox.confirm(edit self, path: Text) -> Bool {
  waiting = @waiting.get(path) else return false
  if @jobs.stat(path) != waiting.seen {
    @notice(path)
    return false
  }

  // A job that has yet to write, as in `job > result.csv`, shows itself only by an empty file.
  seems_open = @writers.has(path) or waiting.seen.size == 0
  if not (@jobs.is_open_for_writing(path) else seems_open) { return true }
  if not waiting.was_open {
    logging.info("waiting for a job to close its file", [("source", "{@jobs.name_of(path)}")])
  }

  @waiting[path] = Waiting { ..waiting, due: Clock.monotonic() + @settle, was_open: true }
  false
}

pub fn Inbox.forget(edit self, path: Text) { @waiting.swap_remove(path) }

// A file that was held before the failure has a new path, which the watch reports.
pub fn Inbox.retry_later(edit self, path: Text, cause: io.Error) {
  logging.warn("can't take a file yet", [("source", "{@jobs.name_of(path)}"), ("error", "{cause}")])
  if edit @waiting.get(path) is some(waiting) { waiting.due = Clock.monotonic() + retry_delay }
}
