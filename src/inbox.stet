// Watches one job folder, and tells when a file in it looks complete.
import file_watch { TreeWatch }
import io
import logging
import system
import unix
import ./job_folder { JobFolder }
import ./settling { Holdups, Settling }
import ./writers { Writers }

pub type Inbox {
  pub readonly jobs: JobFolder,
  settle: Duration,
  watch: TreeWatch,
  changes: List<unix.Change> = [],
  settling: Map<Text, Settling> = Map(),
  unseen: Map<Text, MonotonicTime> = Map(),  // what couldn't be looked at, and when to try again
  left: Set<Text> = Set(),  // the links, pipes and devices that have been warned of
  writers: Writers = Writers.new(),
}

pub data Arrival { path: Text, modified: system.FileTime }

const retry_delay = 1m

pub fn Inbox.open(take jobs: JobFolder, settle: Duration) -> Inbox {
  // The watch begins before the first listing, so that no file can arrive unseen between the two.
  watch = jobs.watch()
  var inbox = Inbox { jobs, settle, watch }
  inbox.notice_below("")
  inbox
}

// Gathers changes until the task's time limit. They're looked into by `catch_up`, where that limit
// can't cut a listing short.
pub fn Inbox.listen(edit self) {
  while @watch.next_skipping(job_folder.is_skipped) is some(changes) {
    if changes.any(change => change.kind is :watch_ended) { fail io.error(@jobs.path, :missing) }
    @changes.append(changes)
  }
}

pub fn Inbox.catch_up(edit self) {
  @jobs.check_in_place()
  @writers.begin_round()
  var changed = Set<Text>(), were_lost = false
  for change in replace(edit @changes, []) {
    path = system.decode_file_name(change.name)
    if change.kind is :events_lost {
      were_lost = true
      for doubted in @writers.doubt_all() { @begin_hour(doubted) }
    } else if change.kind is :unreadable {
      logging.warn("can't look in a folder", [("folder", "{@jobs.name_of(path)}")])
    } else if not change.is_folder {
      changed.add(path)
    }

    @writers.track(path, change)
  }

  // This comes last, since the other changes are older than the listing and mustn't end a doubt.
  if were_lost { @look_for_lost_changes() }
  for path in changed { @notice(path) }
  @look_again()
}

fn Inbox.begin_hour(edit self, path: Text) {
  if edit @settling.get(path) is some(file) { file.quiet_since = Clock.monotonic() }
}

// Busy jobs make Linux drop changes in every round, so a file that looks the same keeps its time.
fn Inbox.look_for_lost_changes(edit self) {
  for path in @list("") {
    stat = @look_at(path) else continue
    if not @looks_the_same(path, stat) { @start_afresh(path, stat) }
  }
}

fn Inbox.looks_the_same(self, path: Text, stat: io.Stat) -> Bool {
  match stat.kind {
    :file => @settling.get(path)?.seen == stat
    :folder => false
    else => @left.has(path)
  }
}

// Lists the files below a folder, and tells the writers that that's how they were found.
fn Inbox.list(edit self, folder: Str) -> List<Text> {
  listing = @jobs.list(folder)
  for (path, cause) in listing.failures { @look_later(path, cause) }
  for path in listing.files {
    @writers.doubt(path)
    @writers.trust_if_held(path)
  }

  listing.files
}

fn Inbox.notice_below(edit self, folder: Str) {
  for path in @list(folder) { @notice(path) }
}

// Starts the file's settling time again, or forgets the file if it's gone.
fn Inbox.notice(edit self, path: Text) {
  if @look_at(path) is some(stat) { @start_afresh(path, stat) }
}

// Forgets a path that's gone, or can't be looked at for now.
fn Inbox.look_at(edit self, path: Text) -> io.Stat? {
  stat = @jobs.stat(path) catch cause {
    @look_later(path, cause)
    none
  }

  if stat is none {
    @settling.swap_remove(path)
    @left.swap_remove(path)
  }

  stat
}

fn Inbox.start_afresh(edit self, path: Text, stat: io.Stat) {
  earlier = @settling.swap_remove(path)
  @left.swap_remove(path)
  match stat.kind {
    :file => {
      @writers.compare(path, stat)
      @settling[path] = Settling.begin(stat, @settle, Clock.monotonic(), earlier)
    }
    :folder => @notice_below(path)
    else => {
      @warn_left(path, "it isn't a regular file")
      @left.add(path)
    }
  }
}

// The watch needn't report this path again, so it has to be remembered.
fn Inbox.look_later(edit self, path: Text, cause: io.Error) {
  if not @unseen.has(path) { @warn_left(path, "{cause}") }
  @unseen[path] = Clock.monotonic() + retry_delay
}

fn Inbox.look_again(edit self) {
  now = Clock.monotonic()
  for path, retry_at in copy @unseen {
    if retry_at <= now { @notice(path) }
  }

  @unseen.retain((_, retry_at) => retry_at > now)  // Those that failed again have a later time.
}

fn Inbox.warn_left(self, path: Str, why: LogLine) {
  logging.warn("left in its job folder", [("source", "{@jobs.name_of(path)}"), ("error", why)])
}

// The files that are held, whether or not they've settled.
pub fn Inbox.held_files(self) -> List<Text> {
  @settling.keys().filter(path => job_folder.ticket_of(path) is not none)
}

// The files that have been left alone for the settling time.
pub fn Inbox.arrivals(self) -> List<Arrival> {
  now = Clock.monotonic()
  @settling.filter_map((path, file) => {
    if file.ready_at <= now { Arrival { path, modified: file.seen.modified } } else { none }
  })
}

// Returns whether an arrival still looks complete. If it doesn't, it goes on settling. Other files
// may have taken a long time since the last changes were gathered.
pub fn Inbox.confirm(edit self, path: Text) -> Bool {
  file = @settling.get(path) else return false
  if @jobs.stat(path) != file.seen {
    @notice(path)
    return false
  }

  is_open = @jobs.is_open_for_writing(path)
  holdups = file.holdups(is_open, @writers.sign_of(path), Clock.monotonic())
  if not holdups.seems_open and not holdups.needs_its_hour { return true }
  @log_new_holdups(path, holdups, file.logged)
  @settling[path].postpone(Clock.monotonic() + @settle, holdups)
  false
}

fn Inbox.log_new_holdups(self, path: Str, holdups: Holdups, logged: Holdups) {
  if holdups.seems_open and not logged.seems_open {
    logging.info("waiting for a job to close its file", [("source", "{@jobs.name_of(path)}")])
  }

  if holdups.needs_its_hour and not logged.needs_its_hour {
    logging.warn("Linux won't say if a file is open, so it has to be left alone for an hour", [
      ("source", "{@jobs.name_of(path)}"),
      ("remedy", "give the watcher CAP_LEASE, or write under a dot name and then rename"),
    ])
  }
}

pub fn Inbox.forget(edit self, path: Text) { @settling.swap_remove(path) }

// A file that was held before the failure has a new path, which the watch reports.
pub fn Inbox.retry_later(edit self, path: Text, cause: io.Error) {
  logging.warn("can't take a file yet", [("source", "{@jobs.name_of(path)}"), ("error", "{cause}")])
  if edit @settling.get(path) is some(file) { file.ready_at = Clock.monotonic() + retry_delay }
}
