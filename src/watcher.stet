// The loop that brings each complete file to the desk. Files are judged one at a time, so two can
// never spend the same part of a budget.
import logging
import tasks
import ./budgets { InvalidSettings }
import ./desk { Desk, NotTaken }
import ./inbox { Inbox }
import ./job_folder { JobFolder }

// How often the settings and the job folders' files are looked at.
const round_time = 250ms

// How often waiting/ is listed, which takes too long to do for each arrival.
const listing_interval = 1s

// A due file holds up all the others, so one that couldn't be taken is soon tried again.
const due_retry_delay = 2s

data Stuck { number: Int, retry_at: MonotonicTime }

type Watcher {
  desk: Desk,
  inboxes: List<Inbox>,
  next_listing: MonotonicTime,
  stuck: Stuck? = none,
  settings_problem: Text? = none,
}

// Runs until the task is canceled, or the ledger or a folder fails.
pub fn run(output: Path, settings: Path, job_paths: [Path], settle: Duration, plain_names: Bool) {
  job_folders = job_paths.map(path => JobFolder.open(path))
  var watcher = Watcher {
    desk: Desk.open(output, settings, plain_names),
    inboxes: [],
    next_listing: Clock.monotonic(),
  }

  for jobs in take job_folders { watcher.inboxes.push(Inbox.open(jobs, settle)) }
  tasks.uncanceled(forever, () => watcher.recover_job_folders())
  logging.info("watching")
  loop {
    tasks.limit_waits(
      round_time,
      () => tasks.each(edit watcher.inboxes, (_, inbox) => inbox.listen()),
    )
    if tasks.is_canceled() { return }
    for edit inbox in watcher.inboxes { inbox.catch_up() }
    watcher.process_arrivals()
  }
}

// This comes before any file is judged, or another result could take the name of one that's owed.
fn Watcher.recover_job_folders(edit self) {
  for edit inbox in @inboxes {
    for path in inbox.held_files() {
      @desk.recover_from_job_folder(inbox.jobs, path) catch NotTaken(e) {
        inbox.retry_later(path, e.cause)
      }
    }
  }
}

fn Watcher.process_arrivals(edit self) {
  // A file is only judged if it was found complete, and the settings were read since the last one.
  claim before Desk.process(_, _, path) { last Inbox.confirm(_, path) returned true }
  claim before Desk.process(_) {
    last Desk.update_budgets returned _
      and after Desk.process(_) returned _ { Desk.update_budgets returned _ }
  }

  if not @clear_backlog() { return }
  var arrivals = List<(Int, inbox.Arrival)>()
  for index, inbox in @inboxes {
    for arrival in inbox.arrivals() { arrivals.push((index, arrival)) }
  }

  // When a budget can't cover them all, the oldest results get it.
  arrivals.sort_by(((_, arrival)) => (arrival.modified, arrival.path[..]))
  for (index, arrival) in arrivals {
    if not @clear_backlog() { return }

    // A signal lets the file in hand reach its destination.
    tasks.uncanceled(forever, () => @process(index, arrival.path))
  }
}

// Judges waiting files until none is due. Returns whether a file from a job folder may come next.
fn Watcher.clear_backlog(edit self) -> Bool {
  claim if succeeds and result { @desk.is_next(none) }

  // A waiting file is only judged if the settings were read since the last one.
  claim before Desk.process_due(_) {
    last Desk.update_budgets returned _
      and after Desk.process_due(_) returned _ { Desk.update_budgets returned _ }
  }

  loop {
    @record_withdrawals()
    if tasks.is_canceled() or not @has_current_budgets() { return false }
    number = @desk.next_due() else break
    if @stuck is some(stuck) and stuck.number == number and Clock.monotonic() < stuck.retry_at {
      return false
    }

    tasks.uncanceled(forever, () => @process_due(number))
  }

  @stuck = none
  true
}

fn Watcher.process_due(edit self, number: Int) {
  proved require @desk.is_next(number)

  @desk.process_due(number) catch NotTaken(e) {
    if @stuck?.number != number {
      logging.log(
        :error,
        "can't take a due file yet, so no other is judged",
        fields: [("error", "{e.cause}")],
        numbers: [("waited", number)],
      )
    }

    @stuck = Stuck { number, retry_at: Clock.monotonic() + due_retry_delay }
  }
}

fn Watcher.record_withdrawals(edit self) {
  if Clock.monotonic() < @next_listing { return }
  for number in @desk.unlisted_files() {
    if tasks.is_canceled() { return }
    tasks.uncanceled(forever, () => @desk.withdraw_if_gone(number))
  }

  @next_listing = Clock.monotonic() + listing_interval
}

// While the settings are broken, no file is judged. The edit may have been meant to lower a budget,
// and a publication can't be taken back.
fn Watcher.has_current_budgets(edit self) -> Bool {
  @desk.update_budgets() catch InvalidSettings(e) {
    problem = "{e}"
    if @settings_problem != problem { logging.error("paused", [("error", "{e}")]) }
    @settings_problem = problem
    return false
  }

  if @settings_problem.take() is not none { logging.info("resumed") }
  true
}

fn Watcher.process(edit self, index: Int, path: Text) {
  proved require @desk.is_next(none)

  edit inbox = @inboxes[index]
  is_complete = inbox.confirm(path) catch cause { return inbox.retry_later(path, cause) }
  if not is_complete { return }
  @desk.process(inbox.jobs, path) catch NotTaken(e) { return inbox.retry_later(path, e.cause) }
  inbox.forget(path)
}
