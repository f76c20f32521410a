// budget-watcher --settings FILE --output FOLDER --jobs FOLDER... [--settle DURATION]
//                [--plain-names]
// budget-watcher --status FOLDER
import cli
import io
import logging
import sockets
import ./desk { Desk }
import ./job_folder { Held, JobFolder }
import ./ledger { Ledger }
import ./lost_ledger { Mark }
import ./output { Output }
import ./published_folder { PublishedFolder }
import ./quarantine_folder { QuarantineFolder }
import ./status
import ./waiting_folder { WaitingFolder }
import ./watcher
import ./work_folder { WorkFolder }

// Only these functions change any file. Each claims what it may touch, and only `publish` puts
// anything in published/. A new way to write needs such a claim too.
claim never uses files except [
  files.read,
  JobFolder.open,
  JobFolder.hold,
  Held.remove,
  Ledger.open,
  Ledger.append,
  Output.open,
  WorkFolder.copy_in,
  WorkFolder.copy_again,
  WorkFolder.rename_copy,
  WorkFolder.discard_copies,
  Mark.advance,
  Mark.discard_if_lost,
  PublishedFolder.publish,
  QuarantineFolder.set_aside,
  WaitingFolder.admit,
  WaitingFolder.hold,
  WaitingFolder.put_back,
  WaitingFolder.remove_held,
]

// A file is only published by way of `deliver`, which needs an entry that's on the disk.
claim never uses PublishedFolder.publish except [Output.deliver]
claim never uses Mark.advance except [Output.deliver]
claim never uses QuarantineFolder.set_aside except [Output.deliver]
claim never uses WaitingFolder.admit except [Output.deliver]

// A result is only copied, judged, removed or delivered under the claims of these.
claim never uses WorkFolder.copy_in except [Desk.process, Desk.process_due]
claim never uses WorkFolder.copy_again except [Desk.ensure_delivered]
claim never uses WorkFolder.rename_copy except [Desk.process, Desk.process_due]
claim never uses Ledger.record_release except [Desk.process, Desk.process_due]
claim never uses Ledger.record_malformed except [Desk.process, Desk.process_due]
claim never uses Ledger.record_withdrawal except [Desk.withdraw_if_gone]
claim never uses Held.remove except [Desk.process, Desk.recover_from_job_folder]
claim never uses WaitingFolder.hold except [Desk.process_due]
claim never uses WaitingFolder.remove_held except [Desk.process_due, Desk.open]

claim never uses Output.deliver except [
  Desk.process,
  Desk.process_due,
  Desk.open,
  Desk.ensure_delivered,
]

claim never uses Desk.ensure_delivered except [
  Desk.process,
  Desk.recover_from_job_folder,
  Desk.open,
]

claim never uses WorkFolder.discard_copies except [Desk.open]
claim never uses Mark.discard_if_lost except [Desk.open]
claim never uses Ledger.open except [Desk.open]

// Budgets only come from the settings, and files are only judged while those are valid.
claim never uses Ledger.set_budget except [Desk.apply_settings]
claim never uses Ledger.set_wait_list except [Desk.apply_settings]
claim never uses Desk.apply_settings except [Desk.open, Desk.update_budgets]
claim never uses Desk.process except [watcher.Watcher.process_arrivals]
claim never uses Desk.process_due except [watcher.Watcher.clear_backlog]

// Charges the result files that jobs drop to their datasets' budgets, and publishes those that fit.
// That needs --settings, --output and --jobs.
data Options {
  settings: cli.File?,          // the budgets in millionths, as in {"budgets": {"census": 1000000}}
  output: cli.File?,            // where to keep ledger.jsonl, published/, quarantine/ and waiting/
  settle: Settle?,              // how long a file has to be left alone first (2s by default)
  plain_names: Bool,            // publish each result under its own name, unless that's taken
  job_folders: List<cli.File>,  // a folder that jobs drop results into
  status: cli.File?,            // only print an output folder's budgets, and what's waiting
}

Options is cli.Cli {
  settings as "--settings FILE"
  output as "--output FOLDER"
  settle as "--settle DURATION"
  job_folders as "--jobs FOLDER"
  status as "--status FOLDER"
}

type Settle = Duration where it >= 0s

const program = "budget-watcher"
const default_settle = 2s

// How long a signal waits for the file in hand. If that isn't enough, the next run finishes it.
const grace = 30s

// The watcher takes whatever is in a job folder, so none may hold its own files or another's.
fn overlap(output_path: Path, settings: Path, job_folders: [cli.File]) -> LogLine? {
  for index, folder in job_folders {
    jobs = folder.path()
    if are_nested(jobs, output_path) { return "{folder} and the output folder overlap" }
    if io.is_within(settings, jobs) { return "the settings file is in {folder}" }
    for other in job_folders[..index] {
      if are_nested(jobs, other.path()) { return "{other} and {folder} overlap" }
    }
  }

  none
}

fn are_nested(a: Path, b: Path) -> Bool { io.is_within(a, b) or io.is_within(b, a) }

fn watch(output_path: Path, settings: Path, options: Options) -> u8 {
  job_paths = options.job_folders.map(folder => folder.path())
  settle = options.settle else default_settle
  watcher.run(output_path, settings, job_paths, settle, options.plain_names) catch e {
    if e is not io.Error { reason: :canceled, .. } {
      logging.error("stopped", [("error", "{e}")])
      return 1
    }
  }

  logging.info("stopped")
  0
}

fn print_status(output_path: Path) -> u8 {
  io.write_stdout(status.read(output.ledger_in(output_path))) catch e {
    return io.report(1, "budget-watcher: {e}")
  }

  0
}

fn refuse(message: LogLine) -> u8 { cli.report(cli.invalid(program, message)) }

fn main() -> u8 {
  options = cli.read<Options>(program) catch e { return cli.report(e) }
  if options.status?.path() is some(folder) {
    is_alone = options.settings is none
      and options.output is none
      and options.settle is none
      and not options.plain_names
      and options.job_folders.is_empty()
    return if is_alone { print_status(folder) } else { refuse("--status takes no other option") }
  }

  settings = options.settings?.path() else return refuse("--settings is needed")
  output_path = options.output?.path() else return refuse("--output is needed")
  if options.job_folders.is_empty() { return refuse("--jobs is needed") }
  problem = overlap(output_path, settings, options.job_folders) catch e {
    return io.report(1, "{program}: {e}")
  }

  if problem is some(message) { return refuse(message) }

  with Log = logging.JsonLogger.new() {
    (exit_code, _) =
      sockets.until_signal([:int, :term, :hup], grace, () => watch(output_path, settings, options))
    exit_code
  }
}
