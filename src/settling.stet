// A file in a job folder that isn't yet known to be complete, and the rule for when it is.
import io
import ./writers { Sign }

// How long a file has to be left alone if nothing shows that it's finished.
const wait_in_doubt = 1h

// A file is taken at `ready_at` if it still looks as it did when it was seen, and has no holdup.
pub data Settling {
  ready_at: MonotonicTime,
  seen: io.Stat,
  quiet_since: MonotonicTime,  // when its hour began
  logged: Holdups,
}

// What may keep a file from being taken after its settling time.
pub data Holdups { seems_open: Bool = false, needs_its_hour: Bool = false }

// `earlier` is what had this path before. If that's the same file, it isn't warned of again.
pub fn Settling.begin(
  seen: io.Stat,
  settle: Duration,
  now: MonotonicTime,
  earlier: Settling?,
) -> Settling {
  was_warned_of = earlier is some(was) and was.logged.needs_its_hour and was.seen.is_same_file(seen)
  logged = Holdups { needs_its_hour: was_warned_of }
  Settling { ready_at: now + settle, seen, quiet_since: now, logged }
}

// `is_open` is none if Linux won't say. Only then do the sign and the hour count.
pub fn Settling.holdups(self, is_open: Bool?, sign: Sign, now: MonotonicTime) -> Holdups {
  if is_open is some(answer) { return Holdups { seems_open: answer } }

  // A job that has yet to write, as in `job > result.csv`, shows itself only by an empty file.
  Holdups {
    seems_open: sign is :unclosed or @seen.size == 0,
    needs_its_hour: sign is not :moved_in(_) and now < @quiet_since + wait_in_doubt,
  }
}

// For holdups that have been logged.
pub fn Settling.postpone(edit self, until: MonotonicTime, holdups: Holdups) {
  @ready_at = until
  if holdups.seems_open { @logged.seems_open = true }
  if holdups.needs_its_hour { @logged.needs_its_hour = true }
}
