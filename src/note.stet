// Words the note that lies beside a quarantined file.
import ./entries { Entry }
import ./header

pub fn text(entry: Entry) -> Text {
  """
    This file was not published, and nothing was charged for it.
    {reason(entry)}
    To have it judged again, move it back to a job folder.

    Its ledger entry:
    {entry.line()}
    """
}

fn reason(entry: Entry) -> Text {
  match entry.event.value {
    :budget(_) | :withdrawn(_) => panic("only an entry about a file has a note")
    :malformed(malformed) if is_second_header(malformed.problem) =>
      "It's malformed: {malformed.problem}. Split it into a file for each release."
    :malformed(malformed) => "Its header can't be read: {malformed.problem}."
    :release(judged) => {
      release = judged.release.value
      ruling = judged.ruling.value
      match ruling.verdict {
        :over_budget => "It would spend {release.spending} millionths, but {release.dataset} had "
          + "{ruling.budget - ruling.total} left of its budget of {ruling.budget}."
        :unknown_dataset => "The settings gave no budget for {release.dataset}."
        :conflict =>
          "Its dataset, query and seed were already charged, for a file with other contents."
        :charged | :duplicate | :waiting => panic("only a quarantined file has a note")
      }
    }
  }
}

// A start may have to write a note from the entry alone, and the ledger only keeps a problem's
// wording.
fn is_second_header(problem: Text) -> Bool { problem == header.Problem.second_header.message() }
