// Each ledger entry is also a line in the log.
import logging
import ./book { Verdict }
import ./entries { Entry }

pub fn log_entry(entry: Entry) {
  match entry.event.value {
    :budget(change) => logging.log(
      :info,
      "budget set",
      fields: [("dataset", "{change.dataset}")],
      numbers: [("entry", entry.number), ("total", change.total), ("budget", change.budget)],
    )
    :release(judged) => {
      ruling = judged.ruling.value
      release = judged.release.value
      logging.log(
        if ruling.verdict.is_published { :info } else { :warn },
        message(ruling.verdict),
        fields: [("dataset", "{release.dataset}"), ("source", "{judged.receipt.value.source}")],
        numbers: [
          ("entry", entry.number),
          ("spending", release.spending),
          ("charge", ruling.charge),
          ("total", ruling.total),
          ("budget", ruling.budget),
        ] + waited(entry),
      )
    }
    :malformed(malformed) => logging.log(
      :warn,
      "refused: malformed",
      fields: [("problem", "{malformed.problem}"), ("source", "{malformed.receipt.value.source}")],
      numbers: [("entry", entry.number)] + waited(entry),
    )
    :withdrawn(withdrawal) => logging.log(
      :info,
      "withdrawn",
      fields: [("dataset", "{withdrawal.dataset}")],
      numbers: [("entry", entry.number)] + waited(entry),
    )
  }
}

fn waited(entry: Entry) -> List<(LogLine, Int)> {
  if entry.event.value.waited() is some(number) { [("waited", number)] } else { [] }
}

table message(verdict: Verdict) -> LogLine {
  :charged         => "charged"
  :duplicate       => "duplicate"
  :conflict        => "refused: same seed with other contents"
  :over_budget     => "refused: over budget"
  :unknown_dataset => "refused: unknown dataset"
  :waiting         => "waiting for a raise"
}
