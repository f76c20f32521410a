// Brings the ledger's budgets and the wait list into line with the settings file.
part of desk

// Takes up any edit of the settings.
pub fn Desk.update_budgets(edit self) {
  claim if succeeds { SettingsFile.read_if_changed returned _ }

  // Each dataset in the settings gets its budget, or its total if that's more. Any other can spend
  // nothing more.
  claim if succeeds {
    every SettingsFile.read_if_changed(_) returned read {
      if read is some(settings) {
        every dataset: Text { @follows(settings, dataset) }
      }
    }
  }

  // The datasets that wait are those that the settings list.
  claim if succeeds {
    every SettingsFile.read_if_changed(_) returned read {
      every dataset: Text {
        @ledger.journal.backlog.wait_list.has(dataset)
          == if read is some(settings) {
            settings.wait.has(dataset)
          } else {
            (old self).ledger.journal.backlog.wait_list.has(dataset)
          }
      }
    }
  }

  if @settings.read_if_changed() is some(settings) { @apply_settings(settings) }
}

fn Desk.apply_settings(edit self, settings: Settings) {
  claim if succeeds { @has_applied(settings) }

  for dataset, wanted in settings.budgets {
    invariant every name: Text {
      if settings.budgets.has(name) and not _rest.has(name) { @follows(settings, name) }
    }

    @set_budget(dataset, wanted)
  }

  datasets = @ledger.journal.book.datasets()
  for at, dataset in datasets {
    invariant every name: Text {
      @follows(settings, name) or (not settings.budgets.has(name) and datasets[at..].has(name))
    }

    if not settings.budgets.has(dataset) { @set_budget(dataset, 0) }
  }

  @ledger.set_wait_list(settings.wait)
}

spec fn Desk.has_applied(self, settings: Settings) -> Bool {
  every dataset: Text {
    @follows(settings, dataset)
      and @ledger.journal.backlog.wait_list.has(dataset) == settings.wait.has(dataset)
  }
}

spec fn Desk.follows(self, settings: Settings, dataset: Text) -> Bool {
  budget = @ledger.journal.book.budget(dataset)
  total = @ledger.journal.book.total(dataset)
  wanted = settings.budgets.get(dataset) else return budget is none or budget == total
  budget == max(wanted, total)
}

fn Desk.set_budget(edit self, dataset: Text, wanted: Millionths) {
  spec earlier = (old self).ledger.journal.book
  claim if succeeds {
    @ledger.journal.book.budget(dataset) == max(wanted, earlier.total(dataset))
  }

  claim every other: Text {
    @ledger.journal.book.total(other) == earlier.total(other)
      and (other == dataset or @ledger.journal.book.budget(other) == earlier.budget(other))
  }

  total = @ledger.journal.book.total(dataset)
  if wanted < total {
    logging.log(
      :warn,
      "the settings allow less than has been charged, so the budget stops at the total",
      fields: [("dataset", "{dataset}")],
      numbers: [("wanted", wanted), ("total", total)],
    )
  }

  if @ledger.set_budget(dataset, wanted) is some(recorded) { report.log_entry(recorded.entry) }
}
