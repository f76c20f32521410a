// Files for the tests to drop.

pub fn result(seed: Int, spending: Int, dataset: Str = "census") -> Text {
  "dataset: {dataset}\nquery: count\nseed: {seed}\nspending: {spending}\n\nKent,{1000 + seed}\n"
}

pub fn census_budget(budget: Int) -> Text { `{"budgets": {"census": ` + "{budget}}}" }
