import system { FakeDisk }

with Fs, Disk, FileInfo, FileControl = FakeDisk.new()

test "the settings are returned once for each edit" {
  var file = SettingsFile.new("settings.json")
  for budget in [0, 100, Int.max_value()] {
    io.save("settings.json", `{"budgets": {"census": ` + "{budget}}}")
    expect file.read_if_changed() == Settings { budgets: Map.of_pairs([("census", budget)]) }
    expect file.read_if_changed() is none
  }
}

test "settings that are missing, half saved or unclear are refused every time" {
  var file = SettingsFile.new("settings.json")
  expect file.read_if_changed() fails InvalidSettings { .. }
  io.save(
    "settings.json",
    each(
      "",
      `{"budgets": {"census": 10`,
      `{"budgets": {"census": -1}}`,
      `{"budgets": {"census": 0.5}}`,
      `{"budgets": {"census": 1.0}}`,
      `{"budgets": {"census": 9223372036854775808}}`,
      `{"budgets": {"census": 1, "census": 2}}`,
      `{"budget": {"census": 1}}`,
      `{"budgets": {"census": 1}, "wait": "census"}`,
      `{"budgets": {"census": 1}, "wait": ["census", "Census"]}`,
    ),
  )
  for _ in 0..2 { expect file.read_if_changed() fails InvalidSettings { .. } }
}

test "the wait list may repeat a dataset, and one without a budget is named" {
  var file = SettingsFile.new("settings.json")
  io.save("settings.json", `{"budgets": {"census": 0}, "wait": ["census", "census"]}`)
  expect file.read_if_changed() is some(settings) and settings.wait.has("census")
  io.save("settings.json", `{"budgets": {"census": 0}, "wait": ["census", "health"]}`)
  expect file.read_if_changed() fails e and "{e}".contains("health")
}
