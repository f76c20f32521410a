// The settings file, in which operators give each dataset's budget.
import io
import json { Json }
import ./book { Millionths }

// `wait` lists the datasets whose releases wait for a raise if they don't fit.
pub data Settings { budgets: Map<Text, Millionths>, wait: List<Text> = [] }

Settings is Json

pub data InvalidSettings { reason: LogLine }

InvalidSettings is Shown {
  fn text(self) -> LogLine { "the settings can't be used: {@reason}" }
}

// `accepted` is what the file held when it was last valid.
pub type SettingsFile { path: Path, accepted: List<u8>? = none }

pub fn SettingsFile.new(path: Path) -> SettingsFile { SettingsFile { path } }

// Returns none if the settings are those that were returned last. The file is read by name each
// time, so it doesn't matter how an editor saves it.
pub fn SettingsFile.read_if_changed(edit self) -> Settings? {
  bytes = io.read(@path) catch e { fail InvalidSettings { reason: "{e}" } }
  if @accepted == bytes { return none }
  settings = json.decode_strict<Settings>(bytes) catch e { fail InvalidSettings { reason: "{e}" } }
  if settings.wait.first_where(dataset => not settings.budgets.has(dataset)) is some(unknown) {
    fail InvalidSettings { reason: "wait lists {unknown}, which isn't in budgets" }
  }

  @accepted = bytes
  settings
}
