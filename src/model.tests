// The real main, compared after each step with a plain model of the spec.
import server/scenarios {
  HostProcess, power_loss, read_file, remove_file, run_command, wait, write_file,
}
import ./scene {
  audit, drop, expect_nothing_left, kill, launch, ledger_entries, move_file, names_in, result_names,
  results_in, save_settings, with_folders,
}

with scenarios

// A job needs this long to rename a draft before the watcher takes it.
const settle = 500ms

// There are few of each thing, so that steps often meet.
type Dataset = census | tax
type Query = count | mean
type Seed = Int where 1 <= it <= 2
type Amount = Int where 1 <= it <= 3
type Budget = Int where 0 <= it <= 4

data Result { dataset: Dataset, query: Query, seed: Seed, amount: Amount }

// `has_extra_row` gives a header other numbers below it.
type File = result(Result, has_extra_row: Bool) | malformed(Flaw)

table Flaw    | contents: Str {
  empty       | ""
  no_header   | "Kent,12\n"
  no_seed     | "dataset: census\nquery: count\nspending: 25\n\n"
  two_seeds   | "dataset: census\nquery: count\nseed: 1\nseed: 2\nspending: 25\n\n"
  no_spending | "dataset: census\nquery: count\nseed: 1\nspending: 0\n\n"
  two_headers | "dataset: census\nquery: count\nseed: 1\nspending: 25\n\nquery: a\nseed: 2\nspending: 25\n"
}

table Place    | path: Str {
  plain        | "jobs/result.csv"
  other_name   | "jobs/b"
  other_folder | "more/result.csv"
  deep         | "more/x/y/result.csv"
}

fn Place.file_name(self) -> Text { @path.cut_last('/').1 else panic("it's in a job folder") }

type Way = written | renamed | renamed_from_hidden | in_moved_folder | while_stopped

type Step =
  | drop(File, Place, Way)
  | copy_published(index: u8, Place, Way)
  | move_back(index: u8, Place)
  | save_settings(census: Budget?, tax: Budget?)
  | list(census: Bool, tax: Bool)
  | withdraw(index: u8)
  | edit_waiting(index: u8, File)
  | restart
  | switch_plain_names
  | cut_power

type Steps = List<Step> where it.size <= 16

fn Result.spending(self) -> Int { @amount * 25 }

fn File.contents(self) -> Text {
  match self {
    :malformed(flaw) => flaw.contents
    :result(result, has_extra_row) =>
      "dataset: {result.dataset.name}\nquery: {result.query.name}\nseed: {result.seed}\n"
        + "spending: {result.spending()}\n\nKent,12\n{if has_extra_row { "Essex,5\n" } else { "" }}"
  }
}

// `header` is what the file's entry says, and `file` is what it holds now.
data Waiter { header: Result, file: File, name: Text }

type Model {
  wanted: Map<Dataset, Int> = Map.of_pairs([(Dataset.census, 100)]),  // what the settings give
  listed: List<Dataset> = [],
  budgets: Map<Dataset, Int> = Map.of_pairs([(Dataset.census, 100)]),
  charged: List<Result> = [],
  plain_names: Bool = false,
  published: List<File> = [],
  published_as: List<Text> = [],  // their names, with # for the entry's number
  quarantined: List<File> = [],
  waiting: List<Waiter> = [],
  rulings: List<Text> = [],  // what the ledger should say of each file
}

fn Model.total(self, dataset: Dataset) -> Int {
  @charged.sum(result => if result.dataset == dataset { result.spending() } else { 0 })
}

fn Model.set_budget(edit self, dataset: Dataset, wanted: Int?) {
  if wanted is some(amount) { @wanted[dataset] = amount } else { @wanted.swap_remove(dataset) }
  if wanted is none and not @budgets.has(dataset) { return }
  @budgets[dataset] = max(wanted else 0, @total(dataset))
}

// Settings that list a dataset without a budget would be invalid.
fn Model.waits(self, dataset: Dataset) -> Bool { @listed.has(dataset) and @wanted.has(dataset) }

fn Model.settings(self) -> Text {
  budgets = @wanted.map((dataset, amount) => "\"{dataset.name}\": {amount}").join(", ")
  names = Dataset.all.filter(dataset => @waits(dataset)).map(dataset => "\"{dataset.name}\"")
  wait_list = if names.is_empty() { "" } else { ", \"wait\": [{names.join(", ")}]" }
  `{"budgets": {` + "{budgets}}{wait_list}}"
}

fn Result.is_same_release(self, other: Result) -> Bool {
  Result { ..self, amount: other.amount } == other
}

fn Model.verdict(self, file: File) -> Text {
  :result(result, _) = file else return "malformed"
  budget = @budgets.get(result.dataset) else return "unknown_dataset"
  if @published.has(file) { return "duplicate" }
  if @charged.any(paid => paid.is_same_release(result)) { return "conflict" }
  if @total(result.dataset) + result.spending() <= budget { return "charged" }
  if @waits(result.dataset) { "waiting" } else { "over_budget" }
}

fn Model.publish(edit self, file: File, name: Text) {
  is_taken = @published_as.find(name) is some(at) and @published[at] != file
  @published_as.push(if @plain_names and not is_taken { name } else { "#-{name}" })
  @published.push(file)
}

fn Model.receive(edit self, file: File, name: Text) {
  verdict = @verdict(file)
  if verdict is "charged" | "duplicate" { @publish(file, name) }
  if verdict is not "charged" | "duplicate" | "waiting" { @quarantined.push(file) }
  :result(result, _) = file else return @rulings.push(verdict)
  if verdict == "charged" { @charged.push(result) }
  if verdict == "waiting" { @waiting.push(Waiter { header: result, file, name }) }
  @rulings.push("{verdict}, {@total(result.dataset)} of {@budgets.get(result.dataset) else 0}")
}

fn Model.judge_due_files(edit self) {
  while @waiting.find_where(w => @verdict(:result(w.header, false)) != "waiting") is some(at) {
    waiter = @waiting.remove(at)
    @receive(waiter.file, waiter.name)
  }
}

fn Model.status(self) -> Text {
  var text = ""
  for dataset in Dataset.all {
    budget = @budgets.get(dataset) else continue
    headers = @waiting.map(waiter => waiter.header).filter(header => header.dataset == dataset)
    var paid = copy @charged, needs = @total(dataset)
    for header in headers {
      if not paid.any(other => other.is_same_release(header)) { needs += header.spending() }
      paid.push(header)
    }

    text.add("\{\"dataset\":\"{dataset.name}\",\"budget\":{budget},\"total\":{@total(dataset)},")
    text.add("\"left\":{budget - @total(dataset)},\"waiting\":{headers.size},\"needs\":{needs}}\n")
  }

  text
}

fn rulings_in_ledger() -> List<Text> {
  ledger_entries().filter_map(entry => match entry.at("event").text() {
    "release" =>
      "{entry.at("verdict").text()}, {entry.at("total").int()} of {entry.at("budget").int()}"
    "malformed" => "malformed"
    "withdrawn" => "withdrawn"
    else => none
  })
}

// published/ has just the files that the entries name, and those are as the model has them.
fn expect_published(model: Model) {
  recorded = ledger_entries().filter(entry => entry.at("sha256").opt_text() is not none)
  names = recorded.map(entry => entry.at("file").text())
  expect recorded.size == model.published.size
  expect Set.of(names_in("out/published")) == Set.of(names)
  for at, name in names {
    number = recorded[at].at("number").int().zero_pad(6)
    expect name == model.published_as[at].replace("#", number)
    expect read_file("out/published/{name}") == model.published[at].contents()
  }
}

// The watcher, and the model that it has to agree with.
type Trial { process: HostProcess, model: Model = Model {}, folders_moved: Int = 0 }

fn Trial.drop(edit self, file: File, place: Place, way: Way) {
  match way {
    :written => write_file(place.path, file.contents())
    :renamed | :renamed_from_hidden => {
      draft = if way is :renamed { "jobs/draft" } else { "jobs/.draft" }
      write_file(draft, file.contents())
      move_file(draft, place.path)
    }
    :in_moved_folder => {
      @folders_moved += 1
      write_file("staging/{place.path}", file.contents())
      move_file("staging", "jobs/run-{@folders_moved}")
    }
    :while_stopped => {
      kill(@process)
      write_file(place.path, file.contents())
      @process = launch(settle, @model.plain_names)
    }
  }

  @model.receive(file, place.file_name())
}

fn Trial.take_step(edit self, step: Step) {
  match step {
    :drop(file, place, way) => @drop(file, place, way)
    :copy_published(index, place, way) => if not @model.published.is_empty() {
      file = copy @model.published[Int(index) % @model.published.size]
      @drop(file, place, way)
    }
    :move_back(index, place) => if not @model.quarantined.is_empty() {
      at = Int(index) % @model.quarantined.size
      move_file("out/quarantine/{result_names("out/quarantine")[at]}", place.path)
      file = @model.quarantined.remove(at)
      @model.receive(file, place.file_name())
    }
    :save_settings(census, tax) => {
      @model.set_budget(:census, census.map(units => units * 50))
      @model.set_budget(:tax, tax.map(units => units * 50))
      write_file("settings.json", @model.settings())
    }
    :list(census, tax) => {
      @model.listed = Dataset.all.filter(dataset => if dataset is :census { census } else { tax })
      write_file("settings.json", @model.settings())
    }
    :withdraw(index) => if not @model.waiting.is_empty() {
      at = Int(index) % @model.waiting.size
      remove_file("out/waiting/{result_names("out/waiting")[at]}")
      @model.waiting.remove(at)
      @model.rulings.push("withdrawn")
    }
    :edit_waiting(index, file) => if not @model.waiting.is_empty() {
      at = Int(index) % @model.waiting.size
      write_file("out/waiting/{result_names("out/waiting")[at]}", file.contents())
      @model.waiting[at].file = file
    }
    :restart | :cut_power | :switch_plain_names => {
      if step is :cut_power { power_loss() } else { kill(@process) }
      if step is :switch_plain_names { @model.plain_names = not @model.plain_names }
      @process = launch(settle, @model.plain_names)
    }
  }
}

// Returns what the ledger says of each file.
fn compare_with_model(steps: [Step]) -> List<Text> {
  var rulings = List<Text>()
  with_folders(() => {
    var trial = Trial { process: launch(settle) }
    wait(2s)
    for step in steps {
      trial.take_step(step)
      trial.model.judge_due_files()
      wait(2s)
      model = trial.model
      expect rulings_in_ledger() == model.rulings
      expect_published(model)
      expect results_in("out/quarantine") == model.quarantined.map(file => file.contents())
      expect results_in("out/waiting") == model.waiting.map(waiter => waiter.file.contents())
      expect run_command("--status out").stdout == model.status()
      expect audit() == model.total(:census) + model.total(:tax)
      expect_nothing_left()
      expect trial.process.exit_code() is none
    }

    rulings = rulings_in_ledger()
  })

  rulings
}

test "matches a plain model of the spec" (steps: Steps) { _ = compare_with_model(steps) }

// Few generated steps would leave several files waiting, so these runs begin with some.
test "matches the model from a backlog" (backlog: [Result; 4], steps: Steps) {
  drops = backlog.map(result => Step.drop(:result(result, false), :plain, :written))
  _ = compare_with_model([Step.save_settings(1, 0), :list(true, true)] + drops + steps)
}

test "matches the model with plain names" (backlog: [Result; 2], steps: Steps) {
  drops = backlog.map(result => Step.drop(:result(result, false), :plain, :written))
  _ = compare_with_model([Step.switch_plain_names, :list(true, true)] + drops + steps)
}

// Generated steps may miss a verdict, so this reaches them all, however the files arrive.
test "matches the model through every verdict, with a restart after any kind of entry" {
  way = each(Way.all)
  census = Result { dataset: :census, query: :count, seed: 1, amount: 3 }
  steps: List<Step> = [
    :drop(:result(census, false), :plain, way),
    :drop(:result(census, true), :plain, way),
    :drop(:result(Result { ..census, query: :mean }, false), :deep, way),
    :drop(:result(Result { ..census, dataset: :tax }, false), :other_folder, way),
    :drop(:malformed(:no_seed), :plain, way),
    :save_settings(none, 2),
    :copy_published(0, :other_name, way),
    :move_back(2, :plain),
    :drop(:result(Result { ..census, seed: 2, amount: 1 }, false), :plain, way),
    :save_settings(3, none),
    :move_back(1, :deep),
    :move_back(0, :plain),
  ]

  interruption = each(Step.restart, Step.cut_power, Step.switch_plain_names)
  expect compare_with_model(steps.flat_map(step => [step, interruption])) == [
    "charged, 75 of 100",
    "conflict, 75 of 100",
    "over_budget, 75 of 100",
    "unknown_dataset, 0 of 0",
    "malformed",
    "duplicate, 75 of 75",
    "charged, 75 of 100",
    "over_budget, 75 of 75",
    "charged, 150 of 150",
    "conflict, 150 of 150",
  ]
}

test "matches the model through every way out of waiting/, with a restart after each step" {
  first = Result { dataset: :census, query: :count, seed: 1, amount: 3 }
  second = Result { ..first, seed: 2 }
  third = Result { ..first, query: :mean }
  steps: List<Step> = [
    :save_settings(1, none),
    :list(true, false),
    :drop(:result(first, false), :plain, :written),
    :drop(:result(first, false), :plain, :written),
    :drop(:result(first, true), :plain, :written),
    :drop(:result(second, false), :plain, :written),
    :drop(:result(second, false), :plain, :written),
    :drop(:result(second, false), :plain, :written),
    :drop(:result(second, false), :plain, :written),
    :save_settings(2, none),
    :withdraw(0),
    :edit_waiting(0, :malformed(:two_headers)),
    :edit_waiting(1, :result(Result { ..first, dataset: :tax }, false)),
    :edit_waiting(2, :result(third, false)),
    :drop(:result(Result { ..second, amount: 1 }, false), :plain, :written),
    :list(false, false),
  ]

  interruption = each(Step.restart, Step.cut_power, Step.switch_plain_names)
  expect compare_with_model(steps.flat_map(step => [step, interruption]))[7..] == [
    "charged, 75 of 100",
    "duplicate, 75 of 100",
    "conflict, 75 of 100",
    "withdrawn",
    "charged, 100 of 100",
    "malformed",
    "unknown_dataset, 0 of 0",
    "waiting, 100 of 100",
    "over_budget, 100 of 100",
  ]
}
