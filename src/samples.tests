// Files for the tests to drop, and what should be made of them.
import codec
import sha256

// Its row depends on its seed.
pub fn result(seed: Int, spending: Int, dataset: Str = "census") -> Text {
  "dataset: {dataset}\nquery: count\nseed: {seed}\nspending: {spending}\n\nKent,{1000 + seed}\n"
}

// Its row is always the same, so only the header tells two of these apart.
pub fn release(seed: Int, spending: Int, dataset: Str = "census") -> Text {
  "dataset: {dataset}\nquery: q\nseed: {seed}\nspending: {spending}\n\nKent,1204\n"
}

pub fn digest(contents: Str) -> Text { codec.hex(sha256.sha256(contents)) }

pub fn census_budget(budget: Int) -> Text { `{"budgets": {"census": ` + "{budget}}}" }

// Settings in which census is on the wait list, and tax isn't.
pub fn census_waits(budget: Int) -> Text {
  `{"budgets": {"census": ` + "{budget}" + `, "tax": 100}, "wait": ["census"]}`
}

// The rule on second headers, for a file that's all in memory.
pub fn has_second_header(contents: Str) -> Bool {
  lines = contents.split('\n').list()
  header_end = lines.find_where(line => line.trim().is_empty()) else return false
  names = lines[header_end + 1..].filter_map(line => {
    (name, some(_)) = line.cut(':') else return none
    name.trim_chars(blanks).lower_ascii()
  })

  ["dataset", "query", "seed", "spending"].count(name => names.has(name)) >= 3
}

const blanks = ascii_set(" \t")

table Name | text: Str {
  dataset  | "dataset"
  query    | "query"
  seed     | "seed"
  spending | "spending"
}

// What may come on either side of a name. The first four leave it counting.
table Margin | text: Str {
  nothing    | ""
  space      | " "
  tab        | "\t"
  wide       | " \t        \t "
  letter     | "s"
  word       | " s "
  colon      | ":"
  cr         | "\r"
  newline    | "\n"
  not_ascii  | "\u{feff}"
}

table Ending | text: Str {
  value      | ": 1\n"
  cr_lf      | ":\r\n"
  empty_line | ": seed: 1\n\n"
  unfinished | ":"
  no_colon   | ",1\n"
}

// Each bit of `capitals` says whether a letter of the name is one.
data Line { before: Margin?, name: Name, capitals: u8, after: Margin?, ending: Ending? }

fn Line.text(self) -> Text {
  var text = "{@before?.text else ""}"
  for at, letter in @name.text.bytes {
    text.push_char(Char(if ((@capitals >> at) & 1) == 1 { letter - 32 } else { letter }))
  }

  text + (@after?.text else "") + (@ending else Ending.value).text
}

// Lines that are a header's, or nearly. They begin with three different names, so that most bodies
// are close to the rule's edge.
pub data Body { first: [Line; 3], left_out: Name, more: List<Line> }

pub fn Body.text(self) -> Text {
  var text = ""
  for at, name in Name.all.filter(name => name != @left_out) {
    text.add(Line { ..@first[at], name }.text())
  }

  text + @more.map(line => line.text()).join("")
}
