// A result file begins with lines of `name: value`, and then an empty line.
import ./book { Release, Spending }

// Only this much of a file is held in memory, so that a stray large one can't exhaust it.
pub const max_bytes = 1 << 20

pub table Field {
  dataset
  query
  seed
  spending
}

// A problem never quotes the file, whose numbers mustn't reach the log or the ledger.
pub type Problem =
  | unfinished
  | bad_line(number: Int)
  | missing(Field)
  | repeated(Field)
  | bad_spending
  | second_header

pub fn Problem.message(self) -> Text {
  match self {
    :unfinished => "no empty line ends the header within the first {max_bytes} bytes"
    :bad_line(number) => "line {number} isn't UTF-8 text of the form name: value"
    :missing(field) => "the header has no {field.name}"
    :repeated(field) => "the header has more than one {field.name}"
    :bad_spending => "the spending isn't a whole number of millionths from 1 to {Int.max_value()}"
    :second_header => "the file has more than one header"
  }
}

// Reads the header in `start`, which is the beginning of a file.
pub fn parse(start: [u8]) -> Release {
  values = read_fields(start)
  Release {
    dataset: required(values, :dataset),
    query: required(values, :query),
    seed: required(values, :seed),
    spending: parse_spending(required(values, :spending)) else fail Problem.bad_spending,
  }
}

const byte_order_mark = "\u{feff}"

fn read_fields(start: [u8]) -> Map<Field, Text> {
  var values = Map<Field, Text>(), rest = start.strip_prefix(byte_order_mark) else start, number = 0
  loop {
    // A line without its end may have been cut short, and then a spending would lack digits.
    (line, some(after)) = rest.cut('\n') else fail Problem.unfinished
    if line.trim().is_empty() { return values }
    rest = after
    number += 1
    text = line.utf8() else fail Problem.bad_line(number)
    (name, some(value)) = text.cut(':') else fail Problem.bad_line(number)
    field = Field.from_name(name.trim().lower_ascii()) else continue
    if values.has(field) { fail Problem.repeated(field) }
    values[field] = value.trim()
  }
}

fn required(values: Map<Field, Text>, field: Field) -> Text {
  if values.get(field) is some(value) and not value.is_empty() { return value }
  fail Problem.missing(field)
}

fn parse_spending(text: Str) -> Spending? { Spending.of(try text.parse_digits(10)) }
