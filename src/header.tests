const valid = "dataset: census\nquery: count by county\nseed: 7\nspending: 250000\n\nKent,12\n"

const expected = Release {
  dataset: "census",
  query: "count by county",
  seed: "7",
  spending: 250_000,
}

expect parse(valid) == expected
expect parse("\u{feff}" + valid.replace("\n", "\r\n")) == expected

expect parse("Spending:250000\njob: x\nseed:  7 \nquery: count by county\ndataset: census\n\n")
  == expected

expect parse(valid.replace("count by county", "time: 10:30")).query == "time: 10:30"
expect parse(concat([valid, "seed: 8\n", [0xff]])) == expected

expect parse("") fails Problem.unfinished
expect parse("job: x\nKent,12\n") fails Problem.bad_line(2)
expect parse(concat(["job: ", [0xff], "\n", valid])) fails Problem.bad_line(1)
expect parse("spending: 1\n" + valid) fails Problem.repeated(:spending)
expect parse(valid.replace("seed: 7", "seed:")) fails Problem.missing(:seed)

test "each field is required" {
  field = each(Field.all)
  expect parse(valid.replace("{field.name}:", "other:")) fails e and e == Problem.missing(field)
}

test "the spending is a whole number above 0" {
  spending = each("0", "-5", "+5", "0.25", "1e6", "1,000", "9223372036854775808")
  expect parse(valid.replace("250000", spending)) fails Problem.bad_spending
}

test "every spending is read exactly" (spending: Spending) {
  expect parse(valid.replace("250000", "{spending}")).spending == spending
}

// If two of them were read alike, one release would pass for another.
fn expect_read_exactly(dataset: Str, query: Str, seed: Str) {
  expect parse("dataset: {dataset}\nquery: {query}\nseed: {seed}\nspending: 250000\n\n")
    == Release { ..expected, dataset, query, seed }
}

type Value = Text where not it.is_empty() and not it.has('\n') and it == it.trim()

test "every dataset, query and seed is read exactly" (dataset: Value, query: Value, seed: Value) {
  expect_read_exactly(dataset, query, seed)
}

test "zeros, capitals, inner spaces and great length are all kept" {
  value = each("007", "7.0", "Ab", "a  b", "e\u{301}\u{a0}", "x".repeat(100_000))
  expect_read_exactly(value, value, value)
}

test "a header that's cut short is refused" {
  (header, _) = valid.cut_text("Kent")
  expect parse(valid.bytes[..each(0..header.size)]) fails Problem.unfinished
}

test "a damaged file is read or refused, without a panic" (position: u8, bytes: List<u8>) {
  at = Int(position) % valid.size
  _ = parse(concat([valid.bytes[..at], bytes, valid.bytes[at..]])) catch _ { return }
}
