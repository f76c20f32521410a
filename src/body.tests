import ./samples { Body, has_second_header, result }

fn finds_in_pieces(contents: [u8], size: Int) -> Bool {
  var search = Search.new()
  for chunk in contents.chunks(size) { search.add(chunk) }
  search.has_second_header()
}

test "it follows the plain rule, however the file is cut into pieces" (body: Body) {
  contents = result(1, 60) + body.text()
  for size in [1, 2, 3, 7, contents.size] {
    expect finds_in_pieces(contents, size) == has_second_header(contents)
  }
}

test "the body begins just where the header's reader stops" {
  start = each("", "\u{feff}", "job: \n")
  end = each("\n", "\r\n", " \t\u{c}\r\n")
  first = start + result(1, 60).replace("\n\nKent,1001\n", "\n" + end)
  expect header.parse(first) succeeds
  expect not finds_in_pieces(first + "seed: 2\nquery: a\n", 1)
  expect finds_in_pieces(first + "seed: 2\nquery: a\nspending: 1\n", 1)
}

test "a line of any length takes no more memory than a name" {
  gap = " \t".repeat(50_000)
  var search = Search.new()
  for piece in [result(1, 60), "seed".repeat(25_000), ":\nquery:\nspending:\n", gap, "seed", gap] {
    search.add(piece)
    expect search.letters.size <= 8 and not search.has_second_header()
  }

  search.add(":")
  expect search.has_second_header()
}
