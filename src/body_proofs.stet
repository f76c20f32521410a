// Why the search finds just what second_header.stet says.
part of body

// What a place and its letters say of the line so far.
spec fn is_at(place: Place, letters: [u8], line: [u8]) -> Bool {
  start = line.skip(0, blanks)
  end = start + letters.size
  match place {
    :blank_header_line => is_blank(line)
    :header_line => not is_blank(line)
    :name => end == line.size and has_letters(line, start, letters)
    :after_name => start < end < line.size
      and line.skip_back(blanks) == end
      and has_letters(line, start, letters)
    :rest_of_line => is_past_any_name(line)
  }
}

spec fn has_letters(line: [u8], start: Int, letters: [u8]) -> Bool {
  0 <= start and start + letters.size <= line.size and every i in start..start + letters.size {
    line[i].is_letter() and letters[i - start] == line[i].lower_ascii()
  }
}

// What's between its blanks is too long for a name, or isn't all letters.
spec fn is_past_any_name(line: [u8]) -> Bool {
  start = line.skip(0, blanks)
  end = line.skip_back(blanks)
  end - start > longest_name or any i in start..end { not line[i].is_letter() }
}

proof fn one_more_byte(text: [u8], byte: u8) {
  claim last_line(text + [byte]) == if byte == '\n' { [] } else { last_line(text) + [byte] }
  claim is_in_body(text + [byte])
    == (is_in_body(text) or (byte == '\n' and is_blank(last_line(text))))
  claim every field: Field {
    has_name(text + [byte], field)
      == (has_name(text, field)
        or (byte == ':' and is_in_body(text) and spells(last_line(text), field)))
  }
}

proof fn one_more_on_line(place: Place, letters: [u8], line: [u8], byte: u8) {
  require is_at(place, letters, line), letters.size <= longest_name

  spec longer = line + [byte]
  claim match place {
    :blank_header_line | :header_line => is_blank(longer) == (is_blank(line) and byte.is_space())
    :name if byte.is_letter() and letters.size < longest_name =>
      is_at(:name, letters + [byte.lower_ascii()], longer)
    :name | :after_name if blanks.has(byte) =>
      is_at(if letters.size == 0 { :name } else { :after_name }, letters, longer)
    :name | :after_name | :rest_of_line => is_past_any_name(longer)
  }
}

proof fn trimmed(line: [u8]) {
  spec start = line.skip(0, blanks)
  spec end = line.skip_back(blanks)
  claim line.trim_chars(blanks) == if start < end { line[start..end] } else { [] }
}

proof fn letters_spell(place: Place, letters: [u8], line: [u8]) {
  require is_at(place, letters, line)
  claim every field: Field {
    match place {
      :name | :after_name => spells(line, field) == (field.name.bytes == letters)
      :rest_of_line => not spells(line, field)
      :blank_header_line | :header_line => true
    }
  }

  trimmed(line)
}

// `end` is where the current line ends in `more`.
proof fn skipping_finds_nothing(text: [u8], more: [u8], end: Int) {
  require is_in_body(text), is_past_any_name(last_line(text))
  require every i in 0..more.size {
    more[i] != if i < end { '\n' } else { ':' }
  }

  claim is_in_body(text + more)
  claim every field: Field { has_name(text + more, field) == has_name(text, field) }
  claim if more.size <= end { is_past_any_name(last_line(text + more)) }
  claim if more.last() == '\n' { last_line(text + more) == [] }

  if more.last() is some(last) {
    earlier = more[..more.size - 1]
    skipping_finds_nothing(text, earlier, end)
  }
}
