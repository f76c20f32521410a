// When a file has a second header. This is only for proofs, and shares no code with the search that
// it judges.
import ./header { Field }

pub const blanks = ascii_set(" \t")

pub spec fn is_in(file: [u8]) -> Bool { Field.all.count(field => has_name(file, field)) >= 3 }

// Whether some colon in the body has just this name before it on its line, apart from blanks.
pub spec fn has_name(text: [u8], field: Field) -> Bool {
  last = text.last() else return false
  earlier = text[..text.size - 1]
  has_name(earlier, field)
    or (last == ':' and is_in_body(earlier) and spells(last_line(earlier), field))
}

pub spec fn spells(text: [u8], field: Field) -> Bool {
  text.trim_chars(blanks).equals_no_case_ascii(field.name)
}

// Whether an empty line has ended the header.
pub spec fn is_in_body(text: [u8]) -> Bool {
  last = text.last() else return false
  earlier = text[..text.size - 1]
  is_in_body(earlier) or (last == '\n' and is_blank(last_line(earlier)))
}

pub spec fn is_blank(line: [u8]) -> Bool {
  every byte in line { byte.is_space() }
}

// What follows the last newline.
pub spec fn last_line(text: [u8]) -> [u8] {
  last = text.last() else return []
  if last == '\n' { [] } else { last_line(text[..text.size - 1]) + [last] }
}
