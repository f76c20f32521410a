// Looks for a second header in a result's body, as the file goes by in pieces. Neither the file nor
// any line of it has to fit in memory.
import ./header { Field }
import ./second_header { blanks, has_name, is_blank, is_in_body, last_line, spells }

part body_proofs

// How far the current line has got.
type Place =
  | blank_header_line  // If it ends like this, it ends the header.
  | header_line
  | name          // In the body, after any blanks and then any letters.
  | after_name    // Only blanks have followed those letters.
  | rest_of_line  // Nothing more on this line can count.

pub type Search {
  place: Place = :blank_header_line,
  letters: List<u8> = [],  // those that the line begins with, in lower case
  found: Set<Field> = Set(),
  pub readonly bytes: ProofOnly<List<u8>> = proof_only([]),  // all that have gone by
}
  claim every field: Field { @found.has(field) == has_name(@bytes, field) }
  claim is_in_body(@bytes) == (@place is :name | :after_name | :rest_of_line)
  claim is_at(@place, @letters, last_line(@bytes))
  claim @letters.size <= longest_name

const longest_name = "spending".size

pub fn Search.new() -> Search { Search {} }

// Three names are enough, since a second header's first line may be joined to an unfinished row.
pub fn Search.has_second_header(self) -> Bool {
  claim result == second_header.is_in(@bytes)

  Field.all.count(field => @found.has(field)) >= 3
}

pub fn Search.add(edit self, chunk: [u8]) {
  claim @bytes == old @bytes + chunk

  var at = 0
  while at < chunk.size {
    if @place is :rest_of_line {
      at += @skip_rows(chunk[at..])
    } else {
      @step(chunk[at])
      at += 1
    }
  }
}

// Skips the rest of the line, and the whole lines after it that have no colon, so that plain rows
// cost almost nothing. Returns how many bytes that was.
fn Search.skip_rows(edit self, text: [u8]) -> Int {
  proved require @place is :rest_of_line
  claim 0 <= result <= text.size and @bytes == old @bytes + text[..result]

  end = text.find_or_end('\n')
  colon = end + text[end..].find_or_end(':')
  var size = text.size
  if text[..colon].find_last('\n') is some(last) {
    size = last + 1
    @place = :name
    @letters.clear()
  }

  proof skipping_finds_nothing(@bytes, text[..size], end)
  @bytes = proof_only(@bytes + text[..size])
  size
}

fn Search.step(edit self, byte: u8) {
  claim @bytes == old @bytes + [byte]

  proof one_more_byte(@bytes, byte)
  proof one_more_on_line(@place, @letters, last_line(@bytes), byte)
  proof letters_spell(@place, @letters, last_line(@bytes))
  @bytes = proof_only(@bytes + [byte])
  if byte == '\n' {
    @place = if @place is :header_line { :blank_header_line } else { :name }
    @letters.clear()
    return
  }

  match @place {
    :blank_header_line => if not byte.is_space() { @place = :header_line }
    :name if byte.is_letter() and @letters.size < longest_name => @letters.push(byte.lower_ascii())
    :name | :after_name if byte is ' ' | '\t' => if not @letters.is_empty() { @place = :after_name }
    :name | :after_name => {
      if byte == ':' and field_named(@letters) is some(field) { @found.add(field) }
      @place = :rest_of_line
    }
    :header_line | :rest_of_line => {}
  }
}

fn field_named(letters: [u8]) -> Field? {
  claim every field: Field { (result == field) == (field.name.bytes == letters) }

  Field.all.first_where(field => field.name.bytes == letters)
}
