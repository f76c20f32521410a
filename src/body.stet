// Looks for a second header in a result's body, as the file goes by in pieces. Neither the file nor
// any line of it has to fit in memory.
import ./header { Field }

// How far the current line has got.
type Place =
  | blank_header_line  // If it ends like this, it ends the header.
  | header_line
  | name          // In the body, after any blanks and then any letters.
  | after_name    // Only blanks have followed those letters.
  | rest_of_line  // Nothing more on this line can count.

pub type Search {
  place: Place = :blank_header_line,
  letters: List<u8> = [],  // those that the line begins with, in lower case
  found: Set<Field> = Set(),
}

const longest_name = "spending".size

pub fn Search.new() -> Search { Search {} }

// Three names are enough, since a second header's first line may be joined to an unfinished row.
pub fn Search.has_second_header(self) -> Bool { Field.all.count(field => @found.has(field)) >= 3 }

pub fn Search.add(edit self, chunk: [u8]) {
  var at = 0
  while at < chunk.size {
    if @place is :rest_of_line { at += size_to_skip(chunk[at..]) }
    @step(chunk.get(at) else return)
    at += 1
  }
}

// The rest of a line, and all the whole lines after it that have no colon, up to the last newline.
// That makes plain rows cost almost nothing.
fn size_to_skip(text: [u8]) -> Int {
  end = text.find_or_end('\n')
  colon = end + text[end..].find_or_end(':')
  text[..colon].find_last('\n') else end
}

fn Search.step(edit self, byte: u8) {
  if byte == '\n' {
    @place = if @place is :header_line { :blank_header_line } else { :name }
    @letters.clear()
    return
  }

  match @place {
    :blank_header_line => if not byte.is_space() { @place = :header_line }
    :name if byte.is_letter() and @letters.size < longest_name => @letters.push(byte.lower_ascii())
    :name | :after_name if byte is ' ' | '\t' => if not @letters.is_empty() { @place = :after_name }
    :name | :after_name => {
      if byte == ':'
          and Field.all.first_where(field => field.name.bytes == @letters) is some(field) {
        @found.add(field)
      }

      @place = :rest_of_line
    }
    :header_line | :rest_of_line => {}
  }
}
