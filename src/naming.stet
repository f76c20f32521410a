// The numbers in the names of the output folder's files.

const number_digits = 6
const date_digits = 8

// The entry's number keeps results of the same name apart, and leads from a file to its entry.
pub fn delivered_name(number: Int, name: Str) -> Text { "{number.zero_pad(number_digits)}-{name}" }

// The name that a numbered file had in its job folder.
pub fn original_name(file: Str) -> Str { file.cut('-').1 else file }

pub fn entry_number(name: Str) -> Int? {
  (digits, some(_)) = name.cut('-') else return none
  if digits.size < number_digits { none } else { digits.parse_digits(10) }
}

// For a name that anyone may have given. Eight digits or more are taken for a date, such as
// 20270107, unless a zero shows that they've been padded.
pub fn likely_entry_number(name: Str) -> Int? {
  if name.cut('-').0.size >= date_digits and not name.starts_with("0") { return none }
  entry_number(name)
}

// The name in work/ of the copy that an entry is to deliver as `file`. It always has the entry's
// number, so a start can't take a later result of the same name for it.
pub fn copy_name(number: Int, file: Str) -> Text {
  if entry_number(file) == number { file } else { delivered_name(number, file) }
}
