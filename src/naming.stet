// The numbers in the names of the output folder's files.

const number_digits = 6

// The entry's number keeps results of the same name apart, and leads from a file to its entry.
pub fn delivered_name(number: Int, name: Str) -> Text { "{number.zero_pad(number_digits)}-{name}" }

// The name that a numbered file had in its job folder.
pub fn original_name(file: Str) -> Str { file.cut('-').1 else file }

pub fn entry_number(name: Str) -> Int? {
  (digits, some(_)) = name.cut('-') else return none
  if digits.size < number_digits { none } else { digits.parse_digits(10) }
}

// The name in work/ of the copy that an entry is to deliver as `file`. It always has the entry's
// number, so a start can't take a later result of the same name for it.
pub fn copy_name(number: Int, file: Str) -> Text {
  if entry_number(file) == number { file } else { delivered_name(number, file) }
}
