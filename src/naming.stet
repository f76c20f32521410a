// The numbers in the names of the output folder's files.

const number_digits = 6

// The entry's number keeps results of the same name apart, and leads from a file to its entry.
pub fn delivered_name(number: Int, name: Str) -> Text { "{number.zero_pad(number_digits)}-{name}" }

// The name that a delivered file had in its job folder.
pub fn original_name(file: Str) -> Str { file.cut('-').1 else file }

pub fn entry_number(name: Str) -> Int? {
  (digits, some(_)) = name.cut('-') else return none
  if digits.size < number_digits { none } else { digits.parse_digits(10) }
}
