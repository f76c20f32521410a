expect entry_number(delivered_name(1_234_567, "2-b.csv")) == 1_234_567
expect entry_number("2027-index.html") is none

test "a copy's name has its entry's number, whatever it's to be published as" (
  number: u32,
  name: Text,
) {
  for file in [name, delivered_name(number, name), "0" + delivered_name(Int(number) + 1, name)] {
    expect entry_number(copy_name(number, file)) == number
  }
}
