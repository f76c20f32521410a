expect entry_number(delivered_name(1_234_567, "2-b.csv")) == 1_234_567
expect entry_number("2027-index.html") is none
