import ./samples { new_year, screen }

fn rise_of(completion: Str, early: Months) -> Text? {
  date = time.Date.parse(completion) else panic("that's a date")
  Block("A", screen("A", 0, 1).shape, date, early).rise.map(rise => "{rise}")
}

test "a block rises on the same day of an earlier month, or on that month's last" {
  expect rise_of("2028-03-31", 0) == "2028-03-31"
  expect rise_of("2028-03-31", 1) == "2028-02-29"
  expect rise_of("2028-03-31", 2) == "2028-01-31"
  expect rise_of("2028-02-29", 2) == "2027-12-29"
  expect rise_of("2028-02-29", 12) == "2027-02-28"
  expect rise_of("2100-03-29", 1) == "2100-02-28"
  expect rise_of("9999-12-31", 120) == "9989-12-31"
}

test "a block with no date, or that rises before the year 0, has always stood" {
  expect Block("A", screen("A", 0, 1).shape, none, 12).rise is none
  expect rise_of("0001-01-01", 12) == "0000-01-01"
  expect rise_of("0001-01-31", 13) is none
}

test "a block stands from the date that it rises" {
  expect not screen("A", 0, 1, 2030).stands_on(new_year(2029))
  expect screen("A", 0, 1, 2030).stands_on(new_year(2030))
  expect screen("A", 0, 1).stands_on(new_year(1900))
  expect Block { ..screen("A", 0, 1, 2030), rise: new_year(2029) }.stands_on(new_year(2029))
}
