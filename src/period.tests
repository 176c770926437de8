import ./span { hour, minute, second }

const monday = 1_799_020_800 * second

test "a time may be as in the log, or a date with or without a time of day" {
  text =
    each("2027-01-04 02:20:00", "2027-01-04T02:20:00Z", "2027-01-04 03:20:00+01:00", "1799029200")
  expect parse_time(text) == monday + 2 * hour + 20 * minute
  expect parse_time("2027-01-04") == monday
  expect parse_time("2027-01-04 00:00:00.25") == monday + second / 4
  expect parse_time("1970-01-01") == 0
}

test "a malformed time, or one before 1970, is refused" {
  text = each(
    "",
    "noon",
    "-1",
    "1969-12-31",
    "2027-02-29",
    "2027-1-4",
    "2027-01-04 ",
    "2027-01-04 02:20",
    "2027-01-04 24:00:00",
    "2027-01-04  02:20:00",
    "2027-01-04T02:20:00",
  )
  expect parse_time(text) is none
}
