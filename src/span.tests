fn utc(text: Str) -> Moment { time.parse(text) else panic("{text} is no time") }

test "a time may have an offset, a fraction, or small letters" {
  from = each(
    "2027-01-02T08:00:00Z",
    "2027-01-02t08:00:00z",
    "2027-01-02T00:00:00-08:00",
    "2027-01-02T13:30:00.000000000000+05:30",
  )

  expect parse(from, "2027-01-02T08:00:00.5Z")
    == Span { from: utc("2027-01-02T08:00:00Z"), to: utc("2027-01-02T08:00:00.500Z") }
}

test "anything but RFC 3339 is refused, at either end" {
  bad = each(
    "",
    "Z",
    "202éZ",
    "2027-01-02",
    "2027-01-02T08:00Z",
    "2027-01-02T08:00:00",
    "2027-01-02T08:00:00.Z",
    "2027-01-02T08:00:00+08",
    "2027-01-02T08:00:00+0800",
    "2027-01-02T08:00:00+24:00",
    "2027-01-02T08:00:60Z",
    "2100-02-29T08:00:00Z",
    "+027-01-02T08:00:00Z",
    "12027-01-02T08:00:00Z",
  )

  expect parse(bad, "9999-01-01T00:00:00Z") is none and parse("0000-01-01T00:00:00Z", bad) is none
}

test "a span has to end after it begins, by however little" {
  at = "2027-01-02T08:00:00"
  expect parse("{at}Z", "2027-01-02T00:00:00-08:00") is none
  expect parse("{at}Z", "{at}+00:01") is none
  expect parse("{at}.0000001Z", "{at}.00000010Z") is none
  expect parse("{at}.0000002Z", "{at}.00000019Z") is none
  expect parse("{at}Z", "{at}.000000000001Z")
    == Span { from: utc("{at}Z"), to: utc("{at}.000001Z") }
  expect parse("{at}.0000001Z", "{at}.0000002Z")
    == Span { from: utc("{at}.000001Z"), to: utc("{at}.000001Z") }
}

test "the longest span can be given in local time" {
  expect parse("0000-01-01T00:00:00+08:00", "9999-12-31T23:59:59-08:00")
    == Span { from: utc("0000-01-01T00:00:00Z") - 8h, to: utc("9999-12-31T23:59:59Z") + 8h }
}

test "every day of every year reads as itself" (day: time.DayNumber) {
  start = time.Date.from_day_number(day).start_of_day()
  expect parse(time.format(start), time.format(start + 1ms))
    == Span { from: start, to: start + 1ms }
}

test "no text makes it panic" (from: Text, to: Text) { _ = parse(from, to) }
