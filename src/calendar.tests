import ./fixtures { utc }

fn mondays(take spans: List<Text>) -> Calendar {
  Calendar { zone: "UTC", hours: Map.of_pairs([("mon", spans)]) }
}

test "spans may touch, come in any order and end at 24:00, so a night shift is two" {
  hours = Map<Text, List<Text>>.of_pairs([
    ("sun", ["23:00-24:00", "22:00-23:00"]),
    ("tue", []),
    ("mon", ["00:00-06:00"]),
  ])
  schedule = Calendar { zone: "Asia/Tokyo", hours }.schedule()
  expect schedule.off_until(utc("2026-03-02T00:00")) == utc("2026-03-08T13:00")
  expect schedule.time_after(utc("2026-03-02T00:00"), 8h) == utc("2026-03-08T21:00")
}

test "holidays may come in any order, twice, or on a day off" {
  holidays: List<Text> = ["2026-03-09", "2026-03-03", "2026-03-02", "2026-03-09"]
  schedule = Calendar { ..mondays(["09:00-17:00"]), holidays }.schedule()
  expect schedule.off_until(utc("2026-03-01T00:00")) == utc("2026-03-16T09:00")
}

test "a zone and a day have to be known, exactly as they're written" {
  zone = each("", "europe/london", "Europe/Londno", "../UTC", "CET-1CEST")
  expect Calendar { ..mondays(["09:00-17:00"]), zone }.schedule() fails :unknown_zone(_)

  hours = Map<Text, List<Text>>.of_pairs([("mon", ["09:00-17:00"]), (each("Tue", "tuesday"), [])])
  expect Calendar { zone: "UTC", hours }.schedule() fails :unknown_day(_)
}

test "a span has to be HH:MM-HH:MM" {
  span = each(
    "",
    "09:00",
    "09:00-",
    "9:00-17:00",
    "+9:00-17:00",
    "09:00 - 17:00",
    "09:00-17:00 ",
    "09:00:00-17:00:00",
    "09:60-17:00",
    "09:00-24:01",
    "09:00-25:00",
    "09:00-12:00-17:00",
    "09.00-17.00",
    "09:00–17:00",
  )
  expect mondays([span]).schedule() fails :malformed_span("mon", _)
}

test "a span has to end after it starts" {
  span = each("17:00-09:00", "09:00-09:00", "22:00-00:00", "24:00-24:00")
  expect mondays([span]).schedule() fails :backward_span("mon", _)
}

test "spans can't overlap, even if they aren't listed together" {
  other = each("11:59-13:00", "09:00-12:00", "10:00-11:00", "08:00-09:01")
  expect mondays(["09:00-12:00", "20:00-21:00", other]).schedule() fails :overlapping_spans(
    "mon",
    _,
    _,
  )
}

test "a calendar needs a span" {
  expect mondays([]).schedule() fails :no_spans
  expect Calendar { zone: "UTC", hours: Map() }.schedule() fails :no_spans
}

test "a holiday has to be a date that exists" {
  holidays: List<Text> = ["2028-02-29", each("2026-02-29", "2026-13-01", "2026-7-3", "")]
  expect Calendar { ..mondays(["09:00-17:00"]), holidays }.schedule() fails :bad_holiday(_)
}
