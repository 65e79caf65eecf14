// A calendar as a company writes it.
import time
import tzdata
import ./schedule { Schedule }
import ./timetable { DayNumber, Span, Timetable, day }

pub data Calendar {
  zone: Text,                    // An IANA name, such as Europe/London.
  hours: Map<Text, List<Text>>,  // Spans such as 09:00-17:00, for days from mon to sun.
  holidays: List<Text> = [],     // Local dates, such as 2026-07-03.
}

pub type CalendarError =
  | unknown_zone(Text)
  | unknown_day(Text)
  | malformed_span(day: Text, span: Text)
  | backward_span(day: Text, span: Text)
  | overlapping_spans(day: Text, first: Text, second: Text)
  | no_spans
  | bad_holiday(Text)

pub fn CalendarError.message(self) -> Text {
  match self {
    :unknown_zone(name) => "the zone {name} isn't a known IANA time zone"
    :unknown_day(name) => "the hours name {name}, which isn't a day from mon to sun"
    :malformed_span(name, span) => "on {name}, {span} isn't a span such as 09:00-17:00"
    :backward_span(name, span) => "on {name}, {span} doesn't end after it starts"
    :overlapping_spans(name, first, second) => "on {name}, {first} and {second} overlap"
    :no_spans => "the hours have no spans"
    :bad_holiday(text) => "the holiday {text} isn't a date that exists, written as YYYY-MM-DD"
  }
}

type Weekday = mon | tue | wed | thu | fri | sat | sun

internal fn Calendar.schedule(self) -> Schedule fails CalendarError {
  clocks = tzdata.load(@zone) else fail CalendarError.unknown_zone(@zone)

  var written = List<(Span, Text, Text)>()
  for name, texts in @hours {
    weekday = Weekday.from_name(name) else fail CalendarError.unknown_day(name)
    for text in texts { written.push((read_span(weekday, text), name, text)) }
  }

  if written.is_empty() { fail CalendarError.no_spans }
  written.sort_by(each => each.0.start)
  for index in 1..written.size {
    (earlier, name, first) = written[index - 1]
    (later, _, second) = written[index]
    if later.start < earlier.end { fail CalendarError.overlapping_spans(name, first, second) }
  }

  :local(clocks, Timetable(written.map(each => each.0), @holidays.map(read_holiday)))
}

fn read_span(weekday: Weekday, text: Str) -> Span {
  (from, to) = text.cut('-')
  (some(start), some(end)) = (read_time(from), read_time(to else ""))
    else fail CalendarError.malformed_span(weekday.name, text)

  if end <= start { fail CalendarError.backward_span(weekday.name, text) }
  Span { start: Int(weekday) * day + start, end: Int(weekday) * day + end }
}

// Reads HH:MM, as the microseconds since midnight.
fn read_time(text: Str) -> Int? {
  if text == "24:00" { return day }
  if text.size != "HH:MM".size { return none }
  1000 * (try time.TimeOfDay.parse(text)).ms_since_midnight()
}

fn read_holiday(text: Text) -> DayNumber {
  date = time.Date.parse(text) else fail CalendarError.bad_holiday(text)
  date.day_number()
}
