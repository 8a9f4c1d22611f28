// Dates and times as a spreadsheet saves them, where an hour under ten may have one digit.
import time
import ./records { PourDate }

// The date may be followed by midnight or by a time zone, which changes nothing.
pub data DateCell { date: time.Date }

pub type PourDateCell = DateCell where PourDate.of(it.date) is not none

pub DateCell is Shown {
  fn text(self) -> Text { @date.text() }
}

pub DateCell is FromText {
  misfit = "must be a date, such as 2026-01-02"

  fn read(text: Str) -> DateCell? {
    day = text.first_bytes("2027-01-09".size)
    date = try time.Date.parse(day)
    after = text[day.size..]
    if after.is_empty() or is_midnight(after) or is_zone(after) { DateCell { date } } else { none }
  }
}

fn is_midnight(text: Str) -> Bool {
  (clock, fraction) = text.cut('.')
  clock is " 00:00:00" | " 0:00:00" | "T00:00:00" | "T0:00:00"
    and (fraction else "").bytes.all(digit => digit == '0')
}

// It's Z, or an offset in hours and minutes, such as +01:00.
fn is_zone(text: Str) -> Bool {
  offset = (text.strip_prefix("+") else text.strip_prefix("-")) else return text == "Z"
  offset.count(":") == 1 and parse_time(offset) is not none
}

pub data TimeCell { time: time.TimeOfDay }

pub TimeCell is Shown {
  fn text(self) -> Text { @time.text() }
}

pub TimeCell is FromText {
  misfit = "must be a time of day, such as 09:30"

  fn read(text: Str) -> TimeCell? { TimeCell { time: try parse_time(text) } }
}

// The library takes only an hour with two digits.
fn parse_time(text: Str) -> time.TimeOfDay? {
  if text.find(':') == 1 { time.TimeOfDay.parse("0{text}") } else { time.TimeOfDay.parse(text) }
}
