// Dates and times as a spreadsheet saves them, where an hour under ten may have one digit.
import scalars
import time
import ./records { PourDate }

// It may be followed by midnight, as in 2027-01-09 0:00:00.
pub data DateCell { date: time.Date }

pub type PourDateCell = DateCell where PourDate.of(it.date) is not none

pub DateCell is Shown {
  fn text(self) -> Text { @date.text() }
}

pub DateCell is FromText {
  misfit = "must be a date, such as 2026-01-02"

  fn read(text: Str) -> DateCell? {
    date = scalars.date(text) else scalars.date(pad_hour(text))
    DateCell { date: try date }
  }
}

pub data TimeCell { time: time.TimeOfDay }

pub TimeCell is Shown {
  fn text(self) -> Text { @time.text() }
}

pub TimeCell is FromText {
  misfit = "must be a time of day, such as 09:30"

  fn read(text: Str) -> TimeCell? { TimeCell { time: try time.TimeOfDay.parse(pad_hour(text)) } }
}

// The libraries take only an hour with two digits.
fn pad_hour(cell: Str) -> Text {
  (head, some(rest)) = cell.cut(':') else return cell
  before = head.trim_end_chars(ascii_set("0123456789"))
  hour = head[before.size..]
  if hour.size == 1 { "{before}0{hour}:{rest}" } else { cell }
}
