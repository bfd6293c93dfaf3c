// Days of the year, and the seasons that run between them.
part of species

// A day that comes round every year, written as "04-15".
pub data DayOfYear { month: time.Month, day: time.Day }
pub DayOfYear is Ordered

pub DayOfYear is Shown {
  fn text(self) -> Text { "{@month.zero_pad(2)}-{@day.zero_pad(2)}" }
}

pub DayOfYear is FromText {
  misfit = "must be a month and a day, such as 04-15"

  fn read(text: Str) -> DayOfYear? {
    date = try time.Date.parse("2000-{text}")  // That was a leap year, so it has every day.
    DayOfYear { month: date.month, day: date.day }
  }
}

// It includes both days, and runs over the new year if `to` comes before `from`.
pub data Season is Json { from: DayOfYear, to: DayOfYear }

// How far `day` comes after `start`, going round a year of twelve 31-day months.
spec fn days_after(start: DayOfYear, day: DayOfYear) -> Int {
  ((day.month - start.month) * 31 + day.day - start.day).floor_mod(372)
}

fn Season.has(self, day: DayOfYear) -> Bool {
  claim result == (days_after(@from, day) <= days_after(@from, @to))

  if @from <= @to { @from <= day and day <= @to } else { @from <= day or day <= @to }
}

pub type Seasons = List<Season> where 1 <= it.size <= 50, "must have 1 to 50 seasons"

type ZoneOffset = Int where -12 <= it <= 14

// The date on a clock that's `offset` hours ahead of UTC.
fn local_day(hour: Hour, offset: ZoneOffset) -> DayOfYear {
  date = time.Date.from_day_number((hour + offset).floor_div(24))
  DayOfYear { month: date.month, day: date.day }
}
