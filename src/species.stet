// Species' names, and the seasons in which a species is sensitive.
import json { Json }
import time
import unicode

// A name as someone typed it.
pub type Name = Text
  where it.char_count() <= 120 and it.chars.any(c => unicode.is_letter(c)),
    "must be a name of up to 120 characters"

// What names are compared by. It's a type of its own, so that a listing can't be looked up by a
// name as it was typed.
pub type Key = distinct Text

// Keeps only the letters and digits, in lower case, so that "Hen Harrier" and "hen-harrier" are one
// bird.
pub fn key_of(name: Str) -> Key {
  var kept = ""
  for c in unicode.name_key(name).chars {
    if unicode.is_letter(c) or c.is_digit() { kept.push_char(c) }
  }

  Key(kept)
}

// A day that comes round every year, written as "04-15".
pub data DayOfYear { month: time.Month, day: time.Day }
pub DayOfYear is Ordered

pub DayOfYear is Shown {
  fn text(self) -> Text { "{@month.zero_pad(2)}-{@day.zero_pad(2)}" }
}

pub DayOfYear is FromText {
  misfit = "must be a month and a day, such as 04-15"

  fn read(text: Str) -> DayOfYear? {
    date = try time.Date.parse("2000-{text}")  // That was a leap year, so it has every day.
    DayOfYear { month: date.month, day: date.day }
  }
}

// It includes both days, and runs over the new year if `to` comes before `from`.
pub data Season is Json { from: DayOfYear, to: DayOfYear }

pub type Seasons = List<Season> where 1 <= it.size <= 50, "must have 1 to 50 seasons"

// A moderator's word that a species is sensitive.
pub data Listing { name: Name, seasons: Seasons }
