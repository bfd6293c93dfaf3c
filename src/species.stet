// Species' names, and the seasons in which a species is sensitive.
part matcher

import json { Json }
import time
import unicode
import server/store
import ./hours { Hour }

// A name as someone typed it.
pub type Name = Text
  where it.char_count() <= 120 and it.chars.any(c => unicode.is_letter(c)),
    "must be a name of up to 120 characters"

// A name that a bird may be given now. One character can stand for many letters, and each takes
// time to match. Stored names and listings may be longer, and are still matched in full.
pub type NewName = Name
  where likeness_of(key_of(it)).chars.size <= 360, "must come to at most 360 letters and digits"

// What a listing or a report is stored under. It's a type of its own, so that neither can be looked
// up by a name as it was typed.
pub type Key = distinct Text

// Keeps only the letters and digits, in lower case, so that "Hen Harrier" and "hen-harrier" are one
// bird. Keys are saved, and a report has no name to make a new one from. So never change this, and
// change `plain_letters` to match more names.
pub fn key_of(name: Str) -> Key {
  var kept = ""
  for c in unicode.name_key(name).chars {
    if unicode.is_letter(c) or c.is_digit() { kept.push_char(c) }
  }

  Key(kept)
}

// What tells one listed name from another. Unlike a key it has the marks, which are the vowels of
// Hindi and Thai.
pub fn spelling_of(name: Str) -> Text {
  var kept = ""
  for c in unicode.name_key(name).chars {
    is_mark = unicode.category(c) is :nonspacing_mark | :spacing_mark
    if unicode.is_letter(c) or unicode.is_digit(c) or is_mark { kept.push_char(c) }
  }

  kept
}

// What a bird is matched to a listing or a search by. It errs toward matching, since it's better
// to blur a common bird than to show a rare one.
pub data Likeness { chars: List<Char> }

pub fn likeness_of(key: Key) -> Likeness {
  var kept = List<Char>()
  kept.reserve(Text(key).size)
  for c in Text(key).chars {
    // A key's ASCII letters are already in lower case.
    if c > 'z' and respellings.get(c) is some(plain) { kept.extend(plain) } else { kept.push(c) }
  }

  Likeness { chars: kept }
}

// Each letter that's compared as something else. Looking a letter up here is several times faster
// than working that out, and is worth the few seconds that it adds to a first build.
const respellings: Map<Char, List<Char>> = all_respellings()

fn all_respellings() -> Map<Char, List<Char>> {
  var found = Map<Char, List<Char>>()
  for code in 0..=0x10_ffff {
    if Char.of(u32(code)) is some(c) and unicode.is_letter(c) {
      plain = plain_letters("{c}")
      if plain != [c] { found[c] = plain }
    }
  }

  found
}

// Drops accents and apostrophes, makes a letter's wide and narrow forms the same, and spells
// out the Latin letters that Unicode doesn't take apart.
fn plain_letters(text: Str) -> List<Char> {
  var kept = List<Char>()
  for c in unicode.fold_full(unicode.nfkd(text)).chars {
    match c {
      'ı' => kept.push('i')  // Both have the capital I.
      'ł' => kept.push('l')
      'ø' => kept.push('o')
      'đ' | 'ð' => kept.push('d')
      'ħ' => kept.push('h')
      'ŧ' => kept.push('t')
      'æ' => kept.extend(['a', 'e'])
      'œ' => kept.extend(['o', 'e'])
      'þ' => kept.extend(['t', 'h'])
      '\u{2b9}'..='\u{2ff}' | 'ꞌ' => {}  // Unicode calls these apostrophes and accents letters.
      else => if unicode.is_letter(c) or c.is_digit() { kept.push(c) }
    }
  }

  kept
}

// A day that comes round every year, written as "04-15".
pub data DayOfYear { month: time.Month, day: time.Day }
pub DayOfYear is Ordered

pub DayOfYear is Shown {
  fn text(self) -> Text { "{@month.zero_pad(2)}-{@day.zero_pad(2)}" }
}

pub DayOfYear is FromText {
  misfit = "must be a month and a day, such as 04-15"

  fn read(text: Str) -> DayOfYear? {
    date = try time.Date.parse("2000-{text}")  // That was a leap year, so it has every day.
    DayOfYear { month: date.month, day: date.day }
  }
}

// It includes both days, and runs over the new year if `to` comes before `from`.
pub data Season is Json { from: DayOfYear, to: DayOfYear }

// How far `day` comes after `start`, going round a year of twelve 31-day months.
spec fn days_after(start: DayOfYear, day: DayOfYear) -> Int {
  ((day.month - start.month) * 31 + day.day - start.day).floor_mod(372)
}

fn Season.has(self, day: DayOfYear) -> Bool {
  claim result == (days_after(@from, day) <= days_after(@from, @to))

  if @from <= @to { @from <= day and day <= @to } else { @from <= day or day <= @to }
}

pub type Seasons = List<Season> where 1 <= it.size <= 50, "must have 1 to 50 seasons"

// A moderator's word that a species is sensitive.
pub data Listing { name: Name, seasons: Seasons }

pub fn Listing.is_named(self, name: Str) -> Bool { spelling_of(@name) == spelling_of(name) }

pub data ListingIndexes { opening: store.Index<Opening> }

pub ListingIndexes is store.Indexes<Key, Listing> {
  fn add_keys(edit self, key: Key, _listing: Listing) {
    @opening.add(likeness_of(key).opening_at(0))
  }
}

pub type Listings = store.Table<Key, Listing, store.InMemory, ListingIndexes>

type ZoneOffset = Int where -12 <= it <= 14

// The date on a clock that's `offset` hours ahead of UTC.
fn local_day(hour: Hour, offset: ZoneOffset) -> DayOfYear {
  date = time.Date.from_day_number((hour + offset).floor_div(24))
  DayOfYear { month: date.month, day: date.day }
}

// A season's days are local ones, and the service doesn't know the bird's time zone. So an hour is
// in season if it is in any zone. The westmost, the eastmost and UTC have all the dates there are.
fn Listing.covers(self, hour: Hour) -> Bool {
  claim result == any offset: ZoneOffset {
    any season in @seasons { season.has(local_day(hour, offset)) }
  }

  (west, utc, east) = (local_day(hour, -12), local_day(hour, 0), local_day(hour, 14))
  @seasons.any(season => season.has(west) or season.has(utc) or season.has(east))
}

// A listed name matches wherever it occurs in a bird's, but one of under three characters has to be
// all of it.
spec fn matches_at(listed: Likeness, name: Likeness, start: Int) -> Bool {
  end = start + listed.chars.size
  0 <= start
    and end <= name.chars.size
    and name.chars[start..end] == listed.chars
    and (listed.chars.size >= 3 or listed.chars.size == name.chars.size)
}

// Whether there's a listing under `listed` that covers this hour, and matches the name at `start`.
spec fn is_listed_at(
  listings: Listings,
  listed: Key,
  name: Likeness,
  start: Int,
  hour: Hour,
) -> Bool {
  listings.row(listed) is some(listing)
    and likeness_of(listed) returns _
    and matches_at(likeness_of(listed), name, start)
    and listing.covers(hour)
}

spec fn is_listed_as(listings: Listings, listed: Key, key: Key, hour: Hour) -> Bool {
  likeness_of(key) returns _ and any start in 0..likeness_of(key).chars.size + 1 {
    is_listed_at(listings, listed, likeness_of(key), start, hour)
  }
}

pub spec fn is_sensitive(listings: Listings, key: Key, hour: Hour) -> Bool {
  any listed: Key { is_listed_as(listings, listed, key, hour) }
}

// Nothing that's added around a listed name of three or more characters takes its protection away.
pub proof fn additions_keep_protection(
  listings: Listings,
  listed: Key,
  key: Key,
  hour: Hour,
  before: [Char],
  after: [Char],
) {
  claim if listings.row(listed) is some(listing)
      and listing.covers(hour)
      and likeness_of(listed) returns part
      and likeness_of(key) returns name
      and part.chars.size >= 3
      and name.chars == before + part.chars + after {
    is_sensitive(listings, key, hour)
  }

  if likeness_of(listed) returns part and likeness_of(key) returns name {
    prove if part.chars.size >= 3 and name.chars == before + part.chars + after {
      matches_at(part, name, before.size)
    }
  }
}
