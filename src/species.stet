// Species' names, and the seasons in which a species is sensitive.
import json { Json }
import time
import unicode
import server/store
import ./hours { Hour }

// A name as someone typed it.
pub type Name = Text
  where it.char_count() <= 120 and it.chars.any(c => unicode.is_letter(c)),
    "must be a name of up to 120 characters"

// What a listing or a report is stored under. It's a type of its own, so that neither can be looked
// up by a name as it was typed.
pub type Key = distinct Text

// Keeps only the letters and digits, in lower case, so that "Hen Harrier" and "hen-harrier" are one
// bird. Keys are saved, and a report has no name to make a new one from. So never change this, and
// change `likeness_of` to match more names.
pub fn key_of(name: Str) -> Key {
  var kept = ""
  for c in unicode.name_key(name).chars {
    if unicode.is_letter(c) or c.is_digit() { kept.push_char(c) }
  }

  Key(kept)
}

// What tells one listed name from another. Unlike a key it has the marks, which are the vowels of
// Hindi and Thai.
pub fn spelling_of(name: Str) -> Text {
  var kept = ""
  for c in unicode.name_key(name).chars {
    is_mark = unicode.category(c) is :nonspacing_mark | :spacing_mark
    if unicode.is_letter(c) or unicode.is_digit(c) or is_mark { kept.push_char(c) }
  }

  kept
}

// What a bird is matched to a listing or a search by. It errs toward matching, since it's better
// to blur a common bird than to show a rare one.
pub data Likeness { chars: List<Char> }

// Also drops accents and apostrophes, and makes a letter's wide and narrow forms the same.
pub fn likeness_of(key: Key) -> Likeness {
  var kept = List<Char>()
  for c in unicode.fold_full(unicode.nfkd(Text(key))).chars {
    match c {
      'ı' => kept.push('i')              // Both have the capital I.
      '\u{2b9}'..='\u{2ff}' | 'ꞌ' => {}  // Unicode calls these apostrophes and accents letters.
      else => if unicode.is_letter(c) or c.is_digit() { kept.push(c) }
    }
  }

  Likeness { chars: kept }
}

// A hash of the first three characters from `start`, which narrows down the listed names that may
// begin there. It has only 32,768 values, so whatever names members make up, a Matcher stays small.
fn Likeness.opening_at(self, start: Size) -> Opening {
  @bits_at(start) * 1024 + @bits_at(start + 1) * 32 + @bits_at(start + 2)
}

fn Likeness.bits_at(self, at: Int) -> Int {
  if @chars.get(at) is some(c) { Int(c) % 32 } else { 0 }
}

pub type Opening = Int where 0 <= it < 32_768

// A day that comes round every year, written as "04-15".
pub data DayOfYear { month: time.Month, day: time.Day }
pub DayOfYear is Ordered

pub DayOfYear is Shown {
  fn text(self) -> Text { "{@month.zero_pad(2)}-{@day.zero_pad(2)}" }
}

pub DayOfYear is FromText {
  misfit = "must be a month and a day, such as 04-15"

  fn read(text: Str) -> DayOfYear? {
    date = try time.Date.parse("2000-{text}")  // That was a leap year, so it has every day.
    DayOfYear { month: date.month, day: date.day }
  }
}

// It includes both days, and runs over the new year if `to` comes before `from`.
pub data Season is Json { from: DayOfYear, to: DayOfYear }

// How far `day` comes after `start`, going round a year of twelve 31-day months.
spec fn days_after(start: DayOfYear, day: DayOfYear) -> Int {
  ((day.month - start.month) * 31 + day.day - start.day).floor_mod(372)
}

fn Season.has(self, day: DayOfYear) -> Bool {
  claim result == (days_after(@from, day) <= days_after(@from, @to))

  if @from <= @to { @from <= day and day <= @to } else { @from <= day or day <= @to }
}

pub type Seasons = List<Season> where 1 <= it.size <= 50, "must have 1 to 50 seasons"

// A moderator's word that a species is sensitive.
pub data Listing { name: Name, seasons: Seasons }

pub fn Listing.is_named(self, name: Str) -> Bool { spelling_of(@name) == spelling_of(name) }

pub data ListingIndexes { opening: store.Index<Opening> }

pub ListingIndexes is store.Indexes<Key, Listing> {
  fn add_keys(edit self, key: Key, _listing: Listing) {
    @opening.add(likeness_of(key).opening_at(0))
  }
}

pub type Listings = store.Table<Key, Listing, store.InMemory, ListingIndexes>

type ZoneOffset = Int where -12 <= it <= 14

// The date on a clock that's `offset` hours ahead of UTC.
fn local_day(hour: Hour, offset: ZoneOffset) -> DayOfYear {
  date = time.Date.from_day_number((hour + offset).floor_div(24))
  DayOfYear { month: date.month, day: date.day }
}

// A season's days are local ones, and the service doesn't know the bird's time zone. So an hour is
// in season if it is in any zone. The westmost, the eastmost and UTC have all the dates there are.
fn Listing.covers(self, hour: Hour) -> Bool {
  claim result == any offset: ZoneOffset {
    any season in @seasons { season.has(local_day(hour, offset)) }
  }

  (west, utc, east) = (local_day(hour, -12), local_day(hour, 0), local_day(hour, 14))
  @seasons.any(season => season.has(west) or season.has(utc) or season.has(east))
}

// A listed name matches wherever it occurs in a bird's, but one of under three characters has to be
// all of it.
spec fn matches_at(listed: Likeness, name: Likeness, start: Int) -> Bool {
  end = start + listed.chars.size
  0 <= start
    and end <= name.chars.size
    and name.chars[start..end] == listed.chars
    and (listed.chars.size >= 3 or listed.chars.size == name.chars.size)
}

// Whether there's a listing under `listed` that covers this hour, and matches the name at `start`.
spec fn is_listed_at(
  listings: Listings,
  listed: Key,
  name: Likeness,
  start: Int,
  hour: Hour,
) -> Bool {
  listings.row(listed) is some(listing)
    and likeness_of(listed) returns _
    and matches_at(likeness_of(listed), name, start)
    and listing.covers(hour)
}

spec fn is_listed_as(listings: Listings, listed: Key, key: Key, hour: Hour) -> Bool {
  likeness_of(key) returns _ and any start in 0..likeness_of(key).chars.size + 1 {
    is_listed_at(listings, listed, likeness_of(key), start, hour)
  }
}

pub spec fn is_sensitive(listings: Listings, key: Key, hour: Hour) -> Bool {
  any listed: Key { is_listed_as(listings, listed, key, hour) }
}

// Nothing that's added around a listed name of three or more characters takes its protection away.
pub proof fn additions_keep_protection(
  listings: Listings,
  listed: Key,
  key: Key,
  hour: Hour,
  before: [Char],
  after: [Char],
) {
  claim if listings.row(listed) is some(listing)
      and listing.covers(hour)
      and likeness_of(listed) returns part
      and likeness_of(key) returns name
      and part.chars.size >= 3
      and name.chars == before + part.chars + after {
    is_sensitive(listings, key, hour)
  }

  if likeness_of(listed) returns part and likeness_of(key) returns name {
    prove if part.chars.size >= 3 and name.chars == before + part.chars + after {
      matches_at(part, name, before.size)
    }
  }
}

// The listings that have one opening, by their likeness, and the sizes of those likenesses.
data Group { listed: Map<List<Char>, List<(Key, Listing)>>, sizes: List<Size> }

spec fn Group.has(self, chars: List<Char>, key: Key, listing: Listing) -> Bool {
  @listed.get(chars) is some(rows) and rows.has((key, listing))
}

spec fn Group.is_true_to(self, listings: Listings, opening: Opening) -> Bool {
  (every chars, _ in @listed { @sizes.has(chars.size) })
    and every chars: List<Char>, key: Key, listing: Listing {
      @has(chars, key, listing)
        == (listings.row(key) == listing
          and likeness_of(key) returns _
          and likeness_of(key).chars == chars
          and likeness_of(key).opening_at(0) == opening)
    }
}

fn group_of(listings: Listings, opening: Opening) -> Group {
  claim result.is_true_to(listings, opening)

  var group = Group { listed: Map(), sizes: [] }
  rows = listings.all_with_key(it => it.opening, opening).to_list()
  for done, (key, listing) in rows {
    invariant every chars, _ in group.listed { group.sizes.has(chars.size) }
    invariant every row in rows[..done] { likeness_of(row.0) returns _ }
    invariant every chars: List<Char>, other: Key, its: Listing {
      group.has(chars, other, its)
        == (rows[..done].has((other, its))
          and likeness_of(other) returns _
          and likeness_of(other).chars == chars)
    }

    likeness = likeness_of(key)
    group.sizes.push_unique(likeness.chars.size)
    group.listed.get_or_insert(likeness.chars, []).push((key, listing))
  }

  group
}

spec fn Group.protects(
  self,
  listed: Key,
  name: Likeness,
  start: Int,
  size: Int,
  hour: Hour,
) -> Bool {
  0 <= start
    and 0 <= size
    and start + size <= name.chars.size
    and (size >= 3 or size == name.chars.size)
    and @listed.get(name.chars[start..start + size]) is some(rows)
    and any row in rows { row.0 == listed and row.1.covers(hour) }
}

// Adds the listings that match the name at `start`, and cover this hour.
fn Group.add_matches(self, name: Likeness, start: Size, hour: Hour, edit found: List<Key>) {
  claim every listed: Key {
    found.has(listed)
      == ((old found).has(listed)
        or any size in @sizes { @protects(listed, name, start, size, hour) })
  }

  for done, size in @sizes {
    invariant every listed: Key {
      found.has(listed)
        == ((old found).has(listed)
          or any earlier in @sizes[..done] { @protects(listed, name, start, earlier, hour) })
    }

    if start + size > name.chars.size or (size < 3 and size != name.chars.size) { continue }
    rows = @listed.get(name.chars[start..start + size]) else continue
    spec before = found
    for tried, (key, listing) in rows {
      invariant every listed: Key {
        found.has(listed)
          == (before.has(listed)
            or any row in rows[..tried] { row.0 == listed and row.1.covers(hour) })
      }

      if listing.covers(hour) { found.push_unique(key) }
    }
  }
}

proof fn group_has_the_matches(
  group: Group,
  listings: Listings,
  listed: Key,
  name: Likeness,
  start: Size,
  hour: Hour,
) {
  require group.is_true_to(listings, name.opening_at(start))
  claim is_listed_at(listings, listed, name, start, hour)
    == any size in group.sizes { group.protects(listed, name, start, size, hour) }

  if listings.row(listed) is some(listing) and likeness_of(listed) returns likeness {
    prove if is_listed_at(listings, listed, name, start, hour) {
      group.has(likeness.chars, listed, listing)
        and group.sizes.has(likeness.chars.size)
        and group.protects(listed, name, start, likeness.chars.size, hour)
    }
  }
}

// Finds the listings that protect a bird. A search may ask about every bird in the forum, and a
// lookup in the store for each letter of each name would take seconds, so `known` keeps them.
pub type Matcher { pub readonly listings: read Listings, known: Map<Opening, Group> = Map() }
  claim every opening, group in @known { group.is_true_to(@listings, opening) }

pub fn Matcher.new(listings: Listings) -> Matcher { Matcher { listings } }

// The keys of the listings that protect a bird which was seen in this hour.
pub fn Matcher.listed_as(edit self, key: Key, hour: Hour) -> List<Key> {
  claim every listed: Key {
    result.has(listed) == is_listed_as(@listings, listed, key, hour)
  }

  claim result.is_empty() == not is_sensitive(@listings, key, hour)

  name = likeness_of(key)
  var found = List<Key>()
  for start in 0..name.chars.size + 1 {
    invariant every opening, group in @known { group.is_true_to(@listings, opening) }
    invariant every listed: Key {
      found.has(listed)
        == any earlier in 0..start { is_listed_at(@listings, listed, name, earlier, hour) }
    }

    opening = name.opening_at(start)
    group = @known.get_or_insert_by(opening, () => group_of(@listings, opening))
    prove every listed: Key {
      is_listed_at(@listings, listed, name, start, hour)
        == any size in group.sizes { group.protects(listed, name, start, size, hour) }
    } by {
      group_has_the_matches(group, @listings, listed, name, start, hour)
    }

    group.add_matches(name, start, hour, edit found)
  }

  found
}
