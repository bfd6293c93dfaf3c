test "a name has a key, a spelling and a likeness" {
  (name, key, spelling, likeness) =
    each(("Havørn!", "havørn", "havørn", "havorn"), ("तोता", "तत", "तोता", "तत"))
  expect Text(key_of(name)) == key and spelling_of(name) == spelling
  expect likeness_of(key_of(name)).chars == likeness.char_list()
}

test "case, spacing and punctuation don't make another species" {
  spelling =
    each("montagus harrier", " MONTAGU’S  Harrier ", "Montagu's-Harrier", "Montagus\tHarrier")
  expect key_of(spelling) == key_of("Montagu's Harrier")
  expect spelling_of(spelling) == spelling_of("Montagu's Harrier")
}

test "any letter, digit or vowel sign makes another spelling" {
  for code in 0..=0x10_ffff {
    if Char.of(u32(code)) is some(c)
        and unicode.category(c).label is "Lu" | "Ll" | "Lt" | "Lm" | "Lo" | "Mn" | "Mc" | "Nd" {
      expect spelling_of("त{c}त") != spelling_of("तत")
    }
  }
}

expect key_of("Rüppell's Warbler") == key_of("RU\u{308}PPELL'S WARBLER")
expect key_of("Hen Harrier") != key_of("Marsh Harrier")
expect key_of("オオタカ") != key_of("クマタカ")

fn listed_all_year(names: [Name]) -> Listings {
  all_year = Season { from: DayOfYear { month: 1, day: 1 }, to: DayOfYear { month: 12, day: 31 } }
  var listings: Listings = store.Table()
  for name in names {
    listings.put(key_of(name), Listing { name, seasons: [all_year] })
  }

  listings
}

// Whether a listing under one name protects a bird that's reported under the other.
fn protects(listed: Name, reported: Name) -> Bool {
  listings = listed_all_year([listed])
  var matcher = Matcher(listings)
  matcher.listed_as(key_of(reported), 0) == [key_of(listed)]
}

fn every_letter() -> List<Char> {
  var letters = List<Char>()
  for code in 0..=0x10_ffff {
    if Char.of(u32(code)) is some(c) and unicode.is_letter(c) { letters.push(c) }
  }

  letters
}

// U+0345 isn't an accent, but ancient Greek's iota written under a letter. Its capital is Ι.
fn without_accents(name: Str) -> Text {
  var kept = ""
  for c in unicode.nfd(name).chars {
    if c is not '\u{300}'..='\u{344}' | '\u{346}'..='\u{36f}' { kept.push_char(c) }
  }

  kept
}

test "a listing protects its bird however any letter of its name is typed" {
  set_time_limit(2m)
  for letter in every_letter() {
    name = "Hen {letter} Harrier"
    for typed in [
      unicode.upper(name),
      unicode.lower(name),
      unicode.nfd(name),
      unicode.nfkc(name),
      without_accents(name),
    ] {
      if typed != name { expect protects(name, typed) and protects(typed, name) }
    }
  }
}

const plain_spellings: List<(Text, Text)> = [
  ("ł", "l"),
  ("ø", "o"),
  ("đ", "d"),
  ("ð", "d"),
  ("ħ", "h"),
  ("ŧ", "t"),
  ("æ", "ae"),
  ("œ", "oe"),
  ("þ", "th"),
]

// As it's typed on a keyboard that has no accents, and none of those letters.
fn typed_plainly(name: Str) -> Text {
  var typed = unicode.lower(without_accents(unicode.nfkc(name)))
  for (letter, plain) in plain_spellings { typed = typed.replace(letter, plain) }
  typed
}

// This reaches capitals, and letters that are made from the special ones, such as ǿ and ǣ.
test "a name is matched to its plain spelling, in either direction, whatever letter it has" {
  set_time_limit(2m)
  for letter in every_letter() {
    name = "Hen {letter} Harrier"
    typed = typed_plainly(name)
    if typed == "hen {letter} harrier" { continue }
    expect protects(name, typed) and protects(typed, name)
    expect likeness_of(key_of(name)) == likeness_of(key_of(typed))
  }
}

type Piece = a | e | o | t | h | ae | oe | thorn | slashed_o
type Pieces = List<Piece> where 1 <= it.size <= 4

fn joined(pieces: Pieces) -> Name {
  pieces.map(piece => ["a", "e", "o", "t", "h", "æ", "œ", "þ", "ø"][Int(piece)]).join("")
}

// A letter that counts as two changes a name's length, which decides how it's matched.
test "a listing protects what matches it as it's spelled, and just what matches it plainly" (
  listed: Pieces,
  other: Pieces,
) {
  name = joined(listed)
  for bird in [
    name,
    joined(other),
    "{joined(other)}{name}",
    "{typed_plainly(name)}{joined(other)}",
  ] {
    if bird == name or (name.char_count() >= 3 and bird.contains(name)) {
      expect protects(name, bird)
    }

    (part, whole) = (typed_plainly(name), typed_plainly(bird))
    expect protects(name, bird) == if part.size < 3 { whole == part } else { whole.contains(part) }
  }
}

test "looking up each letter gives what respelling the whole name does" (name: Text) {
  expect likeness_of(key_of(name)).chars == plain_letters(Text(key_of(name)))
}

// The iota under an ᾳ, and a voicing mark, change places with other marks as a name is taken apart.
test "so it does for any letter, beside those that change with their neighbours" {
  set_time_limit(2m)
  for letter in every_letter() {
    key = key_of("ᾳ{letter}ﾞᄀ{letter}ᅡΣ{letter}7")
    expect likeness_of(key).chars == plain_letters(Text(key))
  }
}

test "a listing protects its bird with any apostrophe, or with none" {
  marks: List<Text> = ["", "'", "‘", "’", "`", "´", "′", "ʹ", "ʻ", "ʼ", "ʽ", "ʾ", "ʿ", "ˈ", "ꞌ"]
  expect protects("Montagu{each(marks)}s Harrier", "Montagu{each(marks)}s Harrier")
}

test "nothing that's added before or after a listed name takes its protection away" (
  before: Text,
  after: Text,
) {
  listed: Name = each("Kea", "Hen Harrier", "Χρυσαετός", "オオタカ", "참매", "तीतर")
  expect protects(listed, "{before.first_chars(50)}{listed}{after.first_chars(50)}")
}

test "nor does a stored name that's longer than a new one may be" {
  padding = "ﷺ".repeat(117)
  expect protects("Kea", each("{padding}Kea", "Kea{padding}"))
  expect protects(padding, "a {padding}")
}

// Some letters change with their neighbours, as a Greek sigma or a Korean syllable's parts do.
test "nor does any letter, beside the name or at either end of it" {
  set_time_limit(2m)
  for letter in every_letter() {
    expect protects("Σπίζας", "{letter}Σπίζας{letter}") and protects("참매", "{letter}참매{letter}")
    expect protects("{letter}Kea{letter}", "a{letter}Kea{letter}s")
  }
}

test "a listed name of under three letters and digits has to be the bird's whole name" {
  (listed, typed) =
    each(("ʻIo", "io"), ("ʻŌʻū", "O-u"), ("朱鷺", "朱 鷺"), ("A1", "a 1"), ("ʻ", "ʼ"))
  expect protects(listed, typed)
  expect not protects(listed, each("a{typed}", "{typed}s", "Male {typed} nest"))
}

// With so few letters, names often contain each other. An a and an á have one likeness, and an a
// and an Armenian ա have one opening.
type Letter = a | accented_a | armenian_a | b
type Word = List<Letter> where 1 <= it.size <= 6

fn spelled(word: Word) -> Name {
  word.map(letter => ["a", "á", "ա", "b"][Int(letter)]).join("")
}

test "one Matcher finds just the listings of each bird in turn" (
  listed: List<Word>,
  birds: List<Word>,
) {
  names = Set.of(listed.map(word => spelled(word))).keys()
  listings = listed_all_year(names)
  var matcher = Matcher(listings)
  for word in birds + listed {
    bird = spelled(word).replace("á", "a")
    expected = names.filter(name => {
      plain = name.replace("á", "a")
      if plain.char_count() < 3 { bird == plain } else { bird.contains(plain) }
    })

    expect matcher.listed_as(key_of(spelled(word)), 0).map(key => Text(key)).sorted()
      == expected.sorted()
  }
}

expect not protects("Hen Harrier", "Marsh Harrier") and not protects("オオタカ", "クマタカ")

expect DayOfYear.read("02-29") == DayOfYear { month: 2, day: 29 }

test "a day that no year has is refused" {
  expect DayOfYear.read(each("02-30", "13-01", "00-10", "4-1", "", "2027-04-01")) is none
}

fn covers(from: Str, to: Str, seen_at: Str) -> Bool {
  season = Season {
    from: DayOfYear.read(from) else panic("not a day"),
    to: DayOfYear.read(to) else panic("not a day"),
  }

  moment = time.parse(seen_at) else panic("not a time")
  Listing { name: "Osprey", seasons: [season] }.covers(hours.hour_of(moment))
}

test "a season runs from its first midnight anywhere to its last" {
  expect not covers("04-01", "07-31", "2026-03-31T23:59:59+14:00")
  expect covers("04-01", "07-31", "2026-04-01T00:00:00+14:00")
  expect covers("04-01", "07-31", "2026-07-31T23:59:59-12:00")
  expect not covers("04-01", "07-31", "2026-08-01T00:00:00-12:00")
}

test "a season may run over the new year" {
  expect covers("11-01", "02-15", each("2025-12-31T12:00:00Z", "1969-01-20T12:00:00Z"))
  expect not covers("11-01", "02-15", "2026-06-01T12:00:00Z")
}

test "a season may be one day, and begin or end on a leap day" {
  expect covers("05-10", "05-10", "2026-05-10T11:00:00Z")
  expect not covers("05-10", "05-10", "2026-05-13T11:00:00Z")
  expect covers("02-29", "03-31", "2026-03-01T12:00:00Z")
  expect covers("01-01", "02-29", "2026-02-28T12:00:00Z")
}
