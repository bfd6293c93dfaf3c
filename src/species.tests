test "case, spacing and punctuation don't make another species" {
  spelling =
    each("montagus harrier", " MONTAGU’S  Harrier ", "Montagu's-Harrier", "Montagus\tHarrier")
  expect key_of(spelling) == key_of("Montagu's Harrier")
}

expect key_of("Rüppell's Warbler") == key_of("RU\u{308}PPELL'S WARBLER")
expect key_of("Hen Harrier") != key_of("Marsh Harrier")
expect key_of("オオタカ") != key_of("クマタカ")

expect DayOfYear.read("02-29") == DayOfYear { month: 2, day: 29 }

test "a day that no year has is refused" {
  expect DayOfYear.read(each("02-30", "13-01", "00-10", "4-1", "", "2027-04-01")) is none
}

fn covers(from: Str, to: Str, seen_at: Str) -> Bool {
  season = Season {
    from: DayOfYear.read(from) else panic("not a day"),
    to: DayOfYear.read(to) else panic("not a day"),
  }

  moment = time.parse(seen_at) else panic("not a time")
  Listing { name: "Osprey", seasons: [season] }.covers(hours.hour_of(moment))
}

test "a season runs from its first midnight anywhere to its last" {
  expect not covers("04-01", "07-31", "2026-03-31T23:59:59+14:00")
  expect covers("04-01", "07-31", "2026-04-01T00:00:00+14:00")
  expect covers("04-01", "07-31", "2026-07-31T23:59:59-12:00")
  expect not covers("04-01", "07-31", "2026-08-01T00:00:00-12:00")
}

test "a season may run over the new year" {
  expect covers("11-01", "02-15", each("2025-12-31T12:00:00Z", "1969-01-20T12:00:00Z"))
  expect not covers("11-01", "02-15", "2026-06-01T12:00:00Z")
}

test "a season may be one day, and begin or end on a leap day" {
  expect covers("05-10", "05-10", "2026-05-10T11:00:00Z")
  expect not covers("05-10", "05-10", "2026-05-13T11:00:00Z")
  expect covers("02-29", "03-31", "2026-03-01T12:00:00Z")
  expect covers("01-01", "02-29", "2026-02-28T12:00:00Z")
}
