test "case, spacing and punctuation don't make another species" {
  spelling =
    each("montagus harrier", " MONTAGU’S  Harrier ", "Montagu's-Harrier", "Montagus\tHarrier")
  expect key_of(spelling) == key_of("Montagu's Harrier")
}

expect key_of("Rüppell's Warbler") == key_of("RU\u{308}PPELL'S WARBLER")
expect key_of("Hen Harrier") != key_of("Marsh Harrier")
expect key_of("オオタカ") != key_of("クマタカ")

expect DayOfYear.read("02-29") == DayOfYear { month: 2, day: 29 }

test "a day that no year has is refused" {
  expect DayOfYear.read(each("02-30", "13-01", "00-10", "4-1", "", "2027-04-01")) is none
}
