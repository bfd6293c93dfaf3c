// A fast way to find the listings that protect a bird. `is_listed_as` says which those are.
part of species

// A search may ask about every bird in the forum. A lookup in the store for each letter of each
// name would take seconds, so `known` keeps the answers.
pub type Matcher { pub readonly listings: read Listings, known: Map<Opening, Group> = Map() }
  claim every opening, group in @known { group.is_true_to(@listings, opening) }

pub fn Matcher.new(listings: Listings) -> Matcher { Matcher { listings } }

// The keys of the listings that protect a bird which was seen in this hour.
pub fn Matcher.listed_as(edit self, key: Key, hour: Hour) -> List<Key> {
  claim every listed: Key {
    result.has(listed) == is_listed_as(@listings, listed, key, hour)
  }

  claim result.is_empty() == not is_sensitive(@listings, key, hour)

  name = likeness_of(key)
  var found = List<Key>()
  for start in 0..name.chars.size + 1 {
    invariant every opening, group in @known { group.is_true_to(@listings, opening) }
    invariant every listed: Key {
      found.has(listed)
        == any earlier in 0..start { is_listed_at(@listings, listed, name, earlier, hour) }
    }

    opening = name.opening_at(start)
    group = @known.get_or_insert_by(opening, () => group_of(@listings, opening))
    prove every listed: Key {
      is_listed_at(@listings, listed, name, start, hour)
        == any size in group.sizes { group.protects(listed, name, start, size, hour) }
    } by {
      group_has_the_matches(group, @listings, listed, name, start, hour)
    }

    group.add_matches(name, start, hour, edit found)
  }

  found
}

pub type Opening = Int where 0 <= it < 32_768

// A hash of the first three characters from `start`, which narrows down the listed names that may
// begin there. It has only 32,768 values, so whatever names members make up, a Matcher stays small.
fn Likeness.opening_at(self, start: Size) -> Opening {
  @bits_at(start) * 1024 + @bits_at(start + 1) * 32 + @bits_at(start + 2)
}

fn Likeness.bits_at(self, at: Int) -> Int {
  if @chars.get(at) is some(c) { Int(c) % 32 } else { 0 }
}

// The listings that have one opening, by their likeness, and the sizes of those likenesses.
data Group { listed: Map<List<Char>, List<(Key, Listing)>>, sizes: List<Size> }

spec fn Group.has(self, chars: List<Char>, key: Key, listing: Listing) -> Bool {
  @listed.get(chars) is some(rows) and rows.has((key, listing))
}

// Whether it has each listing with that opening, and no other.
spec fn Group.is_true_to(self, listings: Listings, opening: Opening) -> Bool {
  (every chars, _ in @listed { @sizes.has(chars.size) })
    and every chars: List<Char>, key: Key, listing: Listing {
      @has(chars, key, listing)
        == (listings.row(key) == listing
          and likeness_of(key) returns _
          and likeness_of(key).chars == chars
          and likeness_of(key).opening_at(0) == opening)
    }
}

fn group_of(listings: Listings, opening: Opening) -> Group {
  claim result.is_true_to(listings, opening)

  var group = Group { listed: Map(), sizes: [] }
  rows = listings.all_with_key(it => it.opening, opening).to_list()
  for done, (key, listing) in rows {
    invariant every chars, _ in group.listed { group.sizes.has(chars.size) }
    invariant every row in rows[..done] { likeness_of(row.0) returns _ }
    invariant every chars: List<Char>, other: Key, its: Listing {
      group.has(chars, other, its)
        == (rows[..done].has((other, its))
          and likeness_of(other) returns _
          and likeness_of(other).chars == chars)
    }

    likeness = likeness_of(key)
    group.sizes.push_unique(likeness.chars.size)
    group.listed.get_or_insert(likeness.chars, []).push((key, listing))
  }

  group
}

// Whether the group has a listing under `listed` that covers this hour, and matches just these
// characters of the name.
spec fn Group.protects(
  self,
  listed: Key,
  name: Likeness,
  start: Int,
  size: Int,
  hour: Hour,
) -> Bool {
  0 <= start
    and 0 <= size
    and start + size <= name.chars.size
    and (size >= 3 or size == name.chars.size)
    and @listed.get(name.chars[start..start + size]) is some(rows)
    and any row in rows { row.0 == listed and row.1.covers(hour) }
}

// Adds the listings that match the name at `start`, and cover this hour.
fn Group.add_matches(self, name: Likeness, start: Size, hour: Hour, edit found: List<Key>) {
  claim every listed: Key {
    found.has(listed)
      == ((old found).has(listed)
        or any size in @sizes { @protects(listed, name, start, size, hour) })
  }

  for done, size in @sizes {
    invariant every listed: Key {
      found.has(listed)
        == ((old found).has(listed)
          or any earlier in @sizes[..done] { @protects(listed, name, start, earlier, hour) })
    }

    if start + size > name.chars.size or (size < 3 and size != name.chars.size) { continue }
    rows = @listed.get(name.chars[start..start + size]) else continue
    spec before = found
    for tried, (key, listing) in rows {
      invariant every listed: Key {
        found.has(listed)
          == (before.has(listed)
            or any row in rows[..tried] { row.0 == listed and row.1.covers(hour) })
      }

      if listing.covers(hour) { found.push_unique(key) }
    }
  }
}

proof fn group_has_the_matches(
  group: Group,
  listings: Listings,
  listed: Key,
  name: Likeness,
  start: Size,
  hour: Hour,
) {
  require group.is_true_to(listings, name.opening_at(start))
  claim is_listed_at(listings, listed, name, start, hour)
    == any size in group.sizes { group.protects(listed, name, start, size, hour) }

  if listings.row(listed) is some(listing) and likeness_of(listed) returns likeness {
    prove if is_listed_at(listings, listed, name, start, hour) {
      group.has(likeness.chars, listed, listing)
        and group.sizes.has(likeness.chars.size)
        and group.protects(listed, name, start, likeness.chars.size, hour)
    }
  }
}
