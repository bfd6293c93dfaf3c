// Listings, and the rule for which birds they make sensitive.
part of species

// A moderator's word that a species is sensitive.
pub data Listing { name: Name, seasons: Seasons }

pub fn Listing.is_named(self, name: Str) -> Bool { spelling_of(@name) == spelling_of(name) }

pub data ListingIndexes { opening: store.Index<Opening> }

pub ListingIndexes is store.Indexes<Key, Listing> {
  fn add_keys(edit self, key: Key, _listing: Listing) {
    @opening.add(likeness_of(key).opening_at(0))
  }
}

pub type Listings = store.Table<Key, Listing, store.InMemory, ListingIndexes>

// A season's days are local ones, and the service doesn't know the bird's time zone. So an hour is
// in season if it is in any zone. The westmost, the eastmost and UTC have all the dates there are.
fn Listing.covers(self, hour: Hour) -> Bool {
  claim result == any offset: ZoneOffset {
    any season in @seasons { season.has(local_day(hour, offset)) }
  }

  (west, utc, east) = (local_day(hour, -12), local_day(hour, 0), local_day(hour, 14))
  @seasons.any(season => season.has(west) or season.has(utc) or season.has(east))
}

// A listed name matches wherever it occurs in a bird's, but one of under three characters has to be
// all of it.
spec fn matches_at(listed: Likeness, name: Likeness, start: Int) -> Bool {
  end = start + listed.chars.size
  0 <= start
    and end <= name.chars.size
    and name.chars[start..end] == listed.chars
    and (listed.chars.size >= 3 or listed.chars.size == name.chars.size)
}

// Whether there's a listing under `listed` that covers this hour, and matches the name at `start`.
spec fn is_listed_at(
  listings: Listings,
  listed: Key,
  name: Likeness,
  start: Int,
  hour: Hour,
) -> Bool {
  listings.row(listed) is some(listing)
    and likeness_of(listed) returns _
    and matches_at(likeness_of(listed), name, start)
    and listing.covers(hour)
}

spec fn is_listed_as(listings: Listings, listed: Key, key: Key, hour: Hour) -> Bool {
  likeness_of(key) returns _ and any start in 0..likeness_of(key).chars.size + 1 {
    is_listed_at(listings, listed, likeness_of(key), start, hour)
  }
}

pub spec fn is_sensitive(listings: Listings, key: Key, hour: Hour) -> Bool {
  any listed: Key { is_listed_as(listings, listed, key, hour) }
}

// Nothing that's added around a listed name of three or more characters takes its protection away.
pub proof fn additions_keep_protection(
  listings: Listings,
  listed: Key,
  key: Key,
  hour: Hour,
  before: [Char],
  after: [Char],
) {
  claim if listings.row(listed) is some(listing)
      and listing.covers(hour)
      and likeness_of(listed) returns part
      and likeness_of(key) returns name
      and part.chars.size >= 3
      and name.chars == before + part.chars + after {
    is_sensitive(listings, key, hour)
  }

  if likeness_of(listed) returns part and likeness_of(key) returns name {
    prove if part.chars.size >= 3 and name.chars == before + part.chars + after {
      matches_at(part, name, before.size)
    }
  }
}
