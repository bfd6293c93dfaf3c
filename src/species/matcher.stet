// A fast way to find the listings that protect a bird. `is_listed_as` says which those are.
//
// One request may ask about 100,000 names that were made up to be slow. So each letter of a name
// costs only a few steps, however many listings there are, and however nearly it matches them.
part of species

// A lookup in the store for each letter of each name would take seconds, so `known` keeps the
// answers. Most openings have no listing, and `is_unused` says so sooner than a Map can.
pub type Matcher {
  pub readonly listings: read Listings,
  known: Map<Opening, Trie> = Map(),
  is_unused: List<Bool> = List.filled(opening_count, false),
}
  claim every opening, trie in @known { trie.is_true_to(@listings, opening) }
  claim @is_unused.size == opening_count
  claim every opening: Opening {
    if @is_unused[opening] { Trie {}.is_true_to(@listings, opening) }
  }

pub fn Matcher.new(listings: Listings) -> Matcher { Matcher { listings } }

// The keys of the listings that protect a bird which was seen in this hour.
pub fn Matcher.listed_as(edit self, key: Key, hour: Hour) -> List<Key> {
  claim every listed: Key {
    result.has(listed) == is_listed_as(@listings, listed, key, hour)
  }

  claim result.is_empty() == not is_sensitive(@listings, key, hour)

  name = likeness_of(key)
  shortest = min(3, name.chars.size)
  var found = List<Key>()
  for start in 0..name.chars.size + 1 {
    invariant every opening, trie in @known { trie.is_true_to(@listings, opening) }
    invariant @is_unused.size == opening_count
    invariant every opening: Opening {
      if @is_unused[opening] { Trie {}.is_true_to(@listings, opening) }
    }

    invariant every listed: Key {
      found.has(listed)
        == any earlier in 0..start { is_listed_at(@listings, listed, name, earlier, hour) }
    }

    opening = name.opening_at(start)
    if @is_unused[opening] {
      prove every listed: Key { not is_listed_at(@listings, listed, name, start, hour) } by {
        trie_has_the_matches(Trie {}, @listings, listed, name, start, hour)
      }

      continue
    }

    trie = @known.get_or_insert_by(opening, () => trie_of(@listings, opening))
    prove every listed: Key {
      is_listed_at(@listings, listed, name, start, hour)
        == trie.protects(listed, name.chars[start..], shortest, hour)
    } by {
      trie_has_the_matches(trie, @listings, listed, name, start, hour)
    }

    @is_unused[opening] = trie.is_empty()
    trie.add_matches(name.chars[start..], shortest, hour, edit found)
  }

  found
}

const opening_count = 32_768
pub type Opening = Int where 0 <= it < opening_count

// A hash of the first three characters from `start`, which narrows down the listed names that may
// begin there. It has only 32,768 values, so whatever names members make up, a Matcher stays small.
fn Likeness.opening_at(self, start: Size) -> Opening {
  @bits_at(start) * 1024 + @bits_at(start + 1) * 32 + @bits_at(start + 2)
}

fn Likeness.bits_at(self, at: Int) -> Int {
  if @chars.get(at) is some(c) { Int(c) % 32 } else { 0 }
}

// Listings by their likeness, a character at a time. `rows` has those whose likeness ends here.
// Most nodes have one branch, so a list of them is faster than a Map.
data Trie { rows: List<(Key, Listing)> = [], branches: List<(Char, Trie)> = [] }

fn Trie.is_empty(self) -> Bool { @rows.is_empty() and @branches.is_empty() }

fn Trie.find_branch(self, c: Char) -> Size? { @branches.find_where(branch => branch.0 == c) }

spec fn Trie.has(self, chars: [Char], key: Key, listing: Listing) -> Bool {
  if chars.size == 0 { return @rows.has((key, listing)) }
  @find_branch(chars[0]) is some(at) and @branches[at].1.has(chars[1..], key, listing)
}

// Whether it has each listing with that opening, and no other.
spec fn Trie.is_true_to(self, listings: Listings, opening: Opening) -> Bool {
  every chars: List<Char>, key: Key, listing: Listing {
    @has(chars, key, listing)
      == (listings.row(key) == listing
        and likeness_of(key) returns _
        and likeness_of(key).chars == chars
        and likeness_of(key).opening_at(0) == opening)
  }
}

fn Trie.add(edit self, chars: [Char], take key: Key, take listing: Listing) {
  claim every other_chars: List<Char>, other: Key, its: Listing {
    @has(other_chars, other, its)
      == ((old self).has(other_chars, other, its)
        or (other_chars == chars and other == key and its == listing))
  }

  if chars.is_empty() { return @rows.push((key, listing)) }
  at = @find_branch(chars[0]) else @branches.size
  if at == @branches.size { @branches.push((chars[0], Trie {})) }

  // allow(may-not-terminate): a name has at most 120 characters, and none comes to over 18 letters.
  @branches[at].1.add(chars[1..], key, listing)
}

fn trie_of(listings: Listings, opening: Opening) -> Trie {
  claim result.is_true_to(listings, opening)

  var trie = Trie {}
  rows = listings.all_with_key(it => it.opening, opening).to_list()
  for done, (key, listing) in rows {
    invariant every row in rows[..done] { likeness_of(row.0) returns _ }
    invariant every chars: List<Char>, other: Key, its: Listing {
      trie.has(chars, other, its)
        == (rows[..done].has((other, its))
          and likeness_of(other) returns _
          and likeness_of(other).chars == chars)
    }

    trie.add(likeness_of(key).chars, key, listing)
  }

  trie
}

// Whether there's a listing under `listed` with just these characters, which covers this hour.
spec fn Trie.lists(self, listed: Key, chars: [Char], hour: Hour) -> Bool {
  any listing: Listing { @has(chars, listed, listing) and listing.covers(hour) }
}

// The same for a listing that has the first `shortest` or more of the characters.
spec fn Trie.protects(self, listed: Key, chars: [Char], shortest: Int, hour: Hour) -> Bool {
  any size in 0..chars.size + 1 { size >= shortest and @lists(listed, chars[..size], hour) }
}

fn Trie.add_matches(self, chars: [Char], shortest: Int, hour: Hour, edit found: List<Key>) {
  claim every listed: Key {
    found.has(listed) == ((old found).has(listed) or @protects(listed, chars, shortest, hour))
  }

  var node: read Trie = self, size: Size = 0
  loop {
    invariant size <= chars.size
    invariant every end in size..chars.size + 1 {
      every key: Key, listing: Listing {
        node.has(chars[size..end], key, listing) == @has(chars[..end], key, listing)
      }
    }

    invariant every listed: Key {
      found.has(listed)
        == ((old found).has(listed) or any earlier in 0..size {
          earlier >= shortest and @lists(listed, chars[..earlier], hour)
        })
    }

    if size >= shortest { node.add_rows(hour, edit found) }
    at = node.find_branch(chars.get(size) else return) else return
    node = node.branches[at].1
    size += 1
  }
}

fn Trie.add_rows(self, hour: Hour, edit found: List<Key>) {
  claim every listed: Key {
    found.has(listed) == ((old found).has(listed) or @lists(listed, [], hour))
  }

  for tried, (key, listing) in @rows {
    invariant every listed: Key {
      found.has(listed)
        == ((old found).has(listed)
          or any row in @rows[..tried] { row.0 == listed and row.1.covers(hour) })
    }

    if listing.covers(hour) { found.push_unique(key) }
  }
}

proof fn trie_has_the_matches(
  trie: Trie,
  listings: Listings,
  listed: Key,
  name: Likeness,
  start: Size,
  hour: Hour,
) {
  require start <= name.chars.size, trie.is_true_to(listings, name.opening_at(start))
  claim is_listed_at(listings, listed, name, start, hour)
    == trie.protects(listed, name.chars[start..], min(3, name.chars.size), hour)

  if listings.row(listed) is some(listing) and likeness_of(listed) returns likeness {
    prove if is_listed_at(listings, listed, name, start, hour) {
      trie.has(likeness.chars, listed, listing)
        and name.chars[start..][..likeness.chars.size] == likeness.chars
    }
  }
}
