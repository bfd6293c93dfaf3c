// The order of a sort by distance, and keeping the first few of it.

// A place in the order of distance. Ties go by id, so the order within a square says nothing.
pub data Rank { metres: Int, id: Text }
pub Rank is Ordered

pub fn Rank.cursor(self) -> Text { "{@metres}.{@id}" }

pub fn Rank.from_cursor(cursor: Str) -> Rank? {
  (metres, id) = cursor.cut('.')
  Rank { metres: try metres.to_int(), id: try id }
}

// Whether `best` has at most `count` ranks, nearest first, and none of them twice.
pub spec fn is_shortlist(best: [Rank], count: Int) -> Bool {
  best.size <= count and every i in 0..best.size {
    every j in 0..i { best[j] < best[i] }
  }
}

// Whether the rank is in `best`, or `best` is full of nearer ones.
pub spec fn accounts_for(best: [Rank], count: Int, rank: Rank) -> Bool {
  best.has(rank) or (best.size == count and every kept in best { kept < rank })
}

// Adds the rank in its place, and keeps the nearest `count`.
pub fn offer(edit best: List<Rank>, count: Size, rank: Rank) {
  proved require is_shortlist(best, count), not best.has(rank)
  claim is_shortlist(best, count) and accounts_for(best, count, rank)
  claim every kept in best { kept == rank or (old best).has(kept) }
  claim every other: Rank {
    if accounts_for(old best, count, other) { accounts_for(best, count, other) }
  }

  best.insert(best.partition_point(other => other < rank), rank)
  best.truncate(count)
}

pub proof fn shortlists_agree(a: [Rank], b: [Rank], count: Int) {
  require is_shortlist(a, count), is_shortlist(b, count)
  require every rank in a { accounts_for(b, count, rank) }
  require every rank in b { accounts_for(a, count, rank) }
  claim a == b
}
