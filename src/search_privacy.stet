// Proves of a search what privacy.stet does of a view and a download. Nothing calls this code.
part of search

// This covers the filters, the distances, the order, the cursor and the refusals.
pub fn secrets_change_no_sort_by_distance(
  a: State,
  b: State,
  caller: SignedIn<Text>,
  wanted: Wanted,
  scope: Scope,
) -> ProofOnly<Bool> fails nothing {
  proved require are_alike(a, b, caller)
  claim result

  near = outcome(() => wanted.origin())
  if near is :replied(none) { return proof_only(true) }  // The next proof is about those searches.

  filter_a = outcome(() => wanted.filter(a, caller, scope))
  filter_b = outcome(() => wanted.filter(b, caller, scope))
  prove identical(filter_a, filter_b)
  if near is :replied(some(origin))
      and filter_a is :replied(filter)
      and outcome(() => wanted.last_rank()) is :replied(after) {
    compare_nearest(a, b, caller, Nearby { filter, origin, after }, wanted.limit)
  }

  in_a = outcome(() => page_for(a, caller, wanted, scope))
  in_b = outcome(() => page_for(b, caller, wanted, scope))
  spec has_true_bounds = if near is :replied(some(point)) { point.has_true_row_bounds() }
  proof_only(if has_true_bounds { identical(in_a, in_b) })
}

fn compare_nearest(a: State, b: State, caller: SignedIn<Text>, nearby: Nearby, limit: PageSize) {
  proved require are_alike(a, b, caller)
  claim if nearby.origin.has_true_row_bounds()
      and nearest(a, caller, nearby, limit) returns in_a
      and nearest(b, caller, nearby, limit) returns in_b {
    identical(in_a, in_b)
  }

  // Both worlds have the same ranks to find, and only one list can be the nearest of those.
  var viewer_a = access.viewer_for(a, caller), viewer_b = access.viewer_for(b, caller)
  prove every id: Text {
    if known_upload(a, caller, id) is some(one) and known_upload(b, caller, id) is some(other) {
      viewer_a.sees_as_protected(one) == viewer_b.sees_as_protected(other)
        and viewer_a.visible_location(one) == viewer_b.visible_location(other)
        and identical(viewer_a.visible_attachment(one), viewer_b.visible_attachment(other))
    }
  }

  prove every rank: Rank {
    nearby.finds(a, viewer_a, rank) == nearby.finds(b, viewer_b, rank)
  }

  first_a = nearby.first(a, edit viewer_a, limit + 1)
  first_b = nearby.first(b, edit viewer_b, limit + 1)
  proof if nearby.origin.has_true_row_bounds() {
    ranks.shortlists_agree(first_a, first_b, limit + 1)
  }

  views_a = views_of(a, edit viewer_a, first_a.first_items(limit))
  views_b = views_of(b, edit viewer_b, first_b.first_items(limit))
  prove if first_a == first_b {
    every i in 0..views_a.size { identical(views_a[i], views_b[i]) }
  }

  prove if first_a == first_b { identical(views_a, views_b) }
}

// A list of the newest is put in order and cut into pages by the store, which a proof can't follow.
// This covers all that the store is told: the filter or its refusal, and each upload's entry.
pub fn secrets_change_no_entry(
  a: State,
  b: State,
  caller: SignedIn<Text>,
  wanted: Wanted,
  scope: Scope,
  id: Text,
) -> ProofOnly<Bool> fails nothing {
  proved require are_alike(a, b, caller)
  claim result

  in_a = outcome(() => listed_entry(a, caller, wanted, scope, id))
  in_b = outcome(() => listed_entry(b, caller, wanted, scope, id))
  proof_only(identical(in_a, in_b))
}

fn listed_entry(
  state: State,
  caller: SignedIn<Text>,
  wanted: Wanted,
  scope: Scope,
  id: Str,
) -> UploadView? {
  var viewer = access.viewer_for(state, caller)
  wanted.filter(state, caller, scope).entry_for(state, edit viewer, id, try state.uploads.get(id))
}
