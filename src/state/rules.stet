// The rules that every change to the stored data has to follow. `rules` lists them, and each has a
// function below. One that uses `keeps_rule` is proved of every route, as well as being checked on
// every change.
part of state

pub State is saved_state.Stored {
  keeps_members = true
  keeps_files = true

  fn rules(before: State, after: State, edit tx: Tx) {
    // A new table won't compile until it's listed here.
    State { listings: _, uploads: _, outings: _, reports_made: _ } = after

    only_a_moderator_changes_listings(before, after, edit tx)

    no_other_member_changes_an_upload(before, after, edit tx)
    an_upload_keeps_its_uploader_time_and_point(before, after, edit tx)
    only_its_uploader_replaces_a_file(before, after, edit tx)
    only_its_uploader_publishes_a_draft(before, after, edit tx)
    only_a_draft_is_unnamed(before, after, edit tx)

    only_a_moderator_confirms_a_file(before, after, edit tx)
    a_confirmation_never_passes_to_another_file(before, after, edit tx)

    only_a_moderator_makes_an_outing_forget(before, after, edit tx)
    only_a_moderator_splits_an_outing(before, after, edit tx)
    an_outing_knows_of_each_of_its_birds(before, after, edit tx)

    a_forum_keeps_an_admin(edit tx)

    // These are only proved, since checking them would read every row. Keep these lines here: only
    // a function with a `proved require` of its own passes its helpers' on to the routes.
    if not tx.skips_proof {
      proved require if before.outings.is_linked() { after.outings.is_linked() }
      proved require if before.knows_every_bird() { after.knows_every_bird() }
      proved require if not is_by_moderator(tx) { ends_no_protection(before, after) }
    }
  }
}

pub proof fn a_new_state_is_linked() { claim State {}.outings.is_linked() }
pub proof fn a_new_state_knows_every_bird() { claim State {}.knows_every_bird() }

fn is_by_moderator(tx: Tx) -> Bool { tx.role >= moderator_role }

// Listings

fn only_a_moderator_changes_listings(before: State, after: State, edit tx: Tx) {
  is_unchanged = after.listings.all_changes(before.listings, (_, _, _) => false)
  kept = tx.keeps_rule("only a moderator changes the listings", is_by_moderator(tx) or is_unchanged)
  proved require kept
}

// Uploads

fn no_other_member_changes_an_upload(before: State, after: State, edit tx: Tx) {
  only_own = after.uploads.all_old_rows(before.uploads, upload => upload.uploader == tx.user_id)
  holds = is_by_moderator(tx) or only_own
  kept = tx.keeps_rule("only its uploader or a moderator changes an upload", holds)
  proved require kept
}

fn an_upload_keeps_its_uploader_time_and_point(before: State, after: State, edit tx: Tx) {
  holds = after.uploads.all_changes(before.uploads, (_, was, now) => match (was, now) {
    (none, some(new)) => new.uploader == tx.user_id
    (some(earlier), some(later)) => later.is_same_sighting(earlier)
    (_, none) => true
  })

  kept = tx.keeps_rule("an upload keeps its true uploader, time and point", holds)
  proved require kept
}

fn only_its_uploader_replaces_a_file(before: State, after: State, edit tx: Tx) {
  holds = after.uploads.all_changes(before.uploads, (_, was, now) => {
    (some(earlier), some(later)) = (was, now) else return true
    later.has_same_attachment(earlier) or earlier.uploader == tx.user_id
  })

  kept = tx.keeps_rule("only its uploader replaces a file", holds)
  proved require kept
}

fn only_its_uploader_publishes_a_draft(before: State, after: State, edit tx: Tx) {
  holds = after.uploads.all_changes(before.uploads, (_, was, now) => {
    (some(earlier), some(later)) = (was, now) else return true
    later.stage == earlier.stage or (earlier.is_draft() and earlier.uploader == tx.user_id)
  })

  kept = tx.keeps_rule("only its uploader publishes a draft, and that's final", holds)
  proved require kept
}

fn only_a_draft_is_unnamed(before: State, after: State, edit tx: Tx) {
  holds = after.uploads.all_changes(before.uploads, (_, was, now) => match (was, now) {
    (none, some(new)) => new.species is not none or new.is_draft()
    (some(earlier), some(later)) =>
      later.species is not none or (earlier.species is none and later.stage == earlier.stage)
    (_, none) => true
  })

  kept = tx.keeps_rule("only a draft that never had a name is unnamed", holds)
  proved require kept
}

// Confirmations

// Only a moderator withdraws a confirmation, too, though a swap may end one.
fn only_a_moderator_confirms_a_file(before: State, after: State, edit tx: Tx) {
  by_moderator = is_by_moderator(tx)
  holds = after.uploads.all_changes(before.uploads, (_, was, now) => {
    upload = now else return true
    is_swapped = was is some(earlier) and not upload.has_same_fingerprint(earlier)
    upload.confirmed_by == was?.confirmed_by
      or (is_swapped and upload.confirmed_by is none)
      or (by_moderator and (upload.confirmed_by is none or upload.confirmed_by == tx.user_id))
  })

  kept = tx.keeps_rule("only a moderator confirms a file, in their own name", holds)
  proved require kept
}

fn a_confirmation_never_passes_to_another_file(before: State, after: State, edit tx: Tx) {
  holds = after.uploads.all_changes(before.uploads, (_, was, now) => {
    (some(earlier), some(later)) = (was, now) else return true
    later.confirmed_by is none or later.has_same_fingerprint(earlier)
  })

  kept = tx.keeps_rule("a confirmation never passes to another file", holds)
  proved require kept
}

// Outings

fn only_a_moderator_makes_an_outing_forget(before: State, after: State, edit tx: Tx) {
  holds = is_by_moderator(tx) or after.outings.has_all_of(before.outings)
  tx.guard_rule("only a moderator makes an outing forget", holds)
}

// A cell that left its outing would leave its protection behind.
fn only_a_moderator_splits_an_outing(before: State, after: State, edit tx: Tx) {
  holds = is_by_moderator(tx) or after.outings.splits_none_of(before.outings)
  tx.guard_rule("only a moderator splits an outing", holds)
}

// This can be broken by saving an upload, or by removing a report.
fn an_outing_knows_of_each_of_its_birds(before: State, after: State, edit tx: Tx) {
  all_reported = after.uploads.all_changes(before.uploads, (_, _, now) => {
    after.is_reported(now else return true)
  })

  still_reported = after.outings.cells_that_forgot(before.outings).all(cell => {
    after.uploads.all_with_key(it => it.cell, cell).all(row => after.is_reported(row.value()))
  })

  tx.guard_rule("an outing knows of each of its birds", all_reported and still_reported)
}

spec fn ends_no_protection(before: State, after: State) -> Bool {
  every cell: Cell {
    if before.outings.protects(before.listings, cell) {
      after.outings.protects(after.listings, cell)
    }
  }
}

// Admins

// Only a change that an admin makes can remove one. package.stet rules out the other ways.
fn a_forum_keeps_an_admin(edit tx: Tx) {
  tx.guard_rule("a forum keeps an admin", tx.role < admin_role or has_admin(tx))
}
