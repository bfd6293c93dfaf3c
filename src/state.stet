// The stored data, and the rules that every change to it has to follow.
import server/saved_state { Tx }
import server/store
import ./species { Listing }

// A role includes those below it, and a plain member's is 0.
pub const moderator_role = 1
pub const admin_role = 2

pub type State { pub listings: store.Table<species.Key, Listing> = store.Table() }
pub State is store.Tables

pub const database = saved_state.Database<State>.new()

pub State is saved_state.Stored {
  keeps_members = true

  fn rules(before: State, after: State, edit tx: Tx) {
    // A new table won't compile until it's listed here.
    State { listings } = after
    by_moderator = tx.role >= moderator_role

    listings_are_fixed = listings.all_changes(before.listings, (_, _, _) => false)
    tx.guard_rule("only a moderator changes the listings", by_moderator or listings_are_fixed)
  }
}
