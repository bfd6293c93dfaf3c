// These tests break each rule in `State.rules` on purpose. The routes never do, so nothing else
// would notice if a rule were weakened or removed.
import ./species { DayOfYear, Season }

// Returns the name of the rule that this edit breaks, if any. "mo" is a moderator.
fn broken_rule(user_id: Str, make_edit: fn(edit State)) -> Text? {
  before = State {}
  role = if user_id == "mo" { moderator_role } else { 0 }
  var after = copy before, tx = saved_state.fake_tx(user_id, Moment.epoch(), role)
  make_edit(edit after)
  saved_state.run_rules(before, after, edit tx)
  tx.broken_rule.map(broken => "{broken.text()}")
}

fn list_osprey(edit state: State) {
  spring = Season { from: DayOfYear { month: 3, day: 1 }, to: DayOfYear { month: 6, day: 30 } }
  state.listings.put(species.key_of("Osprey"), Listing { name: "Osprey", seasons: [spring] })
}

test "only a moderator changes the listings" {
  expect broken_rule("mo", list_osprey) is none
  expect broken_rule("ann", list_osprey) == "only a moderator changes the listings"
}
