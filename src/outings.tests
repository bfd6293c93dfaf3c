import server/saved_state
import ./state { moderator_role, State }

fn cell(row: geo.Row, column: geo.Column, hour: Hour) -> Cell {
  Cell { square: Square { row, column }, hour }
}

fn linked(cells: [Cell]) -> Outings {
  var outings = Outings {}
  for each_cell in cells { outings.link(each_cell) }
  outings
}

fn are_linked(a: Cell, b: Cell, others: [Cell] = []) -> Bool {
  outings = linked([a, b] + others)
  outings.outing_at(a) == outings.outing_at(b)
}

test "touching squares are linked for two hours" {
  expect are_linked(cell(0, 0, 10), each(cell(0, 0, 12), cell(1, -1, 8), cell(-1, 0, 10)))
  expect not are_linked(cell(0, 0, 10), each(cell(0, 0, 13), cell(2, 0, 10), cell(0, -2, 10)))
  expect are_linked(cell(0, 1799, 10), cell(0, -1800, 10))
}

test "a later cell joins the outings on both sides of it" {
  expect are_linked(cell(0, 0, 0), cell(0, 3, 6), [cell(0, 1, 2), cell(0, 2, 4)])
}

// A small world, in which generated cells are often close and often aren't.
type Across = Int where 0 <= it <= 4
type Later = Int where 0 <= it <= 8
data Spot { row: Across, column: Across, hour: Later }

fn Spot.cell(self) -> Cell { cell(@row, @column, @hour) }

// The model: the spots that can be reached from `first` by short steps.
fn reachable(spots: [Spot], first: Spot) -> List<Spot> {
  var found: List<Spot> = [first], done = 0
  while done < found.size {
    from = copy found[done]
    for to in spots {
      is_near = (from.row - to.row).abs() < 2 and (from.column - to.column).abs() < 2
      if is_near and (from.hour - to.hour).abs() < 3 { found.push_unique(to) }
    }

    done += 1
  }

  found
}

test "outings are just the chains of close cells, in whatever order they come" (spots: List<Spot>) {
  outings = linked(spots.map(spot => spot.cell()))
  for a in spots {
    chain = reachable(spots, a)
    for b in spots {
      expect (outings.outing_at(a.cell()) == outings.outing_at(b.cell())) == chain.has(b)
    }
  }
}

// Returns the rule of `State.rules` that's broken by moving cells to other outings, if any. Cells 0
// and 1 begin in one outing, and cells 5 and 9 in one each. A move names a cell, and then a cell
// whose outing it goes to. This is here because no other module can move a cell.
fn rule_broken_by(moves: [(geo.Row, geo.Row)], role: Int = 0) -> Text? {
  before = State { outings: linked([cell(0, 0, 0), cell(1, 0, 0), cell(5, 0, 0), cell(9, 0, 0)]) }
  var after = copy before, tx = saved_state.fake_tx("ann", Moment.epoch(), role)
  for (from, to) in moves {
    after.outings.cells.put(cell(from, 0, 0), before.outings.outing_at(cell(to, 0, 0)))
  }

  saved_state.run_rules(before, after, edit tx)
  tx.broken_rule.map(broken => "{broken.text()}")
}

test "a member's change may join outings, and only a moderator's may split one" {
  expect rule_broken_by([(0, 5), (1, 5), (9, 5)]) is none
  expect rule_broken_by([(5, 0)]) is none

  rule = "only a moderator splits an outing"
  expect rule_broken_by([(each(0, 1), 5)]) == rule
  expect rule_broken_by([(0, 5), (1, 9)]) == rule
  expect rule_broken_by([(0, 5), (5, 0)]) == rule
  expect rule_broken_by([(0, 5)], moderator_role) is none
}
