// Links uploads into outings, whoever made them, and says which outings are protected.
//
// This module is told only an upload's cell, which is its square and its hour. Any member may know
// those, so whatever someone learns by making uploads and watching them get linked is nothing new.
import server/store
import ./geo { Square }
import ./hours { Hour }
import ./species { Listings, Matcher }

pub data Cell { square: Square, hour: Hour }
pub Cell is Ordered

pub spec fn are_close(a: Cell, b: Cell) -> Bool {
  geo.touch(a.square, b.square) and -2 <= a.hour - b.hour <= 2
}

fn Cell.close_cells(self) -> List<Cell> {
  claim every other: Cell { result.has(other) == are_close(self, other) }

  squares = @square.touching()
  hours_near = [@hour - 2, @hour - 1, @hour, @hour + 1, @hour + 2].filter_map(hour => Hour.of(hour))
  squares.flat_map(square => hours_near.map(hour => Cell { square, hour }))
}

// An outing takes another's id when the two are joined, so ids aren't given to clients.
pub type OutingId = distinct Int

pub data CellIndexes { outing: store.Index<OutingId> }

pub CellIndexes is store.Indexes<Cell, OutingId> {
  fn add_keys(edit self, _cell: Cell, outing: OutingId) { @outing.add(outing) }
}

// An outing is a group of cells that a chain of close ones connects. `reports` has each species
// that was reported in each cell. Both stay when an upload is deleted or reidentified, so that
// neither of those can split an outing or end its protection.
//
// Protection isn't stored. It's worked out from the reports and the listings when it's needed, so a
// new listing takes effect at once, however many outings it reaches.
pub type Outings {
  cells: store.Table<Cell, OutingId, store.InMemory, CellIndexes> = store.Table(),
  reports: store.Table<(Cell, species.Key), ()> = store.Table(),
  started: Int = 0,
}

pub Outings is store.Tables

pub fn Outings.new() -> Outings { Outings {} }

pub spec fn Outings.is_in(self, cell: Cell, outing: OutingId) -> Bool { @cells.row(cell) == outing }

pub spec fn Outings.was_reported(self, cell: Cell, key: species.Key) -> Bool {
  @reports.row((cell, key)) is not none
}

// A report only counts while its cell is in an outing. An unnamed bird has just the cell.
pub spec fn Outings.knows_of(self, cell: Cell, key: species.Key?) -> Bool {
  @cells.row(cell) is not none and if key is some(named) { @was_reported(cell, named) }
}

pub spec fn Outings.together(self, a: Cell, b: Cell) -> Bool {
  @cells.row(a) is not none and @cells.row(a) == @cells.row(b)
}

// Whether no report has been lost since `before`, and no outing has been split.
pub spec fn Outings.has_grown_from(self, before: Outings) -> Bool {
  (every cell: Cell, key: species.Key {
    if before.was_reported(cell, key) { @was_reported(cell, key) }
  })
    and every a: Cell, b: Cell {
      if before.together(a, b) { @together(a, b) }
    }
}

// Whether any two cells that are close are in the same outing.
pub spec fn Outings.is_linked(self) -> Bool {
  every a: Cell, b: Cell {
    if @cells.row(a) is not none and @cells.row(b) is not none and are_close(a, b) {
      @together(a, b)
    }
  }
}

pub fn Outings.outing_at(self, cell: Cell) -> OutingId {
  @cells.get(cell) else panic("every upload's cell is in an outing")
}

fn Outings.cells_of(self, outing: OutingId) -> List<Cell> {
  claim every cell: Cell { result.has(cell) == (@cells.row(cell) == outing) }

  @cells.all_with_key(it => it.outing, outing).keys()
}

// Whether a bird was reported in the cell, at a time for which its species is listed.
pub spec fn Outings.has_sensitive_bird_in(self, listings: Listings, cell: Cell) -> Bool {
  any key: species.Key {
    @reports.row((cell, key)) is not none and species.is_sensitive(listings, key, cell.hour)
  }
}

pub spec fn Outings.has_sensitive_bird(self, listings: Listings, outing: OutingId) -> Bool {
  any cell: Cell {
    @cells.row(cell) == outing and @has_sensitive_bird_in(listings, cell)
  }
}

pub spec fn Outings.protects(self, listings: Listings, cell: Cell) -> Bool {
  @cells.row(cell) is some(outing) and @has_sensitive_bird(listings, outing)
}

// The listed species that were reported in the outing in one of their seasons. One may come more
// than once.
pub fn Outings.sensitive_species(
  self,
  edit matcher: Matcher,
  outing: OutingId,
) -> List<species.Key> {
  claim result.is_empty() == not @has_sensitive_bird(matcher.listings, outing)

  var found = List<species.Key>()
  cells = @cells_of(outing)
  for done, cell in cells {
    invariant found.is_empty()
      == every earlier in cells[..done] { not @has_sensitive_bird_in(matcher.listings, earlier) }

    found.append(@sensitive_species_in(edit matcher, cell))
  }

  found
}

fn Outings.sensitive_species_in(self, edit matcher: Matcher, cell: Cell) -> List<species.Key> {
  claim result.is_empty() == not @has_sensitive_bird_in(matcher.listings, cell)

  // This walks the reports, since a list of them all could be too large for one request's memory.
  var found = List<species.Key>()
  for report in @reports.all().under(cell) {
    invariant found.is_empty() == every key: species.Key {
      if @was_reported(cell, key) and not _rest.rows_left().has((cell, key)) {
        not species.is_sensitive(matcher.listings, key, cell.hour)
      }
    }

    (at, reported) = report.key()
    prove at.hour == cell.hour
      and at.square.row == cell.square.row
      and at.square.column == cell.square.column
    prove at == cell and @was_reported(cell, reported)
    found.append(matcher.listed_as(reported, cell.hour))
  }

  found
}

pub fn Outings.is_protected(self, edit matcher: Matcher, outing: OutingId) -> Bool {
  claim result == @has_sensitive_bird(matcher.listings, outing)

  not @sensitive_species(edit matcher, outing).is_empty()
}

// Removes the outing and its reports, and returns the cells that it had.
pub fn Outings.forget(edit self, outing: OutingId) -> List<Cell> {
  claim every cell: Cell { result.has(cell) == (old self).is_in(cell, outing) }
  claim every cell: Cell {
    @cells.row(cell) == if result.has(cell) { none } else { (old self).cells.row(cell) }
  }

  claim every cell: Cell, key: species.Key {
    @reports.row((cell, key))
      == if result.has(cell) { none } else { (old self).reports.row((cell, key)) }
  }

  claim if (old self).is_linked() { @is_linked() }

  forgotten = @cells_of(outing)
  for done, cell in forgotten {
    invariant every other: Cell {
      @cells.row(other)
        == if forgotten[..done].has(other) { none } else { (old self).cells.row(other) }
    }

    invariant every other: Cell, key: species.Key {
      @reports.row((other, key))
        == if forgotten[..done].has(other) { none } else { (old self).reports.row((other, key)) }
    }

    @cells.remove(cell)
    _ = @reports.remove_range(:under(cell))
  }

  forgotten
}

// Records that this species was reported in this cell. An unnamed bird only links the cell, since
// any key that stood for it, even an empty one, could match a listing.
pub fn Outings.report(edit self, cell: Cell, key: species.Key?) {
  claim @has_report(cell, key)
  claim every other: Cell, other_key: species.Key {
    @was_reported(other, other_key)
      == ((old self).was_reported(other, other_key) or (other == cell and key == other_key))
  }

  claim @has_grown_from(old self)
  claim if (old self).is_linked() { @is_linked() }

  // No report ends a protection.
  claim every listings: Listings, other: Cell {
    if (old self).protects(listings, other) { @protects(listings, other) }
  }

  // A sensitive bird protects its own cell, and all the others in its outing.
  claim every listings: Listings, other: Cell {
    if key is some(named)
        and species.is_sensitive(listings, named, cell.hour)
        and @together(cell, other) {
      @protects(listings, other)
    }
  }

  @link(cell)
  if key is some(named) { @reports.put((cell, named), ()) }
}

pub fn Outings.has_report(self, cell: Cell, key: species.Key?) -> Bool {
  claim result == @knows_of(cell, key)

  @cells.has(cell) and (key is not some(named) or @reports.has((cell, named)))
}

// The cells that have lost a report since `before`, or have been removed.
pub fn Outings.cells_that_forgot(self, before: Outings) -> List<Cell> {
  var found = Set<Cell>()
  _ = @cells.all_changes(before.cells, (cell, _, now) => {
    if now is none { found.add(cell) }
    true
  })

  _ = @reports.all_changes(before.reports, ((cell, _), _, now) => {
    if now is none { found.add(cell) }
    true
  })

  found.keys()
}

pub fn Outings.has_all_of(self, before: Outings) -> Bool {
  @cells.all_changes(before.cells, (_, _, now) => now is not none)
    and @reports.all_changes(before.reports, (_, _, now) => now is not none)
}

// Whether each outing that a cell has left since `before` has moved whole, to one other outing.
pub fn Outings.splits_none_of(self, before: Outings) -> Bool {
  var moves = Set<(OutingId, OutingId)>()
  _ = @cells.all_changes(before.cells, (_, was, now) => {
    if was is some(from) and now is some(to) { moves.add((from, to)) }
    true
  })

  moves.all(((from, to)) => before.cells_of(from).all(cell => @cells.get(cell) == to))
}

// Adds a cell, and joins all the outings that are close to it into one.
fn Outings.link(edit self, cell: Cell) {
  claim @cells.row(cell) is not none and identical(@reports, (old self).reports)
  claim if (old self).is_linked() { @is_linked() }

  // No outing is split.
  claim every a: Cell, b: Cell {
    if (old self).together(a, b) { @together(a, b) }
  }

  if @cells.has(cell) { return }
  close = cell.close_cells().filter_map(other => @cells.get(other))

  // The largest keeps its id, so that the fewest cells have to move.
  largest = close.max_by(outing => @cells.count_by(it => it.outing, outing))
  joined = largest else @start_outing()
  for done, outing in close {
    invariant every other: Cell {
      was = (old self).cells.row(other)
      @cells.row(other)
        == if was is some(id) and close[..done].has(id) { some(joined) } else { was }
    }

    if outing != joined { @move_cells(outing, joined) }
  }

  @cells.insert(cell, joined)
  prove every other: Cell {
    if are_close(cell, other) and (old self).cells.row(other) is some(id) { close.has(id) }
  }
}

fn Outings.start_outing(edit self) -> OutingId {
  @started += 1
  OutingId(@started)
}

fn Outings.move_cells(edit self, from: OutingId, to: OutingId) {
  claim every cell: Cell {
    @cells.row(cell)
      == if (old self).cells.row(cell) == from { some(to) } else { (old self).cells.row(cell) }
  }

  moving = @cells_of(from)
  for done, cell in moving {
    invariant every other: Cell {
      @cells.row(other)
        == if moving[..done].has(other) { some(to) } else { (old self).cells.row(other) }
    }

    @cells.put(cell, to)
  }
}
