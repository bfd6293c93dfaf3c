// The stored data. state/rules.stet has the rules that every change to it has to follow.
part state/rules

import error
import server/saved_state { Tx }
import server/store
import ./access { Upload }
import ./geo
import ./outings { Cell, OutingId, Outings }
import ./species { Listings }

// A role includes those below it, and a plain member's is 0.
pub const moderator_role = 1
pub const admin_role = 2

// Whether there's an admin, as this change has left the members so far. It only has to look through
// them all if the change isn't for someone who's still an admin.
pub fn has_admin(tx: Tx) -> Bool {
  (tx.members.get(tx.user_id) is some(caller) and caller.role >= admin_role)
    or tx.members.list().items.any(member => member.role >= admin_role)
}

// `order` and `row` begin with whether it's a draft, so a search of one kind never walks the other.
pub data UploadIndexes {
  uploader: store.Index<Text>,
  order: store.Index<(Bool, Text)>,
  row: store.Index<(Bool, geo.Row)>,
  cell: store.Index<Cell>,
}

pub UploadIndexes is store.Indexes<Text, Upload> {
  fn add_keys(edit self, id: Text, upload: Upload) {
    @uploader.add(upload.uploader)

    // Uploads that were published together share a key, and the store puts those in order of id.
    place = if upload.stage is :published_later(publication) { publication } else { id }
    @order.add((upload.is_draft(), place))
    @row.add((upload.is_draft(), upload.cell().square.row))
    @cell.add(upload.cell())
  }
}

pub type State {
  pub listings: Listings = store.Table(),
  pub uploads: store.Table<Text, Upload, store.InMemory, UploadIndexes> = store.Table(),
  pub outings: Outings = Outings(),
  pub reports_made: store.Table<Text, Size> = store.Table(),  // by member
}

pub State is store.Tables

pub const database = saved_state.Database<State>.new()

// Whether every stored upload is in an outing, and its species, if any, is among the reports there.
pub spec fn State.knows_every_bird(self) -> Bool {
  every id: Text {
    if @uploads.row(id) is some(upload) and upload.species_key() returns key {
      @outings.knows_of(upload.cell(), key)
    }
  }
}

pub fn State.save_upload(edit self, id: Str, take upload: Upload) {
  claim if (old self).knows_every_bird() { @knows_every_bird() }

  @outings.report(upload.cell(), upload.species_key())
  @uploads.put(id, upload)
}

fn State.is_reported(self, upload: Upload) -> Bool {
  @outings.has_report(upload.cell(), upload.species_key())
}

// Fails with 404 if there's no such upload. It finds any draft, so it's only for a moderator.
pub fn State.outing_of(self, upload_id: Str) -> OutingId {
  @outings.outing_at(error.found(@uploads.get(upload_id)).cell())
}

// Builds the outing again from the uploads that it has now, so that it forgets those that were
// deleted and what the others used to be identified as.
pub fn State.reassess(edit self, outing: OutingId) {
  claim if (old self).knows_every_bird() { @knows_every_bird() }

  // It's left with just the birds that are there now, and other outings keep their reports.
  claim every cell: Cell, key: species.Key {
    @outings.was_reported(cell, key)
      == if (old self).outings.is_in(cell, outing) {
        @has_upload_of(cell, key)
      } else {
        (old self).outings.was_reported(cell, key)
      }
  }

  // No other outing loses its protection.
  claim every cell: Cell {
    if (old self).outings.protects(@listings, cell) and not (old self).outings.is_in(cell, outing) {
      @outings.protects(@listings, cell)
    }
  }

  cells = @outings.forget(outing)
  spec rest = @outings
  for done, cell in cells {
    invariant @outings.has_grown_from(rest)
    invariant every other: Cell, key: species.Key {
      @outings.was_reported(other, key)
        == (rest.was_reported(other, key)
          or (cells[..done].has(other) and @has_upload_of(other, key)))
    }

    invariant every other: Cell, key: species.Key? {
      if cells[..done].has(other) and @has_upload_of(other, key) { @outings.knows_of(other, key) }
    }

    @report_uploads_in(cell)
  }
}

spec fn State.has_upload_of(self, cell: Cell, key: species.Key?) -> Bool {
  any id: Text {
    @uploads.row(id) is some(upload) and upload.cell() == cell and upload.species_key() == key
  }
}

fn State.report_uploads_in(edit self, cell: Cell) {
  claim @outings.has_grown_from((old self).outings)
  claim every key: species.Key? {
    if @has_upload_of(cell, key) { @outings.knows_of(cell, key) }
  }

  claim every other: Cell, key: species.Key {
    @outings.was_reported(other, key)
      == ((old self).outings.was_reported(other, key)
        or (other == cell and @has_upload_of(cell, key)))
  }

  keys = @uploads.all_with_key(it => it.cell, cell).values().map(upload => upload.species_key())
  prove every key: species.Key? { keys.has(key) == @has_upload_of(cell, key) }
  for done, key in keys {
    invariant @outings.has_grown_from((old self).outings)
    invariant every earlier in keys[..done] { @outings.knows_of(cell, earlier) }
    invariant every other: Cell, other_key: species.Key {
      @outings.was_reported(other, other_key)
        == ((old self).outings.was_reported(other, other_key)
          or (other == cell and keys[..done].has(other_key)))
    }

    @outings.report(cell, key)
  }
}

pub fn State.remove_drafts_of(edit self, member_id: Str) {
  for (id, upload) in @uploads.all_with_key(it => it.uploader, member_id).to_list() {
    if upload.is_draft() { @uploads.remove(id) }
  }
}

// Deletes a removed member's uploads. The library calls it as that member.
pub fn State.remove_member(edit self, edit tx: Tx, _member_id: Str) {
  // A new table won't compile until it's listed here. Outings name nobody, and have to stay.
  State { listings: _, uploads: _, outings: _, reports_made: _ } = self
  @reports_made.remove(tx.user_id)
  for id in @uploads.all_with_key(it => it.uploader, tx.user_id).keys() { @uploads.remove(id) }
}
