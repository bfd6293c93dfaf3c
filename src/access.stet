// Uploads, and who may see what of them. An upload's point and its file are private to this module
// and its two parts, so no route can get at either without asking a Viewer. permissions.stet says
// who may change one.
part access/upload, access/viewing

import codec
import error
import sha256
import server/attachments
import server/http
import server/saved_state { Tx }
import server/store
import ./geo { Location, Point, Square }
import ./hours { SeenAt }
import ./outings { Cell, OutingId }
import ./species
import ./state { moderator_role, State }

// The member who's asking to see or change something. One can only be made from a request's caller
// or from a change, so no route can pose as somebody else.
pub type Asker { pub readonly id: Text, pub readonly is_moderator: Bool }

pub fn Asker.of_request(caller: http.SignedIn<Text>) -> Asker {
  claim result.id == caller.id and result.is_moderator == (caller.role >= moderator_role)

  Asker { id: caller.id, is_moderator: caller.role >= moderator_role }
}

pub fn Asker.of_change(tx: Tx) -> Asker {
  claim result.id == tx.user_id and result.is_moderator == (tx.role >= moderator_role)

  Asker { id: tx.user_id, is_moderator: tx.role >= moderator_role }
}

pub fn Asker.is_uploader_of(self, upload: Upload) -> Bool { @id == upload.uploader }

// Its uploader or a moderator may see all of an upload, and may change it. Claims and `State.rules`
// spell that out for themselves, so that a mistake here can't change them too.
pub fn Asker.is_trusted_with(self, upload: Upload) -> Bool {
  @is_moderator or @is_uploader_of(upload)
}

pub fn Asker.can_see(self, upload: Upload) -> Bool {
  not upload.is_draft() or @is_trusted_with(upload)
}
