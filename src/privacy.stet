// Proves that what a member is sent doesn't depend on where in its square a protected upload was
// made, on what's in its file before that's confirmed, or on other members' drafts. Each proof
// makes one request in two worlds that differ only in those secrets. Nothing calls this code.
import error
import server/http { SignedIn }
import ./access { Upload }
import ./downloads
import ./state { moderator_role, State }
import ./uploads

// This doesn't ask a Viewer, or a mistake there would change the rule along with the code.
spec fn may_differ(state: State, caller: SignedIn<Text>, one: Upload, other: Upload) -> Bool {
  caller.role < moderator_role
    and caller.id != one.uploader
    and state.outings.protects(state.listings, one.cell())
    and one.differs_only_in_secrets(other)
}

// The stored upload, unless it's a draft that the caller mustn't know of.
pub spec fn known_upload(state: State, caller: SignedIn<Text>, id: Text) -> Upload? {
  upload = try state.uploads.row(id)
  is_secret =
    upload.stage is :draft and caller.role < moderator_role and caller.id != upload.uploader
  if is_secret { none } else { upload }
}

// Whether the worlds are the same, apart from any number of secrets that the caller may not know.
// The outings are the same, since members may notice what a draft does to those.
pub spec fn are_alike(a: State, b: State, caller: SignedIn<Text>) -> Bool {
  identical(a.listings, b.listings) and identical(a.outings, b.outings) and every id: Text {
    match (known_upload(a, caller, id), known_upload(b, caller, id)) {
      (none, none) => true
      (some(one), some(other)) => identical(one, other) or may_differ(a, caller, one, other)
      else => false
    }
  }
}

// A refusal could give a secret away too, so it's compared as well.
pub type Outcome<T> = replied(T) | refused(error.Error)

pub fn outcome<T>(reply: fn() -> T fails error.Error) -> Outcome<T> {
  :replied(reply() catch refusal { return :refused(refusal) })
}

pub fn secrets_change_no_view(
  a: State,
  b: State,
  caller: SignedIn<Text>,
  id: Text,
) -> ProofOnly<Bool> fails nothing {
  proved require are_alike(a, b, caller)
  claim result

  in_a = outcome(() => uploads.view_for(a, caller, id))
  in_b = outcome(() => uploads.view_for(b, caller, id))
  proof_only(identical(in_a, in_b))
}

pub fn secrets_change_no_download(
  a: State,
  b: State,
  caller: SignedIn<Text>,
  id: Text,
) -> ProofOnly<Bool> fails nothing {
  proved require are_alike(a, b, caller)
  claim result

  in_a = outcome(() => downloads.attachment_for(a, caller, id))
  in_b = outcome(() => downloads.attachment_for(b, caller, id))
  proof_only(identical(in_a, in_b))
}

// Linking goes the same way wherever the points are, so a decoy upload learns nothing of them.
pub fn secrets_change_no_link(
  edit a: State,
  edit b: State,
  id: Text,
  one: Upload,
  other: Upload,
) -> ProofOnly<Bool> fails nothing {
  proved require identical(a.outings, b.outings), one.differs_only_in_secrets(other)
  claim result

  a.save_upload(id, one)
  b.save_upload(id, other)
  proof_only(identical(a.outings, b.outings))
}
