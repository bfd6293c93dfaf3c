import ./access { Attachment, Upload }
import ./geo { Point }

fn tx_of(user_id: Str, role: Int = 0) -> Tx { saved_state.fake_tx(user_id, Moment.epoch(), role) }

test "a member has at most 10,000 uploads" {
  attachment = Attachment { file: attachments.fake_file("x"), media_type: "image/png" }
  upload = Upload("ann", "Robin", Moment.epoch(), Point { latitude: 0, longitude: 0 }, attachment)
  var state = State {}
  for i in 0..9_999 { state.uploads.put("{i}", upload) }
  check_room_for_upload(state, tx_of("ann"))

  state.uploads.put("last", upload)
  expect check_room_for_upload(state, tx_of("ann")) fails error.Error { status: 403, .. }
  check_room_for_upload(state, tx_of("bo"))
}

test "a member makes at most 50,000 reports, and a moderator any number" {
  var state = State {}
  state.reports_made.put("ann", 49_999)
  count_report(edit state, tx_of("ann"))
  expect count_report(edit state, tx_of("ann")) fails error.Error { status: 403, .. }
  count_report(edit state, tx_of("ann", moderator_role))
  count_report(edit state, tx_of("bo"))
}
