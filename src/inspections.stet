// Which file each moderator last downloaded from an upload, until they confirm it. A confirmation
// names only the upload, so this is how it's known to be about a file that has since been swapped.
// A download can't save anything, so a restart forgets all of this.
import ./access { Fingerprint }

pub locked port Inspections = OpenInspections

pub port type OpenInspections { seen: Map<(Text, Text), Fingerprint> = Map() }

pub fn OpenInspections.new() -> OpenInspections { OpenInspections {} }

pub fn OpenInspections.begin(edit self, moderator: Str, upload_id: Str, take file: Fingerprint) {
  @seen[(moderator, upload_id)] = file
}

pub fn OpenInspections.file_seen(self, moderator: Str, upload_id: Str) -> Fingerprint? {
  @seen.get((moderator, upload_id))
}

// Does nothing if they've downloaded another file meanwhile.
pub fn OpenInspections.end(edit self, moderator: Str, upload_id: Str, file: Fingerprint) {
  if @file_seen(moderator, upload_id) == file { _ = @seen.swap_remove((moderator, upload_id)) }
}
