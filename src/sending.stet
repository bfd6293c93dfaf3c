// Sends a file as `attachments.send` does, but with its fingerprint as the ETag. The library's ETag
// can't be set or learned, and is a new one when the same file is swapped back in. So a
// confirmation couldn't be checked against it.
//
// That takes `blobs.read`, which isn't part of this kit (see README.md). `out.send_file` would
// accept our ETag, but it needs an open file, and no documented call opens a stored one.
import error
import server/blobs
import server/http { Request, Response }
import ./access { Attachment }
import ./state { database }

pub fn send(request: Request, attachment: Attachment, name: Str, edit out: http.Stream) {
  (blob, tag) = (attachment.file.blob, attachment.fingerprint().tag())
  version = http.Version { tag, size: if may_send_part(request, tag) { blob.size } else { none } }
  verdict = request.check_preconditions(version)
  (from, upto) = match verdict {
    :full => (0, blob.size)
    :partial(first, end) => (first, end)
    :not_modified => return out.send(uncached(verdict.empty_response(version)))
    :precondition_failed => fail error.new(412, "the version doesn't match", code: "bad_condition")
    :unsatisfiable => {
      refusal = error.new(416, "the requested range is outside the resource")
      response = http.coded_errors(request, refusal)
      return out.send(response.header("content-range", "bytes */{blob.size}"))
    }
  }

  head = uncached(download_head(request, attachment.media_type, name))
    .header("accept-ranges", "bytes")
    .header("etag", version.etag())
  out.send_with(head, body => {
    if verdict is :full { body.set_length(upto) } else { body.set_range(from, upto, blob.size) }
    blobs.read(database.upload_folder(), blob, from, upto, chunk => body.add(chunk))
  })
}

// A client that doesn't say which file it has might join parts of two, from either side of a swap.
fn may_send_part(request: Request, tag: Str) -> Bool {
  request.header_bytes("if-range") is not none
    or (request.header_bytes("if-match") is some(etags) and etags.contains(tag))
}

fn uncached(take response: Response) -> Response {
  response.header("cache-control", "private, no-store")
}

// `user_file_download` changes a type that a browser might run, but also drops harmless parameters,
// such as a video's codecs. So a type that it doesn't change is sent as it was given.
fn download_head(request: Request, media_type: Str, name: Str) -> Response {
  safe = http.user_file_download(media_type, name, [])
  safe_type = safe.get_header("content-type") else panic("a download has a type")
  if essence_of(safe_type) != essence_of(media_type) { return safe }
  http.any_type_download(request, media_type, name, [])
}

fn essence_of(media_type: Str) -> Text { media_type.cut(';').0.trim().lower_ascii() }
