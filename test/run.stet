// Sends the largest allowed file through the built server, and gets it back after a kill. Then it
// does the same with a swap.
import exec
import json { Json }
import settings
import web

data Login is Json { name: Text, password: Text }
data Session is Json { token: Text }
data Location is Json { precision: Text }
data Created is Json { id: Text }
data Upload is Json { location: Location }

const largest_file = 100_000_000
const password = "a long password"

// Starts the server, and waits until it says that it's ready.
fn start() -> exec.Child {
  program = settings.program("PROGRAM") else panic("PROGRAM isn't set")
  options = exec.Start {
    output: :pipe,
    error: :inherit,
    env: [
      exec.Variable { name: "ADMIN_NAME", value: "boss" },
      exec.Variable { name: "ADMIN_PASSWORD", value: password },
    ],
    overrides: exec.any_environment(),
  }

  :started(server) = exec.start(program, options) else panic("the server didn't start")
  if Exec.stream(server, :output)?.next() is none { panic("the server didn't start") }
  server
}

fn enter(url: Url, path: Url, name: Str) -> web.Client {
  var client = web.Client { site: web.site(url), timeout: 120s }
  token = client.post_json<Session>(path, json.encode(Login { name, password })).token
  client.auth = web.bearer_from_secret(copy token, url)
  client
}

fn main() {
  url = settings.url("URL") else panic("URL isn't set")
  var server = start()
  (boss, ann, bo) =
    (enter(url, "/login", "boss"), enter(url, "/join", "ann"), enter(url, "/join", "bo"))
  seasons = `{"seasons":[{"from":"04-01","to":"07-31"}]}`
  _ = boss.request("/sensitive-species/Osprey", web.Request {
    method: "PUT",
    body: :bytes("application/json", seasons),
  })

  photo = List.filled_by(largest_file, i => u8(i % 251))
  created = ann.post(
    "/uploads?species=Osprey&seen_at=2026-05-10T08:30:00Z&latitude=57.24&longitude=-3.69",
    :bytes("image/jpeg", photo),
  )
  id = json.decode<Created>(created.body).id

  _ = exec.stop(server, :kill, 0s)
  server = start()
  if bo.get_json<Upload>("/uploads/{id}").location.precision != "square" {
    panic("the nest is exposed")
  }

  download = web.Request { max_body: largest_file }
  if bo.send("/uploads/{id}/file", download).status() != 403 {
    panic("an unconfirmed file was sent")
  }

  etag = boss.request("/uploads/{id}/file", download).header("etag") else panic("there's no ETag")
  _ = boss.request("/uploads/{id}/confirmation", web.Request {
    method: "PUT",
    headers: [("if-match", etag)],
  })

  if bo.request("/uploads/{id}/file", download).body != photo { panic("the file has changed") }

  crop = photo.reversed()
  _ = ann.request("/uploads/{id}/file", web.Request {
    method: "PUT",
    body: :bytes("image/png", crop),
  })

  _ = exec.stop(server, :kill, 0s)
  server = start()
  if ann.request("/uploads/{id}/file", download).body != crop { panic("the swap was lost") }
  if bo.send("/uploads/{id}/file", download).status() != 403 {
    panic("the old file's confirmation let the new one out")
  }

  if exec.stop(server, :term, 10s) is not :exited(0) { panic("the server didn't stop cleanly") }
}
