"""Helpers for the scripts that drive the built server at full size, here and in slow/."""
import contextlib, datetime, http.client, json, os, socket, subprocess, sys, tempfile, threading, time
from concurrent.futures import ThreadPoolExecutor
from urllib.parse import quote

UPLOADS_EACH = 10_000
MAX_REPORTS = 50_000  # Making a bird sensitive isn't counted, so a member can make nearly twice this.
PASSWORD = "a long password"

KINDS = """Lesser Greater Common Northern Southern Spotted Black-throated Red-necked White-tailed Little
Great Eurasian Pallid Golden Grey Crested Rüppell's Marsh Wood Rock Long-eared Short-toed Arctic Alpine
Yellow-billed""".split()
RARE = """Harrier Eagle Warbler Owl Falcon Sandpiper Plover Grebe Diver Tern Bunting Finch Pipit Lark
Heron Crake Kite Shrike Swift Petrel""".split()
MANY_LISTED = [f"{kind} {bird}" for kind in KINDS for bird in RARE]

with socket.socket() as probe:
    probe.bind(("127.0.0.1", 0))
    PORT = int(os.environ.get("PORT", probe.getsockname()[1]))


class Server:
    """The program that's named by the script's argument, or else by PROGRAM, with no data at first."""

    def __enter__(self):
        self.folder = tempfile.TemporaryDirectory()
        self.start()
        return self

    def __exit__(self, *_):
        self.kill()
        self.folder.cleanup()

    def start(self):
        program = sys.argv[1] if sys.argv[1:] else os.environ["PROGRAM"]
        settings = {"PORT": str(PORT), "DATA": self.folder.name, "ADMIN_NAME": "boss", "ADMIN_PASSWORD": PASSWORD}
        self.process = subprocess.Popen(
            [program], env=os.environ | settings, stdout=subprocess.PIPE, stderr=subprocess.DEVNULL
        )
        self.process.stdout.readline()

    def kill(self):
        self.process.kill()
        self.process.wait()


worker = threading.local()  # Each of `fill`'s threads keeps a connection open, which is faster.


def connect():
    return http.client.HTTPConnection("127.0.0.1", PORT, timeout=120)


def send(token, method, path, body=None):
    """Returns the reply's status and its bytes."""
    headers = {"authorization": f"Bearer {token}"} if token else {}
    if isinstance(body, dict):
        body, headers["content-type"] = json.dumps(body).encode(), "application/json"
    kept = getattr(worker, "connection", None)
    with contextlib.nullcontext(kept) if kept else contextlib.closing(connect()) as connection:
        connection.request(method, path, body, headers)
        response = connection.getresponse()
        return response.status, response.read()


def call(token, method, path, body=None, status=200):
    got, text = send(token, method, path, body)
    assert got == status, (method, path, got, text)
    return json.loads(text) if text else None


def fill(count, make):
    with ThreadPoolExecutor(16, initializer=lambda: setattr(worker, "connection", connect())) as pool:
        return list(pool.map(make, range(count)))


def timed(label, work):
    began = time.monotonic()
    result = work()
    print(f"{(time.monotonic() - began) * 1000:9.0f} ms  {label}", flush=True)
    return result


def promptly(label, work):
    began = time.monotonic()
    result = timed(label, work)
    assert time.monotonic() - began < 1, f"{label} took over a second"
    return result


def join(name):
    return call(None, "POST", "/join", {"name": name, "password": PASSWORD})["token"]


def admin():
    return call(None, "POST", "/login", {"name": "boss", "password": PASSWORD})["token"]


def upload(token, hour, north=54.15, east=-2.55, species="Robin", status=201, is_draft=False):
    """Sends the file "photo", of a bird that was seen that many hours after 2010 began."""
    at = datetime.datetime(2010, 1, 1) + datetime.timedelta(hours=hour)
    query = f"seen_at={at.isoformat()}Z&latitude={north}&longitude={east}"
    if species:
        query += f"&species={quote(species)}"
    return call(token, "POST", f"/{'drafts' if is_draft else 'uploads'}?{query}", b"photo", status).get("id")


def list_species(token, name, first="01-01", last="12-31"):
    call(token, "PUT", f"/sensitive-species/{quote(name)}", {"seasons": [{"from": first, "to": last}]})


def precision(token, id):
    return call(token, "GET", f"/uploads/{id}")["location"]["precision"]
