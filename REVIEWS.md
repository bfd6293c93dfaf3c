# Reviews

Each review describes the build that it names. Bugs 1 to 4 have since been fixed.

## 2027-01-07, of da2743b

Everything here was seen in the built server. Ann and Bo are members, and Mo is a moderator.
"Hen Harrier" is listed for 04-01 to 07-31. Unless a case says otherwise, a bird is at
54.1234, -2.5678 at 2026-05-10T08:30:00Z.

### Bugs, worst first

**1. A moderator whose download of the new file was refused can still confirm it.**
- Input: Ann uploads a Hen Harrier with the file "clean photo". Mo downloads it, and keeps its `ETag`.
  Ann swaps it for "GPS 54.1234,-2.5678". Mo's client tries to resume the old download, with
  `Range: bytes=5-` and `If-Match:` that ETag, and gets 412 with none of the file. Mo sends
  `PUT /uploads/:id/confirmation`. Bo asks for the file.
- Right answer: 409 `file_changed` for Mo, and 403 `unconfirmed` for Bo. NOTES.md says that Mo gets 409
  "until they download the new one", and rule 3 needs a moderator to confirm that very file. Those are
  the answers if the refused request is left out.
- What it did: Mo got 204, and Bo downloaded "GPS 54.1234,-2.5678", which no moderator had been sent.
  A 304, for `If-None-Match: *`, in place of the 412 does the same.

**2. Other members get 500 for every download from an outing that has many reports.**
- Input: Ann uploads a Robin. Another member makes a draft at the same place and time, and reidentifies
  it 4,000 times, each as a different six-digit number followed by 114 of "ﷺ" (U+FDFA). That's within
  every limit, and takes about two seconds. Bo asks for the Robin's file.
- Or, with plain letters: make the 500 listings of slow/full_size.py, and 50,000 uploads with its
  120-character names, an hour apart at one place. That's the size of outing that README.md reports on.
  Bo asks for the first one's file.
- Right answer: 200 and the file. The outing is open, and README.md says that a file is refused just
  when the point is hidden and the file is unconfirmed.
- What it did: 500 `over_cpu` after 0.26 s, every time, on an idle server. In the second case, taken
  on to 100,000 uploads, `GET /uploads/:id` still showed Bo the `file`, the uploader and the admin could
  download it, and neither a restart nor a confirmation helped. 2,000 reports in the first case, 40,000
  uploads in the second, and 100,000 uploads with ten ordinary names all worked.
- Taking the first case on to one member's 50,000 reports also slowed Bo's plain `GET /uploads`, of that
  one Robin, to 2.8 s. Both faults outlasted that member's leaving, until the outing was reassessed.

### For the owner to decide

These follow README.md or NOTES.md, or are gaps that they name, but each could hurt someone.

- **A repeated confirmation confirms a file that nobody has seen.** Mo downloads "clean photo" and
  confirms it. Ann swaps in "GPS 54.1234,-2.5678". Mo's confirmation is sent again without an
  `Idempotency-Key`, as from a second click or a retry. It gets 204, and Bo downloads the new file. The
  same happens if Mo withdrew the first confirmation before the swap. NOTES.md allows this ("otherwise
  they confirm whichever file is there"), but its open question doesn't count it among rule 3's gaps.
- **So does a confirmation after a restart.** Mo downloads, Ann swaps, the server restarts, and Mo
  confirms. Bo gets the new file. This is NOTES.md's open question. If a confirmation had to name its
  file, that would settle this, the case above and bug 1.
- **Four accounts can slow everyone's list, beyond a moderator's repair.** Each made 50,000 reports
  like bug 2's in one square and hour, which took two minutes in all. `GET /uploads` then took 11 to
  15 s, and 8 of 12 at once got 504. Deleting their uploads didn't help, and reassessing got 413
  `over_memory`, where README.md names only 422. There are no bans.
- **Some ordinary ways to type a listed name leave the nest exact, with no warning.** README.md says
  that accents are ignored, but "Błotniak zbożowy" doesn't protect "Blotniak zbozowy", nor "Havørn"
  "Havorn", nor "Đại bàng" "Dai bang". Nor does "Œdicnème criard" protect "Oedicneme criard",
  "オオタカ" "おおたか", "Black & White Owl" "Black and White Owl", or "Hen Harrier" "Hen Harier".
- **A two-character name loses its protection if anything is added.** That's a whole name in Chinese:
  "朱鹮" doesn't protect "朱鹮 幼鸟" (a juvenile).
- **A nest can be read from another upload.** A Robin at the nest at 11:00 is shown exactly, though the
  Hen Harrier was there at 08:30. So is a Hen Harrier there on 30 March.
- **Or from the name.** "Hen Harrier at 40.1234,3.5678" is shown to Bo in full.
- **Far north, near uploads aren't linked.** With a Hen Harrier at 80.05, 10.09999, a Robin 2 km away at
  80.05, 10.2 at the same time is exact.

### Tried, with nothing wrong

- 600 random uploads and drafts, on squares' edges, the date line, both poles and a season's first and
  last days, against a separate model: protection, locations, order, and 300 paged searches by area,
  half of them sorted by distance. Cursors from another search and another member.
- Four swappers and six downloaders at once, through six kills: every download was one whole file with
  its own media type. A swap that took 90 s, a chunked one, a partial one, and a download resumed with
  `If-Range`. The same bytes in two uploads. A stored file cut short gets 503.
- An `Idempotency-Key` used again with another body, query, route and member.
- Odd media types, names, times and coordinates, through a restart. The log has no query strings.
- Leaving while a draft is being sent, the last admin leaving or demoting themselves, and a moderator
  appointing another.
- Reassessing 100,000 uploads in one outing, which took 5 to 7 s.

## 2027-01-07, second review, of 00d5616

The code is the same as in the review above, so its bugs 1 and 2 are still open, and the numbers go on
from there. The people, the listing and the usual place and time are the same too. Everything here was
seen in the built server.

### Bugs, worst first

**3. An upload that would join two large outings is refused, so its bird protects neither.**
- Input: list "Hen Harrier" for the whole year. Ten members upload 100,000 Robins at one place, two
  hours apart, but with one gap of four hours in the middle. That makes two outings of 50,000. Bo
  uploads a Hen Harrier of five bytes there, in the middle of the gap.
- Right answer: 201, and both outings are protected (rule 2). The upload is within every limit in
  NOTES.md. README.md reports on 100,000 uploads, and limits an outing's size only for reassessing it.
- What it did: 422 `over_cpu` after 0.3 s, on an idle server, with "ask for less at once". So did each
  retry, a draft, the admin's upload, and a try after a restart. The Robin at the nest two hours earlier
  was still shown exactly. Two outings of 40,000 were joined at the third try, and two of 30,000 at the
  first. slow/full_size.py joins two of 25,000, which took 0.22 s here, of the 0.25 s that's allowed.

**4. A member who joined with an email address as their name can never be made a moderator.**
- Input: `POST /join` with the name "jo@example.org". The admin sends `PUT /moderators/jo@example.org`.
- Right answer: 204, and Jo is a moderator. The name was accepted, Jo can log in and upload with it, and
  neither README.md nor NOTES.md limits who can be appointed.
- What it did: 404 `not_found`, as if there were no such member, also with `%40`, with Jo's id and after
  a restart. "Jo @ Minsmere" and "jo@home" got the same, while "@jo" and "jo.example.org" worked. No
  route changes a name, so Jo needs a second account.

### For the owner to decide

These follow README.md or NOTES.md, or are gaps that they name, but each could hurt someone.

- **On a busy day, one rare bird blurs a whole region.** With 1,000 Robins at random over 51 to 54° N,
  3 to 0° W and twelve hours, one Hen Harrier blurred 785 of them, and each of those files then needs a
  moderator. Of 2,000 it blurred 1,971, and of 500 only 6. NOTES.md puts this down only to vandals.
- **Mending one mistake can expose another's nest.** Ann uploads a Hen Harrier and a Robin at the nest,
  and deletes the Hen Harrier. An hour later, in the next square, Bo uploads an "Osprey", which is also
  listed. Mo renames that "Buzzard" and reassesses. Ann's Robin is now exact. `protected_for` did name
  both birds beforehand, but Mo can't have the outing forget just one, and can't undo it.
- **`POST /uploads?…&is_draft=true` publishes at once,** with 201, though `is_draft` is the field that an
  upload is shown with. An unknown name in that query is ignored, where one in a JSON body gets 400.
- **A media type can give a nest away.** Ann sends `image/jpeg; name="nest 54.1234,-2.5678.jpg"`. Mo's
  download has just `image/jpeg`, and Mo confirms it. Bo is then shown all of it in `file.media_type`.
- **A sort by distance can skip or repeat an upload** whose outing is protected between two pages. Take
  four Wrens ten hours apart at 40.06 to 40.09, 3.05, two to a page, from 40.05, 3.05. If the last is
  protected after the first page, it's on neither. One that was near its square's corner came twice.
- **A swap ignores `If-Match`.** Ann's swap with the ETag of a file that she'd since replaced got 204,
  and the newer file was gone.
- **A download goes on after its file is protected.** Bo began one of 90 MB just before the bird was
  reidentified, and got the rest over 81 s. A dismissed moderator's was cut off after 29 s.
- **An admin can't be removed by anyone else.** A second admin gets 403 `outranked` for dismissing the
  first, and no route changes a password. So whoever learns an admin's password sees every nest until
  that admin leaves.
- **Names may look alike.** "mo" and "mо", with a Cyrillic о, can both join, and moderators are appointed
  by name.

### Tried, with nothing wrong

- Data from the builds of 33d18f0 and dc81b63, opened by this one: protection, confirmations, order,
  sessions and idempotency keys. The build from before drafts refuses data that has one.
- A server that's full (`STET_MEMORY=64M`), before and after a restart. Reidentifying, naming a draft and
  listing still protected a nest, and withdrawing a confirmation worked. Uploads got 507, and logins 503.
- Swaps that were gzipped, a form, cut short between chunks, or sent with two media types. Each was
  refused, and left the old file. Eight swaps under stalled downloads, and an upload after 3,000 deletions.
- A member and a moderator with 10,000 uploads each leaving, then a kill, then someone taking the name.
  Taking a departed admin's name, or starting with a member's as `ADMIN_NAME`, gives no role.
- A leap second, fractions of a second before 1970, and odd offsets. A field or a parameter sent twice.
- A cursor whose upload was deleted, through a restart. Paging through 500 listings with the longest
  names, and searching, downloading and reidentifying with 11,000 listings of 50 seasons.
