# Notes

## Open questions about the spec
- **How close is "close", and whose uploads are linked?** Anyone's, since a companion's photo gives
  a nest away as well as the finder's does. Closeness goes by coarse squares and not by metres.
  Otherwise someone with two accounts could post decoys, see which get blurred, and home in on the
  nest. The price is that an outing reaches into the neighbouring squares, and further along a chain.
- **Does "the strictest protection" mean that there are grades?** The spec names one coarse square,
  so an outing is either open or protected, and one sensitive bird protects all of it.
- **When does protection end?** The spec doesn't say. Here only a moderator can end it. Deleting or
  reidentifying the rare bird doesn't, since those who saw it listed could then read its location
  off the rest of the outing.
- **What about the time before an outing is protected?** A Robin is shown exactly until the Hen
  Harrier beside it is uploaded, reidentified or listed, and nothing can take back what was seen by
  then. The spec has no delay before an upload is shown, so there's none here.
- **Is there a list of all species?** The spec has none, so a species is free text. "Hen Harrier
  (female)", a misspelling or a Latin name isn't protected by a listing of "Hen Harrier" until
  someone reidentifies it or lists that name too. Nor is the text ever hidden, so "Robin at Mill
  Farm" gives its outing away.
- **Should a known nest be protected outside its outing?** The spec protects outings, in season. So
  a Robin at the same nest three hours later is shown exactly, and so is the Hen Harrier itself two
  days before its season.
- **How is a vandal stopped?** Anyone may join, and nobody can remove another member. With a chain of
  false uploads, one member can join many outings and blur them all. Fifteen accounts can make an
  outing of 150,000 uploads, which is too large to reassess: each try holds up other writers for
  10 s, and then gets 422. The cure would be invitations or bans, which the spec doesn't have.
- **May the last admin leave?** They can, and then nobody can appoint or dismiss a moderator until the
  server is started with a new `ADMIN_NAME`.

## Rules that must always hold
1. Other members never learn where a protected upload was made more finely than its coarse square:
   not from a reply, a search, a sort, or uploads of their own.
2. One sensitive bird protects its whole outing, from the moment that it's uploaded, reidentified
   or listed.
3. Other members can't download a protected file until a moderator has confirmed that very file.
4. A given point always falls in the same square, and that square contains it.
5. Only a moderator can end an outing's protection.
6. Only its uploader or a moderator can change or delete an upload.
7. An upload that was accepted isn't lost, even in a crash, and a retry doesn't save it twice.

## Other rules
- Two uploads are close if their squares are the same or touch, and their hours in UTC differ by at
  most two. So two hours apart is always close enough, and three hours never is.
- Squares get narrower toward the poles: 6.5 km wide at 54°, and 2 km at 80°.
- A season goes by when the bird was seen, so its outing stays protected after the season ends. It
  includes both of its days, in any time zone, and may run over the new year.
- A bird is matched to a listing or a search by its name's letters and digits. Case, accents,
  apostrophes and vowel signs are ignored, so a common bird whose name differs from a listed one
  only in those is protected too.
- A listing is replaced or removed by its own name, ignoring case, spaces and punctuation. A name
  that differs from a listed one only in vowel signs or other separate marks can't be listed beside
  it (409 `similar_name`). Add its seasons to that listing, which protects both.
- A name to be listed goes in the path, with a slash as `%2F`. A control character, or a `.` or `..`
  as a whole part between slashes, gets 400. List the name without it, which protects the same birds.
- An outing remembers every species that was reported in it, by square and hour but not by member.
  That outlasts a deletion, a reidentification and a member's leaving, until a moderator reassesses
  the outing. A listing that's added later applies to those reports too.
- Removing a listing, or narrowing its seasons, at once opens the outings that only it protected.
- A protected upload's species, time and uploader are shown to every member. Nothing is shown to
  someone who isn't signed in, but anyone may join.
- A blurred upload is found by any area that overlaps its square, and its distance is to the
  square's centre. Uploads at the same distance come oldest first.
- An upload's file, time and place can't be edited: delete it and upload again. A confirmation is
  for one file, lasts through a reidentification, and doesn't reveal the stated point.
- Coordinates are rounded to six places. A sighting can't be before 1800, or over a day ahead.
- A file may be of any type, from 1 byte to 100 MB. A member may keep 10,000 uploads and 10 GB, and
  make 50,000 uploads and reidentifications in all. That last limit doesn't count a moderator's, or
  a reidentification that makes a bird sensitive when it wasn't.
