# Notes

## Open questions about the spec
None.

## Rules that must always hold
1. Other members never learn where a protected upload was made more finely than its coarse square:
   not from a reply, a search, a sort, or uploads of their own.
2. One sensitive bird protects its whole outing, from the moment that it's uploaded, reidentified
   or listed, and whether it's a draft or published.
3. Other members can't download a protected file until a moderator has confirmed that very file. A
   confirmation only ever releases the file that it names.
4. A given point always falls in the same square, and that square contains it.
5. Only a moderator can end an outing's protection.
6. Only its uploader or a moderator can change or delete an upload, and only its uploader ever
   replaces its file.
7. An upload or a swap that was accepted isn't lost, even in a crash, and a retry doesn't save it twice.
8. Adding words or letters before or after a listed name of three or more characters never takes its
   protection away.
9. A forum that has an admin is never left without one.
10. Other members never get a draft, its id or its file from any route, page or cursor until its own
    uploader publishes it.
11. A publication is all or nothing, even in a crash, and nobody ever sees it half done.
12. An upload always has one whole file, the old or the new, with that file's own size and media type,
    even after a crash or a broken connection.
13. However much one member reports, others can still download the files that they're shown.

## Other rules
- Two uploads are close if their squares are the same or touch, and their hours in UTC differ by at
  most two, whoever made them. So two hours apart is always close enough, and three hours never is.
  That holds at every latitude, though a square is 6.5 km wide at 54°, and 2 km at 80°. Going by metres
  would let someone home in on a nest by seeing which decoys get blurred.
- An outing is either open or protected, with no grades, and a place isn't protected in itself. A Robin
  at the same nest three hours later is shown exactly, and so is a Hen Harrier two days before its season.
- Publishing goes by what's stored, and doesn't wait for drafts that are still being sent. `POST /uploads`
  isn't held back by any draft. So a Robin is shown exactly until the Hen Harrier beside it is uploaded,
  reidentified or listed.
- An unnamed draft matches no listing, and naming it counts as a reidentification. An empty `species`
  gets 400, as for any upload.
- A member's drafts go with their account, and their published uploads a moment later.
- A season goes by when the bird was seen, so its outing stays protected after the season ends. It
  includes both of its days, in any time zone, and may run over the new year.
- A name's length, for matching a listing, is counted in the letters and digits that are compared.
  So "ʻIo" and "तोता" have two. A Korean syllable counts as the two or three letters that it's made of,
  and æ, œ or þ as two. A name that's given to a bird gets 400 if it comes to over 360. A listing, a
  search or a stored name may come to more.
- A search's `species` is compared in the same way as a listing, but with the whole name.
- A listing is replaced or removed only by its own name, ignoring case, spaces and punctuation. One
  listed name may contain another. A name that differs from a listed one only in vowel signs or other
  separate marks can't be listed beside it (409 `similar_name`). Add its seasons to that listing,
  which protects both.
- A name to be listed goes in the path, with a slash as `%2F`. A control character, or a `.` or `..`
  as a whole part between slashes, gets 400. List the name without it, which protects the same birds.
- An outing remembers every species that was reported in it, by square and hour but not by member.
  That outlasts a deletion, a reidentification and a member's leaving, until a moderator reassesses
  the outing. A listing that's added later applies to those reports too.
- Removing a listing, or narrowing its seasons, at once opens the outings that only it protected.
- Once it's published, a protected upload's species, time and uploader are shown to every member.
  There's no fixed list of species, so that may be "Robin at Mill Farm". Nothing is shown to someone who
  isn't signed in.
- There are no bans or invitations. With a chain of false uploads, a vandal can join many outings and
  blur them all, and with enough accounts can make one that's too large to reassess.
- A blurred upload is found by any area that overlaps its square, and its distance is to the
  square's centre. Uploads at the same distance come in the order in which they were uploaded.
- An upload's time and place can't be edited: delete it and upload again. Its file can be swapped any
  number of times, and of two swaps that overlap, the one that finishes last is kept.
- A confirmation doesn't reveal the stated point, and lasts through a reidentification. A swap ends it,
  even in an open outing, unless the bytes and the media type are the same. An ETag goes by those alone,
  so it's good again if its file is swapped back in. A weak ETag counts as one but never matches, and
  one without its quotes isn't an ETag. A confirmation that repeats an `Idempotency-Key` gets the first
  one's 204 and changes nothing, whatever its `If-Match`.
- The quota of reports doesn't count a moderator's, or a reidentification that makes a bird sensitive
  when it wasn't. Drafts count as uploads, and publishing them counts toward nothing. A swap counts only
  toward the 10 GB.
