# Notes

## Open questions about the spec
- **How close is "close", and whose uploads are linked?** Anyone's, since a companion's photo gives
  a nest away as well as the finder's does. Closeness goes by coarse squares and not by metres.
  Otherwise someone with two accounts could post decoys, see which get blurred, and home in on the
  nest. The price is that an outing reaches 10 to 20 km, and more along a chain of uploads.
- **Does "the strictest protection" mean that there are grades?** The spec names one coarse square,
  so an outing is either open or protected, and one sensitive bird protects all of it.
- **When does protection end?** The spec doesn't say. Here only a moderator can end it. Deleting or
  reidentifying the rare bird doesn't, since those who saw it listed could then read its location
  off the rest of the outing.

## Rules that must always hold
1. Other members never learn where a protected upload was made more finely than its coarse square:
   not from a reply, a search, a sort, or uploads of their own.
2. One sensitive bird protects its whole outing, from the moment that it's uploaded, reidentified
   or listed.
3. Other members can't download a protected file until a moderator has confirmed that very file.
4. A given point always falls in the same square, and that square contains it.
5. Only a moderator can end an outing's protection.
6. Only its uploader or a moderator can change or delete an upload.
7. An upload that was accepted isn't lost, even in a crash, and a retry doesn't save it twice.
