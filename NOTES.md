# Notes

## Open questions
- Does rule 19 cover a fetch whose `If-Match` names the file's `ETag` from before a repeat? The server library gives each stored copy a tag of its own, so for now that gets 412. Any other fetch gets the file, including one with `If-Range` or `If-None-Match`.

## Rules that must always hold
1. A crop lies within the image, and has the slot's shape.
2. A crop never cuts through a face or a title: it contains every protected rectangle.
3. Text never covers any part of a protected rectangle.
4. No picture is offered in a country or on a day that it isn't licensed for.
5. No picture is offered that would need enlarging.
6. An episode's own usable artwork always beats its season's, and a season's beats its show's.
7. Only designers change artwork, and an upload that was acknowledged is kept, byte for byte, until one of them deletes it.
8. An amendment or a deletion that was acknowledged stays in force, even after a crash.
9. An edit or a deletion that names a tag takes effect only on the details that the tag stood for, even when two arrive at once.
10. No license that's entered names a country outside the list in src/countries.stet.
11. Within a subject, the newest usable image that keeps at least 99% of the best share wins.
12. For each day, a forecast gives just the image, source and crop that a pick on that day would give from the same artwork with the same zoom, and a gap just where it would give none.
13. Every reason in a forecast is true of its image on every day of its period.
14. A forecast changes nothing, and only designers can get one.
15. A forecast is worked out from the artwork as stored at one moment, and is never cut short.
16. Zooming never changes which image a page gets, or whether it gets one.
17. A zoom of 100 gives the same answer as no zoom.
18. Whenever an upload is acknowledged, new or repeated, its file can be fetched, and an id never comes to name other bytes.
19. Repeating a sound upload never makes a fetch of its file fail.
20. A list that names `show` never gives another show's artwork.
21. No image is accepted that its Exif data rotates or mirrors, and none is refused for sound Exif data, within the limits, that leaves it upright.

## Other rules
- Shows, seasons and episodes aren't registered. An episode that has no artwork gets its season's, whether or not it exists.
- A show's name is up to 100 lower-case letters, digits and hyphens. Seasons and episodes are numbered from 0 to 999,999,999.
- The country of a pick or a file link is any two capital letters. There's no code for the whole world.
- Artwork that's already stored with an unlisted country is still listed and picked for it, and can be deleted or have only `protected` amended. Sending that country again gets 400, even in a repeat of its upload.
- License days are UTC days, and a license includes its first and last. If a contract means local days, the designer has to enter it a day shorter at the end that would overrun.
- A pick gives the crop and a link to the untouched original, and not the file's bytes.
- A slot has at most one text area.
- A pick is always for today, by the server's clock, and mustn't be cached. The page server is trusted to name the viewer's country.
- Artwork with no licenses is kept but never offered.
- Amending artwork or repeating its upload doesn't make it newer.
- Without `zoom`, a crop is the largest that's valid. Any crop is centered as nearly as it can be on the smallest box around the protected rectangles, or on the image if there are none.
- `zoom` is read as a width is, so `200.0` gets 400 in a pick, and counts as 200 in a forecast.
- A zoom that would break a rule gives the shortest longer crop that keeps them all, and the reply doesn't say so.
- A crop is never closer than `zoom` asks, even where the text rules out that length and would allow a slightly shorter one.
- A protected rectangle may touch the edge of the crop or of the text. For a margin, draw it larger.
- A protected rectangle has no least size. Beware that hundreds of huge images with many rectangles of a few pixels, under text that comes within a few pixels of the slot's edge, can make a pick take 18 s. After 30 s it gets 504.
- Zooming such an image can take about 35 ms more, even where its crop without zoom is quick to find. A pick pays that once, and a forecast once for each slot of each image that it shows, so a forecast that shows hundreds of them may get 504 only when it zooms.
- An upload has to list `protected`, even if that's empty.
- An upload is refused if its file's size isn't the one given, if the file is cut short or has no pixel data, or if its Exif data rotates or mirrors it. Artwork that's already stored isn't checked again, but a repeat of its upload is.
- Exif data that's too garbled to tell is refused, with a message that names Exif data. Empty Exif data is accepted, in any format.
- A JPEG's Exif segments are joined, and one that begins with a TIFF header starts another set of Exif data. Every set has to leave the image upright, even one that comes after the first scan.
- A PNG's `Raw profile type APP1` is Exif data if it begins with `Exif` or a TIFF header. A profile of Exif data counts as garbled if it isn't hex of the length that it states, and so does either kind of profile if it can't be decompressed.
- An upload gets 500 after 5 s of CPU time. A contrived profile can take that long without expanding at all, if it's many MiB of empty compressed blocks.
- A rotation that's only in XMP isn't checked.
- One byte counts as pixel data, in a PNG's `IDAT`, in any of a JPEG's scans, or after the header of a WebP's `VP8` or `VP8L` chunk, which may be in an animation's frame.
- Uploading the same file for the same subject again returns the stored artwork with 200, or 409 if the details differ from its current ones. A 409 changes nothing.
- A repeat that gets 200 replaces the stored file with its own copy, whether or not that was damaged, and the artwork keeps its id, tag and age. The copy counts against the designer who sent it.
- A file has an `ETag` of its own, which a repeat does change. A download that's under way goes on, but a cache fetches the file once more.
- Any designer may amend or delete any artwork. To change its file or subject, upload it anew and delete the old one.
- An artwork's tag changes just when its `protected` or `licenses` does, and comes back if they do. No two pieces of artwork share a tag, and a list of artwork gives none.
- `If-Match` is checked after 401, 403 and 404, and before an edit's body. A weak tag or an empty value never matches, and `*` only counts by itself. An edit or a deletion ignores other `If-` headers.
- A blank query parameter gets 400, except a list's `from`, which gives the first page. A `from` that no list gave isn't refused.
- A JSON field, a query parameter or a part of an upload's form that the route doesn't read is refused with 400. That includes a parameter that's only there to get past a cache. `/healthz` ignores its query.
- The limits are 30,000 pixels a side, 64 MiB an upload, 256 KiB an edit's body, 64 protected rectangles and 50 licenses an image, 300 countries a license, and 200 images a subject. A designer may store 100 GiB (then 403) in 100,000 files (then 507).
- A forecast takes 1 to 100 pages, 1 to 20 slots and 1 to 366 days, in at most 10,000 combinations of page, slot and country, and a body of 4 MiB. Its reply holds at most 200,000 periods and `passed_over` entries, and rows that `only_gaps` leaves out don't count.
- A forecast refuses `null` for an optional field, as a pick refuses a blank parameter.
- A forecast's `without` may repeat an id, and may name artwork of the show that none of its pages searches.
- A forecast that's refused for a repeat names the later entry, as in `pages[1]`, `slots[1].name` or `countries[1]`. A range that's backward or too long names `through`.
- A forecast finds a crop for every slot of every image that its pages could search, licensed or not. One over 40,200 images takes about 9 s, and artwork that makes a pick slow costs that time for each slot. After 30 s it gets 504.
