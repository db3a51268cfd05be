# Notes

## Rules that must always hold

### Crops
1. A crop lies within the image, has the slot's shape and needs no enlarging.
2. A crop never cuts through a face or a title. It contains every protected rectangle, and text covers no part of one.

### Picks
3. No picture is offered in a country or on a day that it isn't licensed for.
4. An episode's own usable artwork always beats its season's, and a season's beats its show's.
5. Within a subject, the newest usable image that keeps at least 99% of the best share wins.
6. Zooming never changes which image a page gets, or whether it gets one. A zoom of 100 gives the same answer as no zoom.

### Stored artwork
7. Only designers change artwork.
8. Whenever an upload is acknowledged, new or repeated, its file can be fetched, and is kept byte for byte until a designer deletes it. An id never comes to name other bytes, and repeating a sound upload never makes a fetch fail, unless its `If-Match` names the file's older `ETag`.
9. An edit or a deletion that was acknowledged stays in force, even after a crash.
10. An edit or a deletion that names a tag takes effect only on the details that the tag stood for, even when two arrive at once.
11. No license that's entered names a country outside the list in src/countries.stet.
12. No image is accepted that its Exif data rotates or mirrors, and none is refused for sound Exif data, within the limits, that leaves it upright.
13. A list that names `show` never gives another show's artwork.

### Forecasts
14. For each day, a forecast gives just the image, source and crop that a pick on that day would give from the same artwork with the same zoom, and a gap just where it would give none.
15. Every reason in a forecast is true of its image on every day of its period.
16. A forecast is worked out from the artwork as stored at one moment, and is never cut short.
17. A forecast changes nothing, and only designers can get one.

## Other rules

### Shows, seasons and episodes
- They aren't registered. An episode that has no artwork gets its season's, whether or not it exists.
- A show's name is up to 100 lower-case letters, digits and hyphens. Seasons and episodes are numbered from 0 to 999,999,999.

### Licenses
- License days are UTC days, and a license includes its first and last. If a contract means local days, the designer has to enter it a day shorter at the end that would overrun.
- Artwork with no licenses is kept but never offered.
- The country of a pick or a file link is any two capital letters, and the page server is trusted to name the viewer's. There's no code for the whole world.
- Artwork that's already stored with an unlisted country is still listed and picked for it, and can be deleted or have only `protected` amended. Sending that country again gets 400, even in a repeat of its upload.

### Picks and crops
- A pick is always for today, by the server's clock, and mustn't be cached.
- A slot has at most one text area.
- A protected rectangle has no least size, and may touch the edge of the crop or of the text. For a margin, draw it larger.
- A crop is centered on the smallest box around the protected rectangles, as nearly as it can be.

### Uploads and their files
- An upload has to list `protected`, even if that's empty.
- One byte counts as pixel data, in a PNG's `IDAT`, in any of a JPEG's scans, or after the header of a WebP's `VP8` or `VP8L` chunk, which may be in an animation's frame.
- Exif data that's too garbled to tell is refused with a message that names Exif data. Empty Exif data is accepted, in any format.
- A JPEG's Exif segments are joined, and one that begins with a TIFF header starts another set of Exif data. Every set has to leave the image upright, even one that comes after the first scan.
- A PNG's `Raw profile type APP1` is Exif data if it begins with `Exif` or a TIFF header. A profile of Exif data counts as garbled if it isn't hex of the length that it states, and so does either kind of profile if it can't be decompressed.

### Repeated uploads
- An upload of the same file for the same subject is a repeat. It gets 200 and the stored artwork, which keeps its id, tag and age. If its details differ from the current ones, it gets 409 and changes nothing.
- A repeat's file is checked as any upload's is, though stored artwork is never checked again.
- A repeat that gets 200 replaces the stored file with its own copy, whether or not that was damaged, and the copy counts against the designer who sent it.
- A file has an `ETag` of its own, which a repeat may change. A download that's under way goes on, but a cache fetches the file once more, and a fetch whose `If-Match` names the older tag gets 412.

### Edits and deletions
- Any designer may amend or delete any artwork, and an edit doesn't make it newer. To change its file or subject, upload it anew and delete the old one.
- An artwork's tag changes just when its `protected` or `licenses` does, and comes back if they do. No two pieces of artwork share a tag, and a list of artwork gives none.
- `If-Match` is checked after 401, 403 and 404, and before an edit's body. A weak tag or an empty value never matches, and `*` only counts by itself. An edit or a deletion ignores other `If-` headers.

### Forecast requests
- `without` may repeat an id, and may name artwork of the show that none of the pages searches.
- A forecast that's refused for a repeated entry names the later one, as in `pages[1]`, `slots[1].name` or `countries[1]`. A range that's backward or too long names `through`.

### Parameters and fields
- A JSON field, a query parameter or a part of an upload's form that the route doesn't read gets 400. That includes a parameter that's only there to get past a cache. `/healthz` ignores its query.
- A blank query parameter gets 400, and so does `null` for a forecast's optional field. The exception is a list's `from`, where a blank gives the first page.
- `zoom` is read as a width is, so `200.0` gets 400 in a pick, and counts as 200 in a forecast.

### Limits
- An image may have 30,000 pixels a side, 64 protected rectangles and 50 licenses. A license may name 300 countries, and a subject may have 200 images.
- A body may have 64 MiB for an upload, 256 KiB for an edit and 4 MiB for a forecast.
- A designer may store 100 GiB (then 403) in 100,000 files (then 507).
- A page of a list has up to 50 pieces of artwork, unless `limit` gives another number from 1 to 200.
- A forecast takes 1 to 100 pages, 1 to 20 slots and 1 to 366 days, in at most 10,000 combinations of page, slot and country. Rows that `only_gaps` leaves out don't count toward the limit on its reply.

### Slow requests
- A pick or a forecast gets 504 after 30 s. A forecast finds a crop for every slot of every image that its pages could search, licensed or not, so one over 40,200 images takes about 9 s.
- A huge image is slow to crop if it has many rectangles of a few pixels, under text that comes within a few pixels of the slot's edge. Hundreds of them can make a pick take about 20 s, and cost a forecast that much for each slot. Zooming one has taken up to 117 ms more, even where its crop without zoom is quick to find. A pick pays for one zoom, and a forecast for one in each slot of each image that it shows, so a forecast may get 504 only when it zooms.
- An upload gets 500 after 5 s of CPU time. A contrived PNG profile can take that long without expanding at all, if it's many MiB of empty compressed blocks.
