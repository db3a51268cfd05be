# Reviews

## 2027-01-07, of 47ee359

Two bugs, both on rare input. I found no wrong pick, crop, zoom or forecast.

### Bugs

**1. Uploading an image again is acknowledged even when the server can no longer send it, and the good copy isn't kept.**

- Input: upload src/samples/gradient.png for episode 5 of season 2, which has usable artwork too. Stop the server, cut that upload's file in the data folder's blobs/ to half its length, and start it. Send the same upload again, as a designer would to mend the broken picture. Deleting the file or changing some of its bytes, as a bad disk or a partial restore might, does the same.
- Right answer: the file can be fetched afterward, or else the upload gets an error. By rule 7 of NOTES.md, an upload that's acknowledged is kept byte for byte.
- What it did: 200, with the old id. That artwork's `file` link and `/original` still got 503, even after a restart. The episode's picks still gave that link, so its page had no picture, though the season's was usable. Deleting the artwork and uploading it anew did work, but nothing in the reply says that's needed.

**2. A PNG whose Exif data rotates it is accepted, if that data is in a text chunk.**

- Input: src/samples/gradient.png, with a `tEXt` or `zTXt` chunk after `IHDR` whose keyword is `Raw profile type exif`. That's how Exif was commonly kept in a PNG before there was an `eXIf` chunk. Its text has orientation 6:

      "\nexif\n      32\n4578696600004d4d002a00000008000101120003000000010006000000000000\n"

- Right answer: 400. NOTES.md says that an upload is refused if its Exif data rotates or mirrors it, and the same Exif data in an `eXIf` chunk is refused. A page server whose image library obeys it would apply the crop to a turned image, and could cut a face.
- What it did: 201 for both kinds of chunk, and a pick then offered the image. I made the files by hand, and didn't try them in a viewer or an image library.

### For the owner to decide

README.md or NOTES.md names each of these gaps. I tried them, and they could hurt a user.

- **A page gets less zoom than it asks for, and isn't told.** This is the open question in NOTES.md, and ordinary artwork meets it. A 3840 by 2160 image with a face at 400, 400, 300, 400 and a title at 2900, 1800, 800, 200 gives a 160 by 90 slot a crop 3300 wide, with `zoom=200` or `zoom=400`. That's a zoom of 116. It keeps the spec's rules, and I think it's the right choice.
- **A file with no pixels can win.** A 45-byte PNG of just `IHDR` and `IEND` got 201, and displaced the episode's good image.
- **An edit without `If-Match` can put back a withdrawn license.** One designer withdrew US, and another sent an older list with CA added. Both got 200, and US picks worked again.
- **License days are UTC days.** A US license that begins on 7 January was offered at 04:42 UTC, which was still 6 January in New York.
- **A pick for `UK` gets 404 `no_picture`,** even with artwork for GB. A page server with that slip just shows no pictures, while a designer who makes it is told.
- **Contrived artwork is slow.** A pick among 600 images of 30,000 pixels a side, with tiny rectangles and text one pixel from the slot's edge, took 21 s. A forecast of 200 such images in 20 slots took 0.2 s without zoom, and got 504 with it. Zooming one took up to 117 ms, where NOTES.md says about 35. Other picks stayed fast meanwhile, and the work stopped at the 504. Of 9,000 picks with random rectangles and text, the slowest took 12 ms.

### What else I tried

All of it was on the built server, and none of it went wrong.

- 21,600 picks and 172,800 forecast days over 300 random shows, compared with a separate model that tries every rectangle. They had text, zoom, `without`, `only_gaps`, edits, deletions and restarts. I also paged through their lists, with show names that begin alike.
- Blank, repeated, misspelled, null and oddly written parameters, fields and form parts, and dates in the years 0 and 9999.
- A stranger and a page server on each route, and HEAD and conditional requests for an unlicensed file.
- At once: 16 repeats of an upload, 16 edits with one tag, 230 uploads to one subject, and 12 uploads of 64 MiB.
- Eight kills while busy, after which all 3,784 acknowledged uploads and deletions stood. A second server on the same data, or one whose journal is cut short, refuses to start.
- One file under two shows with one of them deleted, a deletion during a download, and transfers that took a minute or more.
- 126 PNG and JPEG files from other programs, whole and cut short. I had no real WebP.
- Forecasts of 10,000 rows over 40,200 images, which took 3 to 4 s.
