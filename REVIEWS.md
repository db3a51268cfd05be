# Reviews

## 2027-01-07, of 47ee359

Two bugs, both on rare input. I found no wrong pick, crop, zoom or forecast.

### Bugs

**1. Uploading an image again is acknowledged even when the server can no longer send it, and the good copy isn't kept.**

- Input: upload src/samples/gradient.png for episode 5 of season 2, which has usable artwork too. Stop the server, cut that upload's file in the data folder's blobs/ to half its length, and start it. Send the same upload again, as a designer would to mend the broken picture. Deleting the file or changing some of its bytes, as a bad disk or a partial restore might, does the same.
- Right answer: the file can be fetched afterward, or else the upload gets an error. By rule 7 of NOTES.md, an upload that's acknowledged is kept byte for byte.
- What it did: 200, with the old id. That artwork's `file` link and `/original` still got 503, even after a restart. The episode's picks still gave that link, so its page had no picture, though the season's was usable. Deleting the artwork and uploading it anew did work, but nothing in the reply says that's needed.

**2. A PNG whose Exif data rotates it is accepted, if that data is in a text chunk.**

- Input: src/samples/gradient.png, with a `tEXt` or `zTXt` chunk after `IHDR` whose keyword is `Raw profile type exif`. That's how Exif was commonly kept in a PNG before there was an `eXIf` chunk. Its text has orientation 6:

      "\nexif\n      32\n4578696600004d4d002a00000008000101120003000000010006000000000000\n"

- Right answer: 400. NOTES.md says that an upload is refused if its Exif data rotates or mirrors it, and the same Exif data in an `eXIf` chunk is refused. A page server whose image library obeys it would apply the crop to a turned image, and could cut a face.
- What it did: 201 for both kinds of chunk, and a pick then offered the image. I made the files by hand, and didn't try them in a viewer or an image library.

### For the owner to decide

README.md or NOTES.md names each of these gaps. I tried them, and they could hurt a user.

- **A page gets less zoom than it asks for, and isn't told.** This is the open question in NOTES.md, and ordinary artwork meets it. A 3840 by 2160 image with a face at 400, 400, 300, 400 and a title at 2900, 1800, 800, 200 gives a 160 by 90 slot a crop 3300 wide, with `zoom=200` or `zoom=400`. That's a zoom of 116. It keeps the spec's rules, and I think it's the right choice.
- **A file with no pixels can win.** A 45-byte PNG of just `IHDR` and `IEND` got 201, and displaced the episode's good image.
- **An edit without `If-Match` can put back a withdrawn license.** One designer withdrew US, and another sent an older list with CA added. Both got 200, and US picks worked again.
- **License days are UTC days.** A US license that begins on 7 January was offered at 04:42 UTC, which was still 6 January in New York.
- **A pick for `UK` gets 404 `no_picture`,** even with artwork for GB. A page server with that slip just shows no pictures, while a designer who makes it is told.
- **Contrived artwork is slow.** A pick among 600 images of 30,000 pixels a side, with tiny rectangles and text one pixel from the slot's edge, took 21 s. A forecast of 200 such images in 20 slots took 0.2 s without zoom, and got 504 with it. Zooming one took up to 117 ms, where NOTES.md says about 35. Other picks stayed fast meanwhile, and the work stopped at the 504. Of 9,000 picks with random rectangles and text, the slowest took 12 ms.

### What else I tried

All of it was on the built server, and none of it went wrong.

- 21,600 picks and 172,800 forecast days over 300 random shows, compared with a separate model that tries every rectangle. They had text, zoom, `without`, `only_gaps`, edits, deletions and restarts. I also paged through their lists, with show names that begin alike.
- Blank, repeated, misspelled, null and oddly written parameters, fields and form parts, and dates in the years 0 and 9999.
- A stranger and a page server on each route, and HEAD and conditional requests for an unlicensed file.
- At once: 16 repeats of an upload, 16 edits with one tag, 230 uploads to one subject, and 12 uploads of 64 MiB.
- Eight kills while busy, after which all 3,784 acknowledged uploads and deletions stood. A second server on the same data, or one whose journal is cut short, refuses to start.
- One file under two shows with one of them deleted, a deletion during a download, and transfers that took a minute or more.
- 126 PNG and JPEG files from other programs, whole and cut short. I had no real WebP.
- Forecasts of 10,000 rows over 40,200 images, which took 3 to 4 s.

## 2027-01-07, of d5de4ed

A second look at the same code, where the review above didn't look. One small bug, on rare input. I found no lost data and no wrong pick. I didn't retry the two bugs above, and the code hasn't changed since.

### Bugs

**1. A whole, upright JPEG is refused as damaged, if its Exif data fills more than one segment.**

- Input: src/samples/gradient.jpg, with two APP1 segments after its first two bytes, uploaded as 48 by 27. Each begins `Exif\0\0`. Between them they hold one TIFF block, split after 65,527 bytes, with a 70,000-byte `ImageDescription` and orientation 1. A segment holds under 64 KiB, and Photoshop and ExifTool are known to split larger Exif data in this way.
- Right answer: 201. The file has the size given, isn't cut short, and isn't rotated or mirrored, which are the grounds for refusal in NOTES.md. libjpeg and Go's decoder both read it without a warning, to the same pixels as the sample. With a 60,000-byte description in one segment, it gets 201.
- What it did: 400, `image: is damaged`, which doesn't tell the designer that the metadata is the trouble. So did the sample with one empty Exif segment, `ff e1 00 08 45 78 69 66 00 00`, which both decoders also read. I made the files by hand, and had none from Photoshop or ExifTool.

### For the owner to decide

None of these breaks a written rule, but each could hurt a user.

- **A blank `show` lists every show.** `GET /artwork?show=` gets 200 with all the artwork, though a pick refuses a blank parameter. A script that lists a show's artwork and deletes it would delete every show's if its variable were empty. Also, a `from` that's junk gives the first page, and no error.
- **A rotation that's only in XMP is accepted.** A JPEG with `tiff:Orientation="6"` and no Exif data got 201. NOTES.md only promises to check Exif data. It matters if a page server's image library obeys XMP.
- **A JPEG that's cut short is accepted if another follows it.** The first 2,000 bytes of one, and then a whole one, got 201. NOTES.md names this gap: pixels aren't decoded.
- **An edit within the limits of NOTES.md can get 413.** One with 50 licenses of 250 countries is 281,626 bytes when its JSON is indented by four spaces. It works when indented by two. NOTES.md doesn't give an edit's limit of 256 KiB.
- **Picks among the largest details take much memory.** With 600 images that each have 64 rectangles and 50 licenses of 300 countries, a pick took 0.26 s. Then 32 at once all got 200, but took the server from 0.7 GB to 3.3 GB.

### What else I tried

All of it was on the built server, and none of it went wrong.

- 24 WebP files from libwebp (lossy, lossless and with alpha, up to 16,383 pixels a side) and 96 JPEGs from libjpeg (progressive, arithmetic, CMYK and with restart markers). Each came back byte for byte, and was refused with a wrong size. So were 1,200 copies that were cut short. I also tried each Exif orientation in a WebP.
- Up to 40 forecasts at once, of about 10,000 rows over 40,000 images, and forecasts on a server that was busy with picks. All got 200, as did 1.7 million picks, of which the slowest took 144 ms.
- Paging through 40,840 images, and paging while deleting each page. A page may be shorter than `limit`, but none was missed or repeated.
- Data written by the first version (868ee9a), with licenses for `UK`. Its details and files were all kept, and a new upload beat the old ones.
- Writes that fail, under a limit on file size. Uploads got 507, picks went on, and all 2,275 acknowledged uploads stood after a restart. So did 1,189 across three stops by SIGTERM while busy.
- A data folder that's reached through a link, which works, or replaced while in use, after which an upload gets 503. If blobs/ is a link out of the folder, the server refuses to start, and says why.
- Uploads that are dropped midway or have a part twice, and artwork whose designer's token was removed.
- 1,200 grants and withdrawals of a license by eight callers at once. The very next pick and file request obeyed each.
- `Range` and `If-Range`, and odd edits, content types and request targets. An edit that's repeated with its `Idempotency-Key` gets the first reply again, and changes nothing.
