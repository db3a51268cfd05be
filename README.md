# Show Artwork Picker

This is an HTTP service that stores a television network's artwork. Designers upload images, and say which parts must stay visible and where and when each may be shown. A page server then asks for a picture to fill a slot on a page. The service picks a licensed image, and a crop that doesn't cut through faces or titles, or put them under the page's text.

## Upload an image and pick it

Build the server and start it, with a token for one designer and one page server:

    stet build
    export DESIGNER_TOKENS=ann:[REDACTED]
    export PAGE_SERVER_TOKENS=web:[REDACTED]
    tmp/main

In another terminal, from this folder, upload a sample image for episode 5 of season 2. It has one protected rectangle, such as a designer would draw around a face.

    curl 127.0.0.1:8080/artwork -H 'Authorization: Bearer [REDACTED]' \
      -F image=@src/samples/gradient.png \
      -F 'details={"show": "harbor", "season": 2, "episode": 5, "width": 48, "height": 27,
        "protected": [{"x": 30, "y": 5, "width": 8, "height": 10}],
        "licenses": [{"countries": ["US", "CA"], "from": "2027-01-01", "through": "2035-12-31"}]}'

Now ask, as a page server, for a 20 by 20 picture whose left half will be under text:

    curl -H 'Authorization: Bearer [REDACTED]' \
      '127.0.0.1:8080/picture?show=harbor&season=2&episode=5&country=US&width=20&height=20&text=0,0,10,20'

    {"id":"…","source":"episode","file":"/artwork/…/file?country=US","media_type":"image/png",
     "width":48,"height":27,"crop":{"x":16,"y":0,"width":27,"height":27}}

In the reply, `file` is the path of the untouched original, and `crop` is the part of it to scale down into the slot. If nothing fits, the reply is 404 with the error `no_picture`.

In the request, `text` is optional, and gives `x,y,width,height` in the slot's pixels. All coordinates start at the top left. Leave out `episode` to upload or pick for a season, and `season` too for a show. A parameter that's misspelled gets 400.

## Which image wins

An image is usable if it's licensed for the country today, and has a crop that needs no enlarging and keeps every protected rectangle whole and clear of the text. An episode's usable artwork beats its season's, which beats its show's.

A subject is one show, season or episode. Among one subject's usable images, the service finds the largest share of an image that a crop keeps without `zoom`. Every image that keeps at least 99% of that share counts as equal, and the newest of those wins. Crops are whole pixels, so rounding can still decide between very small crops, with a side of about 100 pixels or less.

## Settings

`DESIGNER_TOKENS` and `PAGE_SERVER_TOKENS` each hold `name:token` pairs, separated by commas. The server listens on `HOST` and `PORT`, which default to 127.0.0.1 and 8080. It keeps its data in the folder that `DATA` names, which defaults to `data`.

## Routes

| Route | Who | What it does |
|-|-|-|
| `GET /picture` | Both roles | Picks a picture. Leave out `episode`, or `season` too, for a season's or a show's page |
| `GET /artwork/:id/file?country=` | Both roles | Sends the original, or 403 unless it's licensed there today |
| `POST /artwork` | Designers | Stores a PNG, JPEG or WebP |
| `GET /artwork?show=&limit=&from=` | Designers | Lists artwork. Each parameter is optional, but a blank `show` gets 400. `from` takes the last page's `next`, and any other value isn't refused |
| `GET /artwork/:id` | Designers | Shows its details |
| `GET /artwork/:id/original` | Designers | Sends the original, whatever its licenses say |
| `PATCH /artwork/:id` | Designers | Replaces `protected`, `licenses` or both |
| `DELETE /artwork/:id` | Designers | Deletes it and its file |
| `POST /forecast` | Designers | Says what pages will show over a range of days, and why |
| `GET /healthz` | Anyone | Says that the server is up |

The reply to an upload, an edit or `GET /artwork/:id` has an `ETag` for that artwork's details. Send it back as `If-Match` with a `PATCH` or a `DELETE`. If the details have changed in the meantime, the request gets 412 with the error `stale`, and changes nothing. With `If-Match: *`, or without the header, it goes ahead whatever they are.

If a stored file is damaged or deleted on disk, its links get 503. To bring it back, upload the same file again with the artwork's current details.

## Zooming

A crop shows as much of its image as it can, which can leave the people in a thumbnail too small to recognize. For a closer view, add `zoom`, a whole percentage from 100 to 400. Any other value, or a blank one, gets 400. Without it, this crop of the image above would be 27 by 27:

    curl -H 'Authorization: Bearer [REDACTED]' \
      '127.0.0.1:8080/picture?show=harbor&season=2&episode=5&country=US&width=8&height=8&zoom=200'

    {"id":"…","source":"episode","file":"/artwork/…/file?country=US","media_type":"image/png",
     "width":48,"height":27,"crop":{"x":27,"y":3,"width":14,"height":14}}

The image is picked just as it would be without `zoom`, and only `crop` changes. Along the slot's longer side, or its width if it's square, the crop's length is multiplied by 100, divided by `zoom` and rounded up. The other side follows from the slot's shape, and the crop is centered as any other is.

**A page may get less zoom than it asks for, and the reply doesn't say so.** If a crop of that length would cut a protected rectangle, put one under the text or need enlarging, it gets the shortest longer crop that doesn't, which may be the one without `zoom`. Above, `zoom=400` asks for 7 by 7, and gets 10 by 10, since the protected rectangle is 10 high.

## Forecasts

Before a launch, a designer can see what each page will show in each slot and country. This asks about the image above, around the end of its license:

    curl 127.0.0.1:8080/forecast -H 'Authorization: Bearer [REDACTED]' \
      -H 'Content-Type: application/json' \
      -d '{"show": "harbor", "pages": [{"season": 2, "episode": 5}],
        "slots": [{"name": "tile", "width": 20, "height": 20,
                   "text": {"x": 0, "y": 0, "width": 10, "height": 20}}],
        "countries": ["US"], "from": "2035-12-01", "through": "2036-01-31"}'

    {"rows":[{"page":{"season":2,"episode":5},"slot":"tile","country":"US","periods":[
      {"from":"2035-12-01","through":"2035-12-31",
       "picture":{"id":"…","source":"episode","crop":{"x":16,"y":0,"width":27,"height":27}},
       "passed_over":[]},
      {"from":"2036-01-01","through":"2036-01-31","picture":null,
       "passed_over":[{"id":"…","reason":"not_licensed"}]}]}]}

A season's page is `{"season": 2}`, and the show's is `{}`. A slot's `text` and `zoom` are optional, and its name has the form of a show's. `zoom` is a JSON number, as in `"zoom": 200`, and changes only the crops, just as it does for a pick. The countries are those that a new license may name. No page, slot name or country may repeat. The range is in UTC days, includes both ends, and may lie in the past.

There's a row for each combination, ordered by page, then slot, then country, each as given. A new period starts whenever the picture changes, and in a gap `picture` is null. `passed_over` lists every image that was searched in a gap, and otherwise those of a more specific subject than the picture's. The episode's come first, then the season's, then the show's, each newest first. An image gets the first reason that applies:

| Reason | What it means | What a designer can do |
|-|-|-|
| `too_small` | It would need enlarging, even with nothing protected | Upload a larger image, or use a smaller slot |
| `cuts_protected` | No crop of the slot's shape holds all its protected rectangles, even with no text | Upload artwork that's composed for that shape, or amend `protected` if it's drawn too large |
| `under_text` | Every crop that holds them puts one under the text | Move or shrink the text, or upload artwork that leaves room for it |
| `not_licensed` | It has a crop, but no license for that country on those days | Get a license, and add it to the artwork's `licenses` with a `PATCH` |

Mending one reason may reveal a later one, so ask again afterward.

- `"without": ["…"]` treats that artwork of the show as deleted, to see whether deleting it is safe. Nothing is changed.
- `"only_gaps": true` leaves out each row that has a picture every day.

A reply is never cut short. If it would hold over 200,000 periods and `passed_over` entries, the request gets 400 with the error `forecast_too_large`, so ask for less at once.

## What an upload may contain

A license may name the 249 country codes of ISO 3166-1, and `XK` for Kosovo. Any other, such as `UK` for `GB`, gets 400, and `field` names the first such entry.

A file gets 400 with the field `image` if it isn't the size given, is cut short, has no pixel data at all, or has Exif data that rotates or mirrors it, or is too garbled to tell. **Pixels aren't decoded, so damage to them goes unnoticed,** and such a file is accepted and offered. So is one whose rotation is only in XMP.

A PNG's Exif data may be in an `eXIf` chunk, or in a text chunk whose keyword is `Raw profile type exif` or `Raw profile type APP1`. The compressed profiles with those keywords may expand to 16 MiB (16,777,216 bytes) of text in all, and a file that exceeds that gets 400 too.

NOTES.md has the other limits and the finer rules.

## What's proved

The picker is the code that chooses a page's image and crop. For any stored artwork, and any slot, country and day, its answer obeys these rules. They're defined in src/crop_rules.stet and src/pick_rules.stet.

- The crop lies within the image, has the slot's shape to the nearest pixel, and needs no enlarging.
- It contains every protected rectangle, and the text covers no part of one.
- Without `zoom`, or with 100, it's the largest such crop of that image. With more, it's the smallest such crop that's at least as long as the zoom asks.
- No other such crop of its size is centered more nearly on the protected rectangles, or on the image if there are none.
- The image belongs to that episode, its season or its show, and one of its licenses covers both the country and the day.
- If any of that artwork is licensed and has such a crop, a picture is picked. An episode's beats its season's, and a season's beats its show's.
- Among one subject's usable images, the winner is the newest of those that keep at least 99% of the best share, without zoom. The proof takes the greatest id to be the newest. That a later upload gets a greater id is only tested.

For any stored artwork, each row of a forecast obeys these rules, which are defined in src/forecast_rules.stet.

- Its periods are in order, and cover each day of the range once.
- On each day, it has just the image, source and crop that the picker gives for the row's page, slot, zoom and country, and a gap just where the picker gives none.
- In a gap, `passed_over` lists just the images that were searched. Otherwise it lists just those of a more specific subject than the picture's.
- Each reason is the first that applies, and is true of its image on every day of its period.

These things are proved of the routes.

- `GET /picture` asks the picker about the query's own subject, size, text area and country, on the clock's date in UTC, and doesn't tell it the `zoom`. A successful reply describes the image that was picked, with its crop at that zoom and a link for the same country. That the page gets such a reply whenever an image is picked, at any zoom, is only tested.
- `GET /artwork/:id/file` only hands over that artwork's file, and only if it's licensed for the query's country on the clock's date.
- `POST /forecast` can't save anything, and is for staff alone. That only designers count as staff is only tested.
- For `without`, a forecast makes a copy of the artwork that lacks just the ids listed. That its rows come from that copy is only tested.
- No route lets a page server, or a caller who isn't signed in, add, change or delete artwork.
- No route gives stored artwork another format, size or subject, or a file with another SHA-256 hash.
- Whenever a route adds artwork or changes its licenses, every country in them is on the list in src/countries.stet. Older artwork keeps any other codes until then.

The proofs start from a query that's already parsed and a caller whose role is known, and end before the reply is written as JSON or the file is read from disk. So an image may be picked whose file is damaged or missing. The proofs assume that the store's tables and the server library work as documented. They cover the calls that return, and say nothing about how long one takes.

## What's only tested

`stet prove` checks the proofs above, and `stet test --scripts` runs the tests. Everything in this section is tested, and isn't proved.

**Requests and access**
- Requests are parsed correctly, a valid one is accepted, and a name that its route doesn't read is refused.
- Replies have the right JSON and cache headers.
- Each token has the right role. A page server can't read through a designer's routes, and a stranger can only use `/healthz`.
- A list that names a show gives only that show's artwork.

**Stored artwork**
- An upload or an edit stores what was sent, and the next pick is made from what's then stored. The tests compare the server with a plain list, through generated runs of uploads, edits, deletions, restarts and days.
- An upload, an edit or a deletion that was acknowledged survives crashes, power losses and disk faults.
- Simultaneous edits of different details are both kept, and an edit doesn't undo a deletion. If two edits replace the same list without `If-Match`, the later one wins.
- An edit or a deletion that names a tag takes effect only on the details that the tag stood for, even when two arrive at once.
- Repeating an upload brings back a file that was cut short, changed or deleted, even through crashes or when several designers do it at once. A fetch that races with a repeat still gets the file.
- A code is looked up correctly in the list of countries, and an unlisted one gets 400. Older artwork that has such a code still works.

**Image files**
- An image's format, size and rotation are read correctly, and a file that's cut short or has no pixel data is refused.
- The PNG and baseline JPEG samples come from a real encoder. The progressive JPEG, WebP and Exif samples are made by hand.
- Generated Exif data is judged alike in each place where a file may keep it, and however a JPEG's segments divide it.

**Crops and forecasts**
- The crop search, with and without zoom, agrees with trying every rectangle in small images. That checks the definitions that it's proved against.
- A forecast answers what the request asked, from the artwork as it was at one moment.
- It has the right rows in the right order, with or without `only_gaps`.
- A period ends only when the picture changes, and `passed_over` is in order and has no repeats. The tests compare forecasts of generated artwork with a pick on each day.

**Limits**
- The limits in NOTES.md are enforced. But no test fills a designer's 100 GiB or 100,000 files, or sends an upload or a forecast whose body is too large.
- The built server handles the largest upload, its repeat after damage, the largest Exif profile and a pick among 600 images. test/largest.stet runs those.
- That script also gives the server five seconds for each of four large forecasts. One has 9,600 rows, two have 200,000 periods, with and without zoom, and one has a zoom that's slow to find.

## What's checked at run time

On every change, the server checks that the caller's role is exactly a designer's, and that a subject has at most 200 images. It also checks for overflow, and that sizes and coordinates are in range, wherever the compiler hasn't proved that.
