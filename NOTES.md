# Notes

## Open questions
- **When does a license's day begin?** The spec gives dates but no time zone. Days are counted in UTC, and a license includes its first and last day. So in Los Angeles a license begins on the afternoon before its first day, and in Tokyo it runs into the morning after its last. If a contract means local days, the designer has to enter it a day shorter at that end.
- **Is "the original file" the bytes or a link?** A pick answers with the crop and a link to the untouched file, so a page server needn't download megabytes to lay out a page.
- **Can text cover several areas?** The spec speaks of "the text area", so a slot has at most one.

## Rules that must always hold
1. A crop lies within the image, and has the slot's shape.
2. A crop never cuts through a face or a title: it contains every protected rectangle.
3. Text never covers any part of a protected rectangle.
4. No picture is offered in a country or on a day that it isn't licensed for.
5. No picture is offered that would need enlarging.
6. An episode's own usable artwork always beats its season's, and a season's beats its show's.
7. Only designers change artwork, and an upload that was acknowledged is kept, byte for byte, until one of them deletes it.
