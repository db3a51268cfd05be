import ./image_files { Format, ImageInfo, expect_judged_as, refusal_of, validate }
import ./samples/exif { NumberType, Orientation }
import ./samples/hex { from_hex }
import ./samples/jpeg { exif_header }
import ./samples/png { TextKind, app1_keyword, exif_keyword }

test "an image that viewers would turn is refused, and an upright one isn't" {
  (format, order) = (each(Format.all), each(cursor.ByteOrder.all))
  expect validate(exif.in_file(format, exif.typical(order, 1)))
    == ImageInfo { format, width: 48, height: 27 }
  expect validate(exif.in_file(format, exif.typical(order, each(2..9)))) fails Refusal.turned
}

test "an orientation counts however it's written" {
  (order, kind, orientation) = (each(cursor.ByteOrder.all), each(NumberType.all), each(1..=8))
  tiff = exif.minimal(order, orientation, kind)

  // The byte after "Exif\0" is only padding, so it may be anything.
  oddly_padded = jpeg.with_segments(jpeg.segment(0xe1, from_hex("4578696600ff") + tiff))
  for file in Format.all.map(format => exif.in_file(format, tiff)) + [oddly_padded] {
    expect_judged_as(file, orientation == 1)
  }
}

test "empty Exif data leaves an image upright" {
  format = each(Format.all)
  expect validate(exif.in_file(format, "")).width == 48
  expect validate(exif.in_file(format, exif_header)).width == 48
}

// Each place where a file may keep Exif data.
type Place =
  | usual(Format)
  | text(TextKind, is_app1: Bool, is_upper_case: Bool, is_after_pixels: Bool)
  | between_scans

fn Place.file_with(self, data: [u8]) -> List<u8> {
  match self {
    :usual(format) => exif.in_file(format, data)
    :text(kind, is_app1, is_upper_case, is_after_pixels) => {
      text = png.profile(if is_app1 { concat([exif_header, data]) } else { copy data })
      chunk = png.text_chunk(
        kind,
        if is_app1 { app1_keyword } else { exif_keyword },
        if is_upper_case { text.upper_ascii() } else { text },
      )

      if is_after_pixels {
        png.with_last_chunks(png.gradient, chunk)
      } else {
        png.with_chunks(chunk)
      }
    }
    :between_scans => {
      scan = jpeg.scan_header() + from_hex("12ff0034ffd056")
      jpeg.of_segments(concat([jpeg.frame(0xc2, 48, 27), scan, jpeg.exif_segment(data)]))
    }
  }
}

test "Exif data is judged alike wherever it's kept" (
  place: Place,
  order: cursor.ByteOrder,
  orientation: Orientation,
  other: List<u8>,
  cut_at: u8,
) {
  data = exif.typical(order, orientation, other)
  expect_judged_as(place.file_with(data), orientation == 1)

  cut = data[..Int(cut_at) % data.size]
  expect refusal_of(place.file_with(cut)) == refusal_of(exif.in_file(:png, cut))
}

test "damage to Exif data in any place never causes a panic" (
  place: Place,
  changes: List<(u16, u8)>,
) {
  var file = place.file_with(exif.typical(:big, 1))
  for (at, byte) in changes { file[Int(at) % file.size] = byte }
  _ = validate(file) catch _ {}
}
