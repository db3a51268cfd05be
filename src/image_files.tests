import gzip
import ./samples/exif { NumberType, Orientation }
import ./samples/hex { from_hex }
import ./samples/jpeg { exif_header, exif_per_segment }
import ./samples/png { TextKind, app1_keyword, exif_keyword }
import ./samples/webp

test "each kind of file has its format and size read" {
  expect read_header(png.gradient) == Header { format: :png, width: 48, height: 27 }
  expect read_header(jpeg.gradient) == Header { format: :jpeg, width: 48, height: 27 }
  expect read_header(jpeg.progressive) == Header { format: :jpeg, width: 48, height: 27 }
  for chunks in [webp.lossy(), webp.lossless(), webp.extended()] {
    expect read_header(webp.of_chunks(chunks)) == Header { format: :webp, width: 48, height: 27 }
  }
}

test "other files, and those whose headers are cut short, are refused" {
  expect read_header("") fails Refusal.unknown_format
  expect read_header("<svg/>") fails Refusal.unknown_format
  expect read_header(png.gradient[..png.gradient.size - 1]) fails Refusal.damaged
  expect read_header(jpeg.gradient[..100]) fails Refusal.damaged
  expect read_header(webp.of_chunks(webp.lossy())[..25]) fails Refusal.damaged
}

test "a file of any format is refused wherever it's cut, but may have more after its end" {
  // The thumbnail has an end marker of its own.
  with_thumbnail = exif.in_file(:jpeg, exif.typical(:big, 1) + jpeg.gradient)
  samples: List<List<u8>> = [
    png.gradient,
    jpeg.gradient,
    jpeg.progressive,
    with_thumbnail,
    webp.of_chunks(webp.lossy()),
    webp.of_chunks(webp.lossless()),
    webp.of_chunks(webp.extended()),
  ]

  for file in samples {
    for size in 0..file.size { expect read_header(file[..size]) fails }

    // Some cameras put a video or a second picture there.
    expect read_header(concat([file, jpeg.gradient[..100]])) == read_header(file)
  }
}

test "each of JPEG's frame markers gives the size, and no other marker does" {
  // These are SOF0 to SOF15 in table B.1 of ITU T.81, where the gaps are DHT, JPG and DAC.
  frame_markers = from_hex("c0c1c2c3c5c6c7c9cacbcdcecf")
  marker = u8(each(0xc0..0xff))
  file = jpeg.of_segments(jpeg.frame(marker, 30_000, 1080))
  if frame_markers.has(marker) {
    expect read_header(file) == Header { format: :jpeg, width: 30_000, height: 1080 }
  } else {
    expect read_header(file) fails Refusal.damaged
  }
}

test "a JPEG's thumbnail, other metadata and padding don't hide its size" {
  thumbnail = jpeg.exif_segment(exif.typical(:big, 1) + jpeg.gradient)
  file = jpeg.of_segments(concat([
    thumbnail,
    jpeg.xmp_segment(),
    from_hex("ffff"),
    jpeg.frame(0xc2, 1920, 1080),
  ]))
  expect read_header(file) == Header { format: :jpeg, width: 1920, height: 1080 }
}

test "a file with no size, or a JPEG with two, is refused" {
  expect read_header(jpeg.of_segments("")) fails Refusal.damaged
  expect read_header(
    jpeg.of_segments(jpeg.frame(0xc0, 48, 27) + jpeg.frame(0xc0, 96, 54))
  ) fails Refusal.damaged
  expect read_header(concat([
    png.gradient[..8],
    png.gradient[png.header.size..],
  ])) fails Refusal.damaged
  expect read_header(webp.of_chunks("")) fails Refusal.damaged
  expect read_header(webp.of_chunks(webp.chunk("ALPH", "0123456789"))) fails Refusal.damaged
}

test "a large WebP's size is read whole, without the bits beside it" {
  // The first has its scaling bits set, and the second its alpha bit.
  for (name, hex, width, height) in [
    ("VP8 ", "3001009d012affff28e3", 16_383, 9000),
    ("VP8L", "2fffffc918", 16_384, 9000),
    ("VP8X", "000000002f7500272300", 30_000, 9000),
  ] {
    expect read_header(webp.of_chunks(webp.chunk(name, from_hex(hex)) + webp.lossless()))
      == Header { format: :webp, width, height }
  }
}

// What may come between a file's size and its end. Each format has two forms of each.
type Piece = pixels | pixel_header | metadata | filler

fn Piece.bytes(self, format: Format, is_second_form: Bool) -> List<u8> {
  (first, second) = match (format, self) {
    (:png, :pixels) => (png.chunk("IDAT", "x"), copy png.pixels)
    (:png, :pixel_header) => (png.chunk("IDAT", ""), png.chunk("PLTE", "rgb"))
    (:png, :metadata) => (png.chunk("tEXt", "IDAT"), png.chunk("prVw", png.gradient))
    (:png, :filler) => (png.chunk("fiLl", ""), png.chunk("idat", "x"))
    (:jpeg, :pixels) => (jpeg.scan_header() + from_hex("00"), jpeg.scan_header() + from_hex("ff00"))
    (:jpeg, :pixel_header) => (jpeg.scan_header(), jpeg.segment(0xc4, "tables"))
    (:jpeg, :metadata) =>
      (jpeg.segment(0xfe, "comment") + from_hex("00"), jpeg.segment(0xe2, jpeg.gradient))
    (:jpeg, :filler) => (from_hex("ff"), from_hex("ffd0"))
    (:webp, :pixels) => (webp.lossy(), webp.lossless())
    (:webp, :pixel_header) => (
      webp.chunk("VP8 ", from_hex("3001009d012a30001b00")),
      webp.chunk("VP8L", from_hex("2f2f800610")),
    )
    (:webp, :metadata) => (webp.chunk("XMP ", webp.lossy()), webp.chunk("ANIM", "looped"))
    (:webp, :filler) => (webp.chunk("VP8 ", ""), webp.chunk("ALPH", "alpha"))
  }

  if is_second_form { second } else { first }
}

test "a file is accepted just if it has pixel data, whatever else it holds" (
  format: Format,
  pieces: List<(Piece, Bool)>,
  is_animated: Bool,
) {
  middle = pieces.flat_map(((piece, is_second_form)) => piece.bytes(format, is_second_form))
  whole = match format {
    :png => png.of_chunks(middle)
    :jpeg => concat([
      jpeg.start_marker,
      jpeg.frame(0xc2, 48, 27),
      jpeg.scan_header(),
      middle,
      jpeg.end_marker,
    ])
    :webp if is_animated =>
      webp.of_chunks(webp.canvas() + webp.chunk("ANMF", List.filled(16, u8(0)) + middle))
    :webp => webp.of_chunks(webp.canvas() + middle)
  }

  // Pixels that come after the end don't count.
  file = whole + Piece.pixels.bytes(format, false)
  if pieces.any(((piece, _)) => piece is :pixels) {
    expect read_header(file) == Header { format, width: 48, height: 27 }
  } else {
    expect read_header(file) fails Refusal.no_pixels
  }
}

test "a simple WebP that's just a header is refused" {
  file = webp.of_chunks(Piece.pixel_header.bytes(:webp, each(false, true)))
  expect read_header(file) fails Refusal.no_pixels
}

test "damage to a JPEG's pixels goes unnoticed, even if it looks like a marker" {
  var file = copy jpeg.gradient
  file[jpeg.gradient.size - 12] = 0xff
  file[jpeg.gradient.size - 11] = u8(each(0..256))
  expect read_header(file) == read_header(jpeg.gradient)
}

test "an image that viewers would turn is refused, and an upright one isn't" {
  (format, order) = (each(Format.all), each(cursor.ByteOrder.all))
  expect read_header(exif.in_file(format, exif.typical(order, 1)))
    == Header { format, width: 48, height: 27 }
  expect read_header(exif.in_file(format, exif.typical(order, each(2..9)))) fails Refusal.turned
}

test "an orientation that's stored in 32 bits counts too" {
  format = each(Format.all)
  for (upright, turned) in [
    (
      "4d4d002a000000080001011200040000000100000001",
      "4d4d002a000000080001011200040000000100000006",
    ),
    (
      "49492a00080000000100120104000100000001000000",
      "49492a00080000000100120104000100000006000000",
    ),
  ] {
    expect read_header(exif.in_file(format, from_hex(upright))).width == 48
    expect read_header(exif.in_file(format, from_hex(turned))) fails Refusal.turned
  }
}

test "a big-endian orientation that's stored as a signed number counts too" {
  quarter_turn = from_hex("4d4d002a000000080001011200090000000100000006")
  expect read_header(exif.in_file(:jpeg, quarter_turn)) fails Refusal.turned
}

test "an orientation counts however it's written" {
  (order, kind, orientation) = (each(cursor.ByteOrder.all), each(NumberType.all), each(1..=8))
  tiff = exif.minimal(order, orientation, kind)

  // The byte after "Exif\0" is only padding, so it may be anything.
  oddly_padded = jpeg.with_segments(jpeg.segment(0xe1, from_hex("4578696600ff") + tiff))
  for file in Format.all.map(format => exif.in_file(format, tiff)) + [oddly_padded] {
    if orientation == 1 {
      expect read_header(file).width == 48
    } else {
      expect read_header(file) fails Refusal.turned
    }
  }
}

fn expect_judged_as(file: [u8], is_upright: Bool) {
  if is_upright {
    expect read_header(file).width == 48
  } else {
    expect read_header(file) fails Refusal.turned
  }
}

test "Exif data is judged as a whole, however a JPEG's segments divide it" (
  order: cursor.ByteOrder,
  other_size: u16,
  sizes: List<u16>,
  is_upright: Bool,
) {
  data =
    exif.typical(order, if is_upright { 1 } else { 6 }, List.filled(2 * Int(other_size), u8('a')))
  expect_judged_as(jpeg.with_segments(jpeg.exif_segments(data, sizes)), is_upright)
}

test "a JPEG with two sets of Exif data is refused if either turns it" {
  (first, second, order) = (each(1, 6), each(1, 6), each(cursor.ByteOrder.all))

  // The second size makes the data fill a segment exactly.
  sizes = [0, exif_per_segment - exif.typical(order, 1).size, 70_000]
  segments = [(first, each(sizes)), (second, each(sizes))].flat_map(((orientation, size)) => {
    jpeg.exif_segments(exif.typical(order, orientation, List.filled(size, u8(0))))
  })

  expect_judged_as(jpeg.with_segments(segments), first == 1 and second == 1)
}

test "sound Exif data beside garbled data doesn't excuse it" {
  garbled = jpeg.exif_segment(exif.garbled())
  sound = jpeg.exif_segment(exif.typical(:big, 1, List.filled(9000, u8(0))))
  expect read_header(
    jpeg.with_segments(each(garbled + sound, sound + garbled))
  ) fails Refusal.garbled_exif
}

test "Exif data may be split where it happens to look like the start of more" {
  orientation = each(1, 6)
  other = List.filled(exif_per_segment - 8, u8(0)) + exif.garbled()
  data = exif.typical(:little, orientation, other)
  expect_judged_as(jpeg.with_segments(jpeg.exif_segments(data)), orientation == 1)
}

test "empty Exif data leaves an image upright" {
  format = each(Format.all)
  expect read_header(exif.in_file(format, "")).width == 48
  expect read_header(exif.in_file(format, exif_header)).width == 48
}

// Each place where a file may keep Exif data.
type Place =
  | usual(Format)
  | text(TextKind, is_app1: Bool, is_upper_case: Bool, is_after_pixels: Bool)
  | between_scans

fn Place.file_with(self, data: [u8]) -> List<u8> {
  match self {
    :usual(format) => exif.in_file(format, data)
    :text(kind, is_app1, is_upper_case, is_after_pixels) => {
      text = png.profile(if is_app1 { concat([exif_header, data]) } else { copy data })
      chunk = png.text_chunk(
        kind,
        if is_app1 { app1_keyword } else { exif_keyword },
        if is_upper_case { text.upper_ascii() } else { text },
      )

      if is_after_pixels {
        png.with_last_chunks(png.gradient, chunk)
      } else {
        png.with_chunks(chunk)
      }
    }
    :between_scans => {
      scan = jpeg.scan_header() + from_hex("12ff0034ffd056")
      jpeg.of_segments(concat([jpeg.frame(0xc2, 48, 27), scan, jpeg.exif_segment(data)]))
    }
  }
}

fn refusal_of(file: [u8]) -> Refusal? {
  _ = read_header(file) catch refusal { return refusal }
  none
}

test "Exif data is judged alike wherever it's kept" (
  place: Place,
  order: cursor.ByteOrder,
  orientation: Orientation,
  other: List<u8>,
  cut_at: u8,
) {
  data = exif.typical(order, orientation, other)
  expect_judged_as(place.file_with(data), orientation == 1)

  cut = data[..Int(cut_at) % data.size]
  expect refusal_of(place.file_with(cut)) == refusal_of(exif.in_file(:png, cut))
}

test "an APP1 profile that isn't Exif is ignored, as is other text" {
  (kind, turned) = (each(TextKind.all), exif.typical(:big, 6))
  for (keyword, text) in [
    (app1_keyword, png.profile(concat(["http://ns.adobe.com/xap/1.0/", from_hex("00"), turned]))),
    (app1_keyword, "\nAPP1\n      99\n687474703a2"),
    (app1_keyword, "no profile"),
    ("Raw profile type iptc", png.profile(turned)),
    ("Raw profile type exif 2", png.profile(turned)),
    ("Comment", png.profile(turned)),
  ] {
    expect refusal_of(png.with_chunks(png.text_chunk(kind, keyword, text))) is none
  }

  expect refusal_of(png.with_chunks(png.chunk("zTXt", concat(["Comment", from_hex("0000ff")]))))
    is none
  expect refusal_of(png.with_chunks(png.text_chunk(kind, app1_keyword, png.profile(turned))))
    == Refusal.turned
}

test "a profile of Exif data that's garbled is refused" {
  (kind, keyword) = (each(TextKind.all), each(exif_keyword, app1_keyword))
  sound = png.profile(concat([exif_header, exif.typical(:big, 1)]))
  expect refusal_of(png.with_chunks(png.text_chunk(kind, keyword, sound))) is none
  for text in [
    sound.replace("44\n", "45\n"),
    sound.replace("44\n", "43\n"),
    sound.replace("44\n", "{"9".repeat(30)}\n"),
    sound.replace("44\n", "many\n"),
    sound.replace("44\n", ""),
    sound.replace("4d4d", "4d-4d"),
    sound + "0",
  ] {
    expect refusal_of(png.with_chunks(png.text_chunk(kind, keyword, text))) == Refusal.garbled_exif
  }

  packed = gzip.compress(sound, format: :zlib)
  for size in 0..packed.size {
    chunk = png.chunk("zTXt", concat([keyword, from_hex("0000"), packed[..size]]))
    expect refusal_of(png.with_chunks(chunk)) == Refusal.garbled_exif
  }
}

test "a file's compressed profiles may expand to 16 MiB in all, but no more" {
  set_time_limit(2m)
  sound = png.profile(exif.typical(:big, 1))
  half = sound + "\n".repeat((8 << 20) - sound.size)
  full = png.text_chunk(:compressed, exif_keyword, half)
    + png.text_chunk(:international_compressed, app1_keyword, half)
  uncounted =
    png.text_chunk(:plain, exif_keyword, sound) + png.text_chunk(:compressed, "Comment", sound)
  expect refusal_of(png.with_chunks(full + uncounted)) is none

  one_more = png.text_chunk(:compressed, app1_keyword, "x")
  for chunks in [full + one_more, one_more + full] {
    expect refusal_of(png.with_chunks(chunks)) == Refusal.profiles_too_large
  }
}

test "damage never causes a panic" (format: Format, changes: List<(u16, u8)>) {
  var file = exif.in_file(format, exif.typical(:big, 1))
  for (at, byte) in changes { file[Int(at) % file.size] = byte }
  _ = read_header(file) catch _ {}
}

test "damage to Exif data in any place never causes a panic" (
  place: Place,
  changes: List<(u16, u8)>,
) {
  var file = place.file_with(exif.typical(:big, 1))
  for (at, byte) in changes { file[Int(at) % file.size] = byte }
  _ = read_header(file) catch _ {}
}
