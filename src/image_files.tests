import ./samples/exif
import ./samples/hex { from_hex }
import ./samples/jpeg
import ./samples/png
import ./samples/webp

pub fn refusal_of(file: [u8]) -> Refusal? {
  _ = validate(file) catch refusal { return refusal }
  none
}

pub fn expect_judged_as(file: [u8], is_upright: Bool) {
  if is_upright {
    expect validate(file).width == 48
  } else {
    expect validate(file) fails Refusal.turned
  }
}

test "each kind of file has its format and size read" {
  expect validate(png.gradient) == ImageInfo { format: :png, width: 48, height: 27 }
  expect validate(jpeg.gradient) == ImageInfo { format: :jpeg, width: 48, height: 27 }
  expect validate(jpeg.progressive) == ImageInfo { format: :jpeg, width: 48, height: 27 }
  for chunks in [webp.lossy(), webp.lossless(), webp.extended()] {
    expect validate(webp.of_chunks(chunks)) == ImageInfo { format: :webp, width: 48, height: 27 }
  }
}

test "other files, and those whose headers are cut short, are refused" {
  expect validate("") fails Refusal.unknown_format
  expect validate("<svg/>") fails Refusal.unknown_format
  expect validate(png.gradient[..png.gradient.size - 1]) fails Refusal.damaged
  expect validate(jpeg.gradient[..100]) fails Refusal.damaged
  expect validate(webp.of_chunks(webp.lossy())[..25]) fails Refusal.damaged
}

test "a file of any format is refused wherever it's cut, but may have more after its end" {
  // The thumbnail has an end marker of its own.
  with_thumbnail = exif.in_file(:jpeg, exif.typical(:big, 1) + jpeg.gradient)
  samples: List<List<u8>> = [
    png.gradient,
    jpeg.gradient,
    jpeg.progressive,
    with_thumbnail,
    webp.of_chunks(webp.lossy()),
    webp.of_chunks(webp.lossless()),
    webp.of_chunks(webp.extended()),
  ]

  for file in samples {
    for size in 0..file.size { expect validate(file[..size]) fails }

    // Some cameras put a video or a second picture there.
    expect validate(concat([file, jpeg.gradient[..100]])) == validate(file)
  }
}

test "each of JPEG's frame markers gives the size, and no other marker does" {
  // These are SOF0 to SOF15 in table B.1 of ITU T.81, where the gaps are DHT, JPG and DAC.
  frame_markers = from_hex("c0c1c2c3c5c6c7c9cacbcdcecf")
  marker = u8(each(0xc0..0xff))
  file = jpeg.of_segments(jpeg.frame(marker, 30_000, 1080))
  if frame_markers.has(marker) {
    expect validate(file) == ImageInfo { format: :jpeg, width: 30_000, height: 1080 }
  } else {
    expect validate(file) fails Refusal.damaged
  }
}

test "a JPEG's thumbnail, other metadata and padding don't hide its size" {
  thumbnail = jpeg.exif_segment(exif.typical(:big, 1) + jpeg.gradient)
  file = jpeg.of_segments(concat([
    thumbnail,
    jpeg.xmp_segment(),
    from_hex("ffff"),
    jpeg.frame(0xc2, 1920, 1080),
  ]))
  expect validate(file) == ImageInfo { format: :jpeg, width: 1920, height: 1080 }
}

test "a file with no size, or a JPEG with two, is refused" {
  expect validate(jpeg.of_segments("")) fails Refusal.damaged
  expect validate(
    jpeg.of_segments(jpeg.frame(0xc0, 48, 27) + jpeg.frame(0xc0, 96, 54))
  ) fails Refusal.damaged
  expect validate(concat([
    png.gradient[..8],
    png.gradient[png.header.size..],
  ])) fails Refusal.damaged
  expect validate(webp.of_chunks("")) fails Refusal.damaged
  expect validate(webp.of_chunks(webp.chunk("ALPH", "0123456789"))) fails Refusal.damaged
}

test "a large WebP's size is read whole, without the bits beside it" {
  // The first has its scaling bits set, and the second its alpha bit.
  for (name, hex, width, height) in [
    ("VP8 ", "3001009d012affff28e3", 16_383, 9000),
    ("VP8L", "2fffffc918", 16_384, 9000),
    ("VP8X", "000000002f7500272300", 30_000, 9000),
  ] {
    expect validate(webp.of_chunks(webp.chunk(name, from_hex(hex)) + webp.lossless()))
      == ImageInfo { format: :webp, width, height }
  }
}

// What may come between a file's size and its end. Each format has two forms of each.
type Piece = pixels | pixel_header | metadata | filler

fn Piece.bytes(self, format: Format, is_second_form: Bool) -> List<u8> {
  (first, second) = match (format, self) {
    (:png, :pixels) => (png.chunk("IDAT", "x"), copy png.pixels)
    (:png, :pixel_header) => (png.chunk("IDAT", ""), png.chunk("PLTE", "rgb"))
    (:png, :metadata) => (png.chunk("tEXt", "IDAT"), png.chunk("prVw", png.gradient))
    (:png, :filler) => (png.chunk("fiLl", ""), png.chunk("idat", "x"))
    (:jpeg, :pixels) => (jpeg.scan_header() + from_hex("00"), jpeg.scan_header() + from_hex("ff00"))
    (:jpeg, :pixel_header) => (jpeg.scan_header(), jpeg.segment(0xc4, "tables"))
    (:jpeg, :metadata) =>
      (jpeg.segment(0xfe, "comment") + from_hex("00"), jpeg.segment(0xe2, jpeg.gradient))
    (:jpeg, :filler) => (from_hex("ff"), from_hex("ffd0"))
    (:webp, :pixels) => (webp.lossy(), webp.lossless())
    (:webp, :pixel_header) => (
      webp.chunk("VP8 ", from_hex("3001009d012a30001b00")),
      webp.chunk("VP8L", from_hex("2f2f800610")),
    )
    (:webp, :metadata) => (webp.chunk("XMP ", webp.lossy()), webp.chunk("ANIM", "looped"))
    (:webp, :filler) => (webp.chunk("VP8 ", ""), webp.chunk("ALPH", "alpha"))
  }

  if is_second_form { second } else { first }
}

test "a file is accepted just if it has pixel data, whatever else it holds" (
  format: Format,
  pieces: List<(Piece, Bool)>,
  is_animated: Bool,
) {
  middle = pieces.flat_map(((piece, is_second_form)) => piece.bytes(format, is_second_form))
  whole = match format {
    :png => png.of_chunks(middle)
    :jpeg => concat([
      jpeg.start_marker,
      jpeg.frame(0xc2, 48, 27),
      jpeg.scan_header(),
      middle,
      jpeg.end_marker,
    ])
    :webp if is_animated =>
      webp.of_chunks(webp.canvas() + webp.chunk("ANMF", List.filled(16, u8(0)) + middle))
    :webp => webp.of_chunks(webp.canvas() + middle)
  }

  // Pixels that come after the end don't count.
  file = whole + Piece.pixels.bytes(format, false)
  if pieces.any(((piece, _)) => piece is :pixels) {
    expect validate(file) == ImageInfo { format, width: 48, height: 27 }
  } else {
    expect validate(file) fails Refusal.no_pixels
  }
}

test "a simple WebP that's just a header is refused" {
  file = webp.of_chunks(Piece.pixel_header.bytes(:webp, each(false, true)))
  expect validate(file) fails Refusal.no_pixels
}

test "damage to a JPEG's pixels goes unnoticed, even if it looks like a marker" {
  var file = copy jpeg.gradient
  file[jpeg.gradient.size - 12] = 0xff
  file[jpeg.gradient.size - 11] = u8(each(0..256))
  expect validate(file) == validate(jpeg.gradient)
}

test "damage never causes a panic" (format: Format, changes: List<(u16, u8)>) {
  var file = exif.in_file(format, exif.typical(:big, 1))
  for (at, byte) in changes { file[Int(at) % file.size] = byte }
  _ = validate(file) catch _ {}
}
