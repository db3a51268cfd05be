import codec
import gzip

// Every sample is 48 by 27. These two were written by Go's encoders.
const png: [u8] = embed "samples/gradient.png"
const jpeg: [u8] = embed "samples/gradient.jpg"

// This was put together by hand, with two scans, and Go's decoder reads it.
const progressive_jpeg: [u8] = embed "samples/gray_progressive.jpg"

const exif_header: [u8] = ['E', 'x', 'i', 'f', 0, 0]

fn from_hex(hex: Str) -> List<u8> { codec.from_hex(hex) else panic("that isn't hex") }

// The WebP samples are written by hand, with one byte of pixels.
fn webp(chunks: [u8]) -> List<u8> {
  concat(["RIFF", u32(chunks.size + 4).le_bytes(), "WEBP", chunks])
}

fn webp_chunk(name: Str, data: [u8]) -> List<u8> {
  concat([name, u32(data.size).le_bytes(), data, List.filled(data.size % 2, u8(0))])
}

fn lossy() -> List<u8> { webp_chunk("VP8 ", from_hex("3001009d012a30001b0000")) }
fn lossless() -> List<u8> { webp_chunk("VP8L", from_hex("2f2f80061000")) }

fn canvas() -> List<u8> { webp_chunk("VP8X", from_hex("080000002f00001a0000")) }
fn extended() -> List<u8> { canvas() + lossless() }

test "each kind of file has its format and size read" {
  expect read_header(png) == Header { format: :png, width: 48, height: 27 }
  expect read_header(jpeg) == Header { format: :jpeg, width: 48, height: 27 }
  expect read_header(progressive_jpeg) == Header { format: :jpeg, width: 48, height: 27 }
  for chunks in [lossy(), lossless(), extended()] {
    expect read_header(webp(chunks)) == Header { format: :webp, width: 48, height: 27 }
  }
}

test "other files, and those whose headers are cut short, are refused" {
  expect read_header("") fails Refusal.unknown_format
  expect read_header("<svg/>") fails Refusal.unknown_format
  expect read_header(png[..png.size - 1]) fails Refusal.damaged
  expect read_header(jpeg[..100]) fails Refusal.damaged
  expect read_header(webp(lossy())[..25]) fails Refusal.damaged
}

test "a file of any format is refused wherever it's cut, but may have more after its end" {
  // The thumbnail has an end marker of its own.
  with_thumbnail = with_exif(:jpeg, exif(:big, 1) + jpeg)
  samples: List<List<u8>> = [
    png,
    jpeg,
    progressive_jpeg,
    with_thumbnail,
    webp(lossy()),
    webp(lossless()),
    webp(extended()),
  ]

  for file in samples {
    for size in 0..file.size { expect read_header(file[..size]) fails }

    // Some cameras put a video or a second picture there.
    expect read_header(concat([file, jpeg[..100]])) == read_header(file)
  }
}

fn segment(marker: u8, data: [u8]) -> List<u8> {
  start: [u8] = [0xff, marker]
  concat([start, u16(data.size + 2).be_bytes(), data])
}

fn frame(marker: u8, width: u16, height: u16) -> List<u8> {
  segment(marker, concat([
    from_hex("08"),
    height.be_bytes(),
    width.be_bytes(),
    from_hex("01011100"),
  ]))
}

// A JPEG with these headers, and one byte of pixels.
fn jpeg_of(segments: [u8]) -> List<u8> {
  concat([jpeg[..2], segments, scan_header(), from_hex("00ffd9")])
}

test "each of JPEG's frame markers gives the size, and no other marker does" {
  // These are SOF0 to SOF15 in table B.1 of ITU T.81, where the gaps are DHT, JPG and DAC.
  frame_markers = from_hex("c0c1c2c3c5c6c7c9cacbcdcecf")
  marker = u8(each(0xc0..0xff))
  file = jpeg_of(frame(marker, 30_000, 1080))
  if frame_markers.has(marker) {
    expect read_header(file) == Header { format: :jpeg, width: 30_000, height: 1080 }
  } else {
    expect read_header(file) fails Refusal.damaged
  }
}

test "a JPEG's thumbnail, other metadata and padding don't hide its size" {
  thumbnail = segment(0xe1, concat([exif_header, exif(:big, 1), jpeg]))
  xmp = segment(0xe1, "http://ns.adobe.com/xap/1.0/")
  file = jpeg_of(concat([thumbnail, xmp, from_hex("ffff"), frame(0xc2, 1920, 1080)]))
  expect read_header(file) == Header { format: :jpeg, width: 1920, height: 1080 }
}

test "a file with no size, or a JPEG with two, is refused" {
  expect read_header(jpeg_of("")) fails Refusal.damaged
  expect read_header(jpeg_of(frame(0xc0, 48, 27) + frame(0xc0, 96, 54))) fails Refusal.damaged
  expect read_header(concat([png[..8], png[33..]])) fails Refusal.damaged
  expect read_header(webp("")) fails Refusal.damaged
  expect read_header(webp(webp_chunk("ALPH", "0123456789"))) fails Refusal.damaged
}

test "a large WebP's size is read whole, without the bits beside it" {
  // The first has its scaling bits set, and the second its alpha bit.
  for (name, hex, width, height) in [
    ("VP8 ", "3001009d012affff28e3", 16_383, 9000),
    ("VP8L", "2fffffc918", 16_384, 9000),
    ("VP8X", "000000002f7500272300", 30_000, 9000),
  ] {
    expect read_header(webp(webp_chunk(name, from_hex(hex)) + lossless()))
      == Header { format: :webp, width, height }
  }
}

fn png_chunk(name: Str, data: [u8]) -> List<u8> {
  concat([u32(data.size).be_bytes(), name, data, "crc "])
}

fn scan_header() -> List<u8> { segment(0xda, from_hex("010100003f00")) }

// What may come between a file's size and its end. Each format has two forms of each.
type Piece = pixels | pixel_header | metadata | filler

fn Piece.bytes(self, format: Format, is_second_form: Bool) -> List<u8> {
  (first, second) = match (format, self) {
    (:png, :pixels) => (png_chunk("IDAT", "x"), copy png[33..png.size - 12])
    (:png, :pixel_header) => (png_chunk("IDAT", ""), png_chunk("PLTE", "rgb"))
    (:png, :metadata) => (png_chunk("tEXt", "IDAT"), png_chunk("prVw", png))
    (:png, :filler) => (png_chunk("fiLl", ""), png_chunk("idat", "x"))
    (:jpeg, :pixels) => (scan_header() + from_hex("00"), scan_header() + from_hex("ff00"))
    (:jpeg, :pixel_header) => (scan_header(), segment(0xc4, "tables"))
    (:jpeg, :metadata) => (segment(0xfe, "comment") + from_hex("00"), segment(0xe2, jpeg))
    (:jpeg, :filler) => (from_hex("ff"), from_hex("ffd0"))
    (:webp, :pixels) => (lossy(), lossless())
    (:webp, :pixel_header) => (
      webp_chunk("VP8 ", from_hex("3001009d012a30001b00")),
      webp_chunk("VP8L", from_hex("2f2f800610")),
    )
    (:webp, :metadata) => (webp_chunk("XMP ", lossy()), webp_chunk("ANIM", "looped"))
    (:webp, :filler) => (webp_chunk("VP8 ", ""), webp_chunk("ALPH", "alpha"))
  }

  if is_second_form { second } else { first }
}

test "a file is accepted just if it has pixel data, whatever else it holds" (
  format: Format,
  pieces: List<(Piece, Bool)>,
  is_animated: Bool,
) {
  middle = pieces.flat_map(((piece, is_second_form)) => piece.bytes(format, is_second_form))
  whole = match format {
    :png => concat([png[..33], middle, png_chunk("IEND", "")])
    :jpeg => concat([jpeg[..2], frame(0xc2, 48, 27), scan_header(), middle, from_hex("ffd9")])
    :webp if is_animated => webp(canvas() + webp_chunk("ANMF", List.filled(16, u8(0)) + middle))
    :webp => webp(canvas() + middle)
  }

  // Pixels that come after the end don't count.
  file = whole + Piece.pixels.bytes(format, false)
  if pieces.any(((piece, _)) => piece is :pixels) {
    expect read_header(file) == Header { format, width: 48, height: 27 }
  } else {
    expect read_header(file) fails Refusal.no_pixels
  }
}

test "a simple WebP that's just a header is refused" {
  file = webp(Piece.pixel_header.bytes(:webp, each(false, true)))
  expect read_header(file) fails Refusal.no_pixels
}

test "damage to a JPEG's pixels goes unnoticed, even if it looks like a marker" {
  var file = copy jpeg
  file[jpeg.size - 12] = 0xff
  file[jpeg.size - 11] = u8(each(0..256))
  expect read_header(file) == read_header(jpeg)
}

// Exif data whose second entry is the orientation.
fn exif(order: cursor.ByteOrder, orientation: Int) -> List<u8> {
  hex = match order {
    :big =>
      "4d4d002a000000080002010f000200000002410000000112000300000001000{orientation}000000000000"
    :little =>
      "49492a000800000002000f010200020000004100000012010300010000000{orientation}00000000000000"
  }

  from_hex(hex)
}

fn with_exif(format: Format, data: [u8]) -> List<u8> {
  match format {
    :png => concat([png[..33], png_chunk("eXIf", data), png[33..]])
    :jpeg => {
      marker: [u8] = [0xff, 0xe1]
      concat([jpeg[..2], marker, u16(data.size + 8).be_bytes(), exif_header, data, jpeg[2..]])
    }
    :webp => webp(extended() + webp_chunk("EXIF", data))
  }
}

test "an image that viewers would turn is refused, and an upright one isn't" {
  (format, order) = (each(Format.all), each(cursor.ByteOrder.all))
  expect read_header(with_exif(format, exif(order, 1))) == Header { format, width: 48, height: 27 }
  expect read_header(with_exif(format, exif(order, each(2..9)))) fails Refusal.turned
}

test "an orientation that's stored in 32 bits counts too" {
  format = each(Format.all)
  for (upright, turned) in [
    (
      "4d4d002a000000080001011200040000000100000001",
      "4d4d002a000000080001011200040000000100000006",
    ),
    (
      "49492a00080000000100120104000100000001000000",
      "49492a00080000000100120104000100000006000000",
    ),
  ] {
    expect read_header(with_exif(format, from_hex(upright))).width == 48
    expect read_header(with_exif(format, from_hex(turned))) fails Refusal.turned
  }
}

test "a big-endian orientation that's stored as a signed number counts too" {
  quarter_turn = from_hex("4d4d002a000000080001011200090000000100000006")
  expect read_header(with_exif(:jpeg, quarter_turn)) fails Refusal.turned
}

// TIFF's types of whole number, from section 2 of its specification.
table NumberType | code: Int | bytes: Size {
  byte           | 1         | 1
  short          | 3         | 2
  long           | 4         | 4
  signed_byte    | 6         | 1
  signed_short   | 8         | 2
  signed_long    | 9         | 4
}

fn number(value: Int, size: Size, order: cursor.ByteOrder) -> List<u8> {
  little = List.filled_by(size, at => u8.wrap(value >> (8 * at)))
  if order is :little { little } else { little.reversed() }
}

test "an orientation counts however it's written" {
  (order, kind, orientation) = (each(cursor.ByteOrder.all), each(NumberType.all), each(1..=8))
  tiff = concat([
    if order is :little { "II" } else { "MM" },
    number(42, 2, order),
    number(8, 4, order),  // where the directory is
    number(1, 2, order),  // how many entries it has
    number(0x0112, 2, order),
    number(kind.code, 2, order),
    number(1, 4, order),  // how many values the entry has
    number(orientation, kind.bytes, order),
    List.filled(4 - kind.bytes, u8(0)),
  ])

  // The byte after "Exif\0" is only padding, so it may be anything.
  oddly_padded = concat([jpeg[..2], segment(0xe1, from_hex("4578696600ff") + tiff), jpeg[2..]])
  for file in Format.all.map(format => with_exif(format, tiff)) + [oddly_padded] {
    if orientation == 1 {
      expect read_header(file).width == 48
    } else {
      expect read_header(file) fails Refusal.turned
    }
  }
}

type Orientation = Int where 1 <= it <= 8

// Sound Exif data, whose directory comes after some other data.
fn exif_after(other: [u8], order: cursor.ByteOrder, orientation: Orientation) -> List<u8> {
  plain = exif(order, orientation)
  concat([plain[..4], number(8 + other.size, 4, order), other, plain[8..]])
}

fn exif_segment(data: [u8]) -> List<u8> { segment(0xe1, concat([exif_header, data])) }

fn jpeg_with(segments: [u8]) -> List<u8> { concat([jpeg[..2], segments, jpeg[2..]]) }

fn expect_judged_as(file: [u8], is_upright: Bool) {
  if is_upright {
    expect read_header(file).width == 48
  } else {
    expect read_header(file) fails Refusal.turned
  }
}

const full_segment = 65_527

// Splits the data into segments of these sizes, and then full ones. Other segments lie between.
fn split_exif(data: [u8], sizes: [u16]) -> List<u8> {
  var segments = List<u8>(), at = 0
  for size in sizes {
    part = data[at..].first_items(min(size, full_segment))
    segments += exif_segment(part) + segment(0xe1, "http://ns.adobe.com/xap/1.0/")
    at += part.size
  }

  for part in data[at..].chunks(full_segment) { segments += exif_segment(part) }
  segments
}

test "Exif data is judged as a whole, however a JPEG's segments divide it" (
  order: cursor.ByteOrder,
  other_size: u16,
  sizes: List<u16>,
  is_upright: Bool,
) {
  data =
    exif_after(List.filled(2 * Int(other_size), u8('a')), order, if is_upright { 1 } else { 6 })
  expect_judged_as(jpeg_with(split_exif(data, sizes)), is_upright)
}

test "a JPEG with two sets of Exif data is refused if either turns it" {
  (first, second, order) = (each(1, 6), each(1, 6), each(cursor.ByteOrder.all))

  // The second size makes the data fill a segment exactly.
  sizes = [0, full_segment - exif(order, 1).size, 70_000]
  segments = [(first, each(sizes)), (second, each(sizes))].flat_map(((orientation, size)) => {
    split_exif(exif_after(List.filled(size, u8(0)), order, orientation), [])
  })

  expect_judged_as(jpeg_with(segments), first == 1 and second == 1)
}

test "sound Exif data beside garbled data doesn't excuse it" {
  garbled = exif_segment(from_hex("4d4d002a00001388"))
  sound = exif_segment(exif_after(List.filled(9000, u8(0)), :big, 1))
  expect read_header(jpeg_with(each(garbled + sound, sound + garbled))) fails Refusal.garbled_exif
}

test "Exif data may be split where it happens to look like the start of more" {
  orientation = each(1, 6)
  other = List.filled(full_segment - 8, u8(0)) + from_hex("4d4d002a00001388")
  data = exif_after(other, :little, orientation)
  expect_judged_as(jpeg_with(split_exif(data, [])), orientation == 1)
}

test "empty Exif data leaves an image upright" {
  format = each(Format.all)
  expect read_header(with_exif(format, "")).width == 48
  expect read_header(with_exif(format, exif_header)).width == 48
}

type TextKind = plain | compressed | international | international_compressed

fn TextKind.chunk(self, keyword: Str, text: [u8]) -> List<u8> {
  packed = gzip.compress(text, format: :zlib)
  language = concat(["en", from_hex("00"), "Profile", from_hex("00")])
  match self {
    :plain => png_chunk("tEXt", concat([keyword, from_hex("00"), text]))
    :compressed => png_chunk("zTXt", concat([keyword, from_hex("0000"), packed]))
    :international => png_chunk("iTXt", concat([keyword, from_hex("000000"), language, text]))
    :international_compressed =>
      png_chunk("iTXt", concat([keyword, from_hex("000100"), language, packed]))
  }
}

const exif_keyword = "Raw profile type exif"
const app1_keyword = "Raw profile type APP1"

// A profile as ImageMagick writes it, with 36 bytes to a line.
fn profile(data: [u8]) -> Text {
  lines = data.chunks(36).map(line => "{codec.hex(line)}\n").join("")
  "\ngeneric profile\n{"{data.size}".pad_start(8)}\n{lines}"
}

fn png_with(chunks: [u8]) -> List<u8> { concat([png[..33], chunks, png[33..]]) }

// Each place where a file may keep Exif data.
type Place =
  | usual(Format)
  | text(TextKind, is_app1: Bool, is_upper_case: Bool, is_after_pixels: Bool)
  | between_scans

fn Place.file_with(self, data: [u8]) -> List<u8> {
  match self {
    :usual(format) => with_exif(format, data)
    :text(kind, is_app1, is_upper_case, is_after_pixels) => {
      text = profile(if is_app1 { concat([exif_header, data]) } else { copy data })
      chunk = kind.chunk(
        if is_app1 { app1_keyword } else { exif_keyword },
        if is_upper_case { text.upper_ascii() } else { text },
      )

      at = if is_after_pixels { png.size - 12 } else { 33 }
      concat([png[..at], chunk, png[at..]])
    }
    :between_scans => {
      scan = scan_header() + from_hex("12ff0034ffd056")
      jpeg_of(concat([frame(0xc2, 48, 27), scan, exif_segment(data)]))
    }
  }
}

fn refusal_of(file: [u8]) -> Refusal? {
  _ = read_header(file) catch refusal { return refusal }
  none
}

test "Exif data is judged alike wherever it's kept" (
  place: Place,
  order: cursor.ByteOrder,
  orientation: Orientation,
  other: List<u8>,
  cut_at: u8,
) {
  data = exif_after(other, order, orientation)
  expect_judged_as(place.file_with(data), orientation == 1)

  cut = data[..Int(cut_at) % data.size]
  expect refusal_of(place.file_with(cut)) == refusal_of(with_exif(:png, cut))
}

test "an APP1 profile that isn't Exif is ignored, as is other text" {
  (kind, turned) = (each(TextKind.all), exif(:big, 6))
  for (keyword, text) in [
    (app1_keyword, profile(concat(["http://ns.adobe.com/xap/1.0/", from_hex("00"), turned]))),
    (app1_keyword, "\nAPP1\n      99\n687474703a2"),
    (app1_keyword, "no profile"),
    ("Raw profile type iptc", profile(turned)),
    ("Raw profile type exif 2", profile(turned)),
    ("Comment", profile(turned)),
  ] {
    expect refusal_of(png_with(kind.chunk(keyword, text))) is none
  }

  expect refusal_of(png_with(png_chunk("zTXt", concat(["Comment", from_hex("0000ff")])))) is none
  expect refusal_of(png_with(kind.chunk(app1_keyword, profile(turned)))) == Refusal.turned
}

test "a profile of Exif data that's garbled is refused" {
  (kind, keyword) = (each(TextKind.all), each(exif_keyword, app1_keyword))
  sound = profile(concat([exif_header, exif(:big, 1)]))
  expect refusal_of(png_with(kind.chunk(keyword, sound))) is none
  for text in [
    sound.replace("44\n", "45\n"),
    sound.replace("44\n", "43\n"),
    sound.replace("44\n", "{"9".repeat(30)}\n"),
    sound.replace("44\n", "many\n"),
    sound.replace("44\n", ""),
    sound.replace("4d4d", "4d-4d"),
    sound + "0",
  ] {
    expect refusal_of(png_with(kind.chunk(keyword, text))) == Refusal.garbled_exif
  }

  packed = gzip.compress(sound, format: :zlib)
  for size in 0..packed.size {
    chunk = png_chunk("zTXt", concat([keyword, from_hex("0000"), packed[..size]]))
    expect refusal_of(png_with(chunk)) == Refusal.garbled_exif
  }
}

test "a file's compressed profiles may expand to 16 MiB in all, but no more" {
  set_time_limit(2m)
  sound = profile(exif(:big, 1))
  half = sound + "\n".repeat((8 << 20) - sound.size)
  full = TextKind.compressed.chunk(exif_keyword, half)
    + TextKind.international_compressed.chunk(app1_keyword, half)
  uncounted =
    TextKind.plain.chunk(exif_keyword, sound) + TextKind.compressed.chunk("Comment", sound)
  expect refusal_of(png_with(full + uncounted)) is none

  one_more = TextKind.compressed.chunk(app1_keyword, "x")
  for chunks in [full + one_more, one_more + full] {
    expect refusal_of(png_with(chunks)) == Refusal.profiles_too_large
  }
}

test "damage never causes a panic" (format: Format, changes: List<(u16, u8)>) {
  var file = with_exif(format, exif(:big, 1))
  for (at, byte) in changes { file[Int(at) % file.size] = byte }
  _ = read_header(file) catch _ {}
}

test "damage to Exif data in any place never causes a panic" (
  place: Place,
  changes: List<(u16, u8)>,
) {
  var file = place.file_with(exif(:big, 1))
  for (at, byte) in changes { file[Int(at) % file.size] = byte }
  _ = read_header(file) catch _ {}
}
