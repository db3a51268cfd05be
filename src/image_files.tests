import codec

// Every sample is 48 by 27. These two were written by Go's encoders.
const png: [u8] = embed "samples/gradient.png"
const jpeg: [u8] = embed "samples/gradient.jpg"

fn from_hex(hex: Str) -> List<u8> { codec.from_hex(hex) else panic("that isn't hex") }

// The WebP samples are just headers, written by hand.
fn webp(chunks: [u8]) -> List<u8> {
  concat(["RIFF", u32(chunks.size + 4).le_bytes(), "WEBP", chunks])
}

fn webp_chunk(name: Str, data: [u8]) -> List<u8> {
  concat([name, u32(data.size).le_bytes(), data, List.filled(data.size % 2, u8(0))])
}

fn lossy() -> List<u8> { webp_chunk("VP8 ", from_hex("3001009d012a30001b00")) }
fn lossless() -> List<u8> { webp_chunk("VP8L", from_hex("2f2f800610")) }

fn extended() -> List<u8> {
  webp_chunk("VP8X", from_hex("080000002f00001a0000")) + lossless()
}

test "each kind of file has its format and size read" {
  expect read_header(png) == Header { format: :png, width: 48, height: 27 }
  expect read_header(jpeg) == Header { format: :jpeg, width: 48, height: 27 }
  for chunks in [lossy(), lossless(), extended()] {
    expect read_header(webp(chunks)) == Header { format: :webp, width: 48, height: 27 }
  }
}

test "other files, and those whose headers are cut short, are refused" {
  expect read_header("") fails Refusal.unknown_format
  expect read_header("<svg/>") fails Refusal.unknown_format
  expect read_header(png[..png.size - 1]) fails Refusal.damaged
  expect read_header(jpeg[..100]) fails Refusal.damaged
  expect read_header(webp(lossy())[..25]) fails Refusal.damaged
}

// Exif data whose second entry is the orientation.
fn exif(order: cursor.ByteOrder, orientation: Int) -> List<u8> {
  hex = match order {
    :big =>
      "4d4d002a000000080002010f000200000002410000000112000300000001000{orientation}000000000000"
    :little =>
      "49492a000800000002000f010200020000004100000012010300010000000{orientation}00000000000000"
  }

  from_hex(hex)
}

fn with_exif(format: Format, data: [u8]) -> List<u8> {
  match format {
    :png => concat([png[..33], u32(data.size).be_bytes(), "eXIf", data, "crc ", png[33..]])
    :jpeg => {
      marker: [u8] = [0xff, 0xe1]
      concat([jpeg[..2], marker, u16(data.size + 8).be_bytes(), exif_prefix, data, jpeg[2..]])
    }
    :webp => webp(extended() + webp_chunk("EXIF", data))
  }
}

test "an image that viewers would turn is refused, and an upright one isn't" {
  (format, order) = (each(Format.all), each(cursor.ByteOrder.all))
  expect read_header(with_exif(format, exif(order, 1))) == Header { format, width: 48, height: 27 }
  expect read_header(with_exif(format, exif(order, each(2..9)))) fails Refusal.turned
}

test "damage never causes a panic" (format: Format, changes: List<(u16, u8)>) {
  var file = with_exif(format, exif(:big, 1))
  for (at, byte) in changes { file[Int(at) % file.size] = byte }
  _ = read_header(file) catch _ {}
}
