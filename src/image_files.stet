// Walks the whole of an uploaded file to find its format and size, and to decide whether it's fit
// to store. The pixels are never decoded.
import cursor
import ./exif_data
import ./image_refusals { Refusal }
import ./jpeg_exif
import ./png_profiles

pub table Format | media_type: Str {
  png            | "image/png"
  jpeg           | "image/jpeg"
  webp           | "image/webp"
}

pub data ImageInfo { format: Format, width: Int, height: Int }

const png_signature: [u8] = [0x89, 'P', 'N', 'G', '\r', '\n', 0x1a, '\n']
const jpeg_signature: [u8] = [0xff, 0xd8]
const jpeg_end_marker: [u8] = [0xff, 0xd9]

// Fails with a Refusal if the file is cut short, has no pixel data, or isn't upright.
pub fn validate(file: [u8]) -> ImageInfo {
  {
    if file.strip_prefix(png_signature) is some(chunks) { return validate_png(chunks) }
    if file.strip_prefix(jpeg_signature) is some(segments) { return validate_jpeg(segments) }
    if file.starts_with("RIFF") and file.slice(8, 12) == "WEBP".bytes { return validate_webp(file) }
  } catch cursor.Error(_) {
    fail Refusal.damaged
  }

  fail Refusal.unknown_format
}

fn require_image(info: ImageInfo?, has_pixels: Bool) -> ImageInfo {
  found = info else fail Refusal.damaged
  if not has_pixels { fail Refusal.no_pixels }
  found
}

fn validate_png(chunks: [u8]) -> ImageInfo {
  var input = cursor.new(chunks), info: ImageInfo? = none, has_pixels = false
  var exif_finder = png_profiles.ExifFinder()
  loop {
    size = input.be32()
    name = input.bytes(4)
    var chunk = cursor.new(input.bytes(size))
    _checksum = input.be32()

    if name == "IHDR".bytes and info is none {
      info = ImageInfo { format: :png, width: chunk.be32(), height: chunk.be32() }
    } else if name == "eXIf".bytes {
      exif_data.require_upright(chunk.rest)
    } else if name == "tEXt".bytes or name == "zTXt".bytes or name == "iTXt".bytes {
      if exif_finder.find(name, chunk.rest) is some(exif) { exif_data.require_upright(exif) }
    } else if name == "IDAT".bytes and size > 0 {
      has_pixels = true
    } else if name == "IEND".bytes {
      return require_image(info, has_pixels)
    }
  }
}

fn validate_jpeg(segments: [u8]) -> ImageInfo {
  var input = cursor.new(segments), info: ImageInfo? = none, exif = jpeg_exif.Segments()
  loop {
    if input.u8() != 0xff { fail Refusal.damaged }
    marker = read_marker(edit input)
    var segment = cursor.new(read_segment(edit input))

    match marker {
      // The start of a frame, in each of JPEG's encodings.
      0xc0..=0xc3 | 0xc5..=0xc7 | 0xc9..=0xcb | 0xcd..=0xcf => {
        if info is not none { fail Refusal.damaged }
        _precision = segment.u8()
        height = segment.be16()
        info = ImageInfo { format: :jpeg, width: segment.be16(), height }
      }
      0xe1 => exif.add(segment.rest)
      // The start of the pixels. They can't contain the end marker, and other data may follow it.
      0xda => {
        if not input.rest.contains(jpeg_end_marker) { fail Refusal.damaged }
        var has_pixels = false
        walk_scans(input.rest, piece => match piece {
          :pixels => has_pixels = true
          :app1(data) => exif.add(data)
        })

        exif.require_upright()
        return require_image(info, has_pixels)
      }
      else => {}
    }
  }
}

// Reads the rest of a marker, after its first 0xff. It may be padded with more of those.
fn read_marker(edit input: cursor.Cursor) -> u8 {
  var marker = input.u8()
  while marker == 0xff { marker = input.u8() }
  marker
}

fn read_segment(edit input: cursor.Cursor) -> [u8] {
  input.bytes(Size.of(Int(input.be16()) - 2) else fail Refusal.damaged)
}

type ScanPiece = pixels | app1([u8])

// Visits the pixel data and the APP1 segments that follow a JPEG's first scan header. Damage to the
// pixels can look like a broken segment, so one only ends the walk.
fn walk_scans(scans: [u8], visit: fn(ScanPiece) fails Refusal) {
  var input = cursor.new(scans), is_in_scan = true
  loop {
    data = input.bytes_until(0xff) catch _ { return }
    marker = read_marker(edit input) catch _ { return }
    if is_in_scan and (not data.is_empty() or marker == 0) { visit(:pixels) }

    match marker {
      0xd9 => return
      0 | 1 | 0xd0..=0xd8 => {}  // These have no segment. 0 stands for a byte of 0xff in a scan.
      else => {
        segment = read_segment(edit input) catch _ { return }
        if marker == 0xe1 { visit(:app1(segment)) }
        is_in_scan = marker == 0xda
      }
    }
  }
}

fn validate_webp(file: [u8]) -> ImageInfo {
  var riff = cursor.new(file)
  _ = riff.bytes(4)
  var input = cursor.new(riff.bytes(riff.le32())), info: ImageInfo? = none, has_pixels = false
  _ = input.bytes(4)

  while not input.is_at_end() {
    (name, chunk) = read_webp_chunk(edit input)
    if info is none { info = read_webp_size(name, chunk) }
    if name == "EXIF".bytes { exif_data.require_upright(chunk) }
    has_pixels = has_pixels
      or if name == "ANMF".bytes { frame_has_pixels(chunk) } else { holds_pixels(name, chunk) }
  }

  require_image(info, has_pixels)
}

// Returns the chunk's name and its data.
fn read_webp_chunk(edit input: cursor.Cursor) -> ([u8], [u8]) {
  name = input.bytes(4)
  chunk = input.bytes(input.le32())
  _padding = input.bytes(chunk.size % 2)
  (name, chunk)
}

// Lossy pixels come after a header of 10 bytes, and lossless ones after one of 5.
fn holds_pixels(name: [u8], chunk: [u8]) -> Bool {
  (name == "VP8 ".bytes and chunk.size > 10) or (name == "VP8L".bytes and chunk.size > 5)
}

// An animation's frame has chunks of its own.
fn frame_has_pixels(frame: [u8]) -> Bool {
  var input = cursor.new(frame)
  _place_and_timing = input.bytes(16)
  while not input.is_at_end() {
    (name, chunk) = read_webp_chunk(edit input)
    if holds_pixels(name, chunk) { return true }
  }

  false
}

// A WebP's first chunk has its size, in one of three layouts.
fn read_webp_size(name: [u8], chunk: [u8]) -> ImageInfo {
  var input = cursor.new(chunk)
  if name == "VP8 ".bytes {
    _ = input.bytes(6)
    ImageInfo { format: :webp, width: input.le16() & 0x3fff, height: input.le16() & 0x3fff }
  } else if name == "VP8L".bytes {
    _ = input.u8()
    bits = input.le32()
    ImageInfo { format: :webp, width: (bits & 0x3fff) + 1, height: ((bits >> 14) & 0x3fff) + 1 }
  } else if name == "VP8X".bytes {
    _ = input.bytes(4)
    ImageInfo { format: :webp, width: Int(input.le24()) + 1, height: Int(input.le24()) + 1 }
  } else {
    fail Refusal.damaged
  }
}
