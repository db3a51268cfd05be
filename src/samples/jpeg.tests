// Builds JPEG files for tests.
import ./hex { from_hex }

// Both are 48 by 27. The first was written by Go's encoder. The second was put together by hand,
// with two scans, and Go's decoder reads it.
pub const gradient: [u8] = embed "gradient.jpg"
pub const progressive: [u8] = embed "gray_progressive.jpg"

pub const start_marker: [u8] = [0xff, 0xd8]
pub const end_marker: [u8] = [0xff, 0xd9]

pub fn segment(marker: u8, data: [u8]) -> List<u8> {
  start: [u8] = [0xff, marker]
  concat([start, u16(data.size + 2).be_bytes(), data])
}

pub fn frame(marker: u8, width: u16, height: u16) -> List<u8> {
  segment(marker, concat([
    from_hex("08"),
    height.be_bytes(),
    width.be_bytes(),
    from_hex("01011100"),
  ]))
}

pub fn scan_header() -> List<u8> { segment(0xda, from_hex("010100003f00")) }

pub fn xmp_segment() -> List<u8> { segment(0xe1, "http://ns.adobe.com/xap/1.0/") }

pub const exif_header: [u8] = ['E', 'x', 'i', 'f', 0, 0]

// How much Exif data fits in one segment, after that header.
pub const exif_per_segment = 65_527

pub fn exif_segment(data: [u8]) -> List<u8> { segment(0xe1, concat([exif_header, data])) }

// Splits the data into segments of these sizes, with XMP after each, and then into full ones.
pub fn exif_segments(data: [u8], sizes: [u16] = []) -> List<u8> {
  var segments = List<u8>(), at = 0
  for size in sizes {
    part = data[at..].first_items(min(size, exif_per_segment))
    segments += exif_segment(part) + xmp_segment()
    at += part.size
  }

  for part in data[at..].chunks(exif_per_segment) { segments += exif_segment(part) }
  segments
}

// A JPEG with just these segments, and one byte of pixels.
pub fn of_segments(segments: [u8]) -> List<u8> {
  concat([start_marker, segments, scan_header(), from_hex("00"), end_marker])
}

// The file, with these segments before its own.
pub fn with_segments(segments: [u8], file: [u8] = gradient) -> List<u8> {
  concat([start_marker, segments, file[start_marker.size..]])
}
