// Refuses Exif data that rotates or mirrors its image, or that's too garbled to tell.
import cursor
import ./image_refusals { Refusal }

pub const prefix: [u8] = ['E', 'x', 'i', 'f', 0]  // A byte of padding comes next.
const big_endian_tiff: [u8] = ['M', 'M', 0, 42]
const little_endian_tiff: [u8] = ['I', 'I', 42, 0]
const orientation_tag = 0x0112

pub fn looks_like_exif(data: [u8]) -> Bool {
  [prefix, big_endian_tiff, little_endian_tiff].any(start => data.starts_with(start))
}

pub fn without_prefix(data: [u8]) -> [u8] {
  rest = data.strip_prefix(prefix) else return data
  if rest.is_empty() { rest } else { rest[1..] }
}

pub fn require_upright(exif: [u8]) {
  turns = is_turned(exif) catch _ { fail Refusal.garbled_exif }
  if turns { fail Refusal.turned }
}

// Exif data is laid out as a TIFF file, whose first directory may have an orientation. This
// fails if the data is too garbled to tell.
pub fn is_turned(exif: [u8]) -> Bool {
  tiff = without_prefix(exif)
  if tiff.is_empty() { return false }

  order: cursor.ByteOrder = if tiff.starts_with("II") { :little } else { :big }
  var head = cursor.new(tiff), directory = cursor.new(tiff)
  _ = head.bytes(4)
  _ = directory.bytes(head.u32(order))

  for _ in 0..directory.u16(order) {
    var entry = cursor.new(directory.bytes(12))
    tag = entry.u16(order)
    value_type = entry.u16(order)
    _count = entry.u32(order)

    // An orientation should have 16 bits, but some viewers obey any whole number.
    value = match value_type {
      1 | 6 => Int(entry.u8())        // BYTE and SBYTE
      4 | 9 => Int(entry.u32(order))  // LONG and SLONG
      else => Int(entry.u16(order))
    }

    if tag == orientation_tag and value is 2..=8 { return true }
  }

  false
}
