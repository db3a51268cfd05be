// Joins the Exif data in a JPEG's APP1 segments, since one segment may be too small for it.
import ./exif_data
import ./image_refusals { Refusal }

// A segment's length is a 16-bit number that counts its own two bytes.
const full_segment_size = 0xffff - 2

// A segment continues the one before, unless it begins as Exif data does. After a full segment that
// may be chance, so it's read both ways.
pub type Segments {
  joined: List<u8> = [],
  possible_starts: List<Size> = [],
  was_full: Bool = false,
}

pub fn Segments.new() -> Segments { Segments {} }

// If this segment starts another set of Exif data, the set before it is judged now.
pub fn Segments.add(edit self, segment: [u8]) {
  if not segment.starts_with(exif_data.prefix) { return }

  part = exif_data.without_prefix(segment)
  if exif_data.looks_like_exif(part) and @was_full {
    @possible_starts.push(@joined.size)
  } else if exif_data.looks_like_exif(part) {
    @require_upright()
    self = Segments {}
  }

  @joined.extend(part)
  @was_full = segment.size == full_segment_size
}

pub fn Segments.require_upright(self) {
  exif_data.require_upright(@joined)
  for start in @possible_starts {
    turns = exif_data.is_turned(@joined[start..]) catch _ { continue }  // It was a continuation.
    if turns { fail Refusal.turned }
  }
}
