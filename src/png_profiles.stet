// Finds the Exif data in a PNG's text chunks, where it was kept before there was an eXIf chunk.
import codec
import cursor
import gzip
import ./exif_data
import ./image_refusals { Refusal }

const exif_keyword: [u8] = "Raw profile type exif"
const app1_keyword: [u8] = "Raw profile type APP1"

// How far one file's compressed profiles may expand, all together.
pub const max_expanded_mib = 16

// Reads one file's text chunks. `room` is how much more their compressed profiles may expand to.
pub type ExifFinder { room: Size = max_expanded_mib << 20 }

pub fn ExifFinder.new() -> ExifFinder { ExifFinder {} }

// Returns the chunk's Exif data, if it has any. `name` is tEXt, zTXt or iTXt.
pub fn ExifFinder.find(edit self, name: [u8], chunk: [u8]) -> List<u8>? {
  (keyword, rest) = chunk.cut(0)
  if keyword != exif_keyword and keyword != app1_keyword { return none }

  (is_compressed, text) = find_text(name, rest else []) catch _ { fail Refusal.garbled_exif }
  profile = if is_compressed { parse(@expand(text)) } else { parse(text) }
  if keyword == app1_keyword and not profile.is_exif() { return none }

  :sized(size, hex) = profile else fail Refusal.garbled_exif
  data = codec.from_hex(hex) else fail Refusal.garbled_exif
  if size != data.size { fail Refusal.garbled_exif }
  data
}

// Returns whether the text that follows a chunk's keyword is compressed, and the text.
fn find_text(name: [u8], after_keyword: [u8]) -> (Bool, [u8]) {
  if name == "tEXt".bytes { return (false, after_keyword) }

  var input = cursor.new(after_keyword)
  if name == "zTXt".bytes {
    _method = input.u8()
    return (true, input.rest)
  }

  is_compressed = input.u8() != 0
  _method = input.u8()
  _language = input.bytes_until(0)
  _translated_keyword = input.bytes_until(0)
  (is_compressed, input.rest)
}

fn ExifFinder.expand(edit self, packed: [u8]) -> List<u8> {
  text = gzip.decompress(packed, @room, :zlib, allow_trailing_data: true) catch e {
    fail if e is :too_big { Refusal.profiles_too_large } else { Refusal.garbled_exif }
  }

  @room -= text.size
  text
}

// If a profile gives no size, there's no telling where its hex begins. Neither kind keeps its
// whitespace.
type Profile = sized(size: Int, hex: List<u8>) | unsized(text: List<u8>)

// A profile has a blank line, a line with its name, its size in bytes, and then its bytes in hex.
fn parse(text: [u8]) -> Profile {
  (_name, after_name) = (text.strip_prefix("\n") else text).cut('\n')
  rest = (after_name else []).trim_start()
  end = rest.find_where(byte => byte.is_space()) else rest.size
  size = rest[..end].to_int() else return :unsized(without_spaces(text))
  :sized(size, without_spaces(rest[end..]))
}

fn without_spaces(text: [u8]) -> List<u8> { text.filter(byte => not byte.is_space()) }

// Says whether it's meant to be Exif data, even if it's garbled.
fn Profile.is_exif(self) -> Bool {
  match self {
    :unsized(text) => text.contains(codec.hex(exif_data.prefix))
    :sized(_, hex) => {
      // Some readers skip whatever isn't a hex digit.
      digits = hex.filter(byte => byte.to_digit(16) is not none)
      start = digits.first_items(2 * min(digits.size / 2, exif_data.prefix.size))
      codec.from_hex(start) is some(bytes) and exif_data.looks_like_exif(bytes)
    }
  }
}
