// Finds the Exif data in a PNG's text chunks, where it was kept before there was an eXIf chunk.
import codec
import cursor
import gzip
import ./exif_data
import ./image_refusals { Refusal }

const exif_keyword: [u8] = "Raw profile type exif"
const app1_keyword: [u8] = "Raw profile type APP1"

// How far one file's compressed profiles may expand, all together.
pub const max_expanded_mib = 16

pub type Checker { room: Size = max_expanded_mib << 20 }

pub fn Checker.new() -> Checker { Checker {} }

// `name` is tEXt, zTXt or iTXt.
pub fn Checker.require_upright(edit self, name: [u8], chunk: [u8]) {
  (keyword, rest) = chunk.cut(0)
  if keyword != exif_keyword and keyword != app1_keyword { return }

  (is_compressed, text) = find_text(name, rest else []) catch _ { fail Refusal.garbled_exif }
  profile = if is_compressed { parse(@expand(text)) } else { parse(text) }
  if keyword == app1_keyword and not profile.is_exif() { return }

  data = codec.from_hex(profile.digits) else fail Refusal.garbled_exif
  if profile.size != data.size { fail Refusal.garbled_exif }
  exif_data.require_upright(data)
}

// Returns whether the text that follows a chunk's keyword is compressed, and the text.
fn find_text(name: [u8], after_keyword: [u8]) -> (Bool, [u8]) {
  if name == "tEXt".bytes { return (false, after_keyword) }

  var input = cursor.new(after_keyword)
  if name == "zTXt".bytes {
    _method = input.u8()
    return (true, input.rest)
  }

  is_compressed = input.u8() != 0
  _method = input.u8()
  _language = input.bytes_until(0)
  _translated_keyword = input.bytes_until(0)
  (is_compressed, input.rest)
}

fn Checker.expand(edit self, packed: [u8]) -> List<u8> {
  text = gzip.decompress(packed, @room, :zlib, allow_trailing_data: true) catch e {
    fail if e is :too_big { Refusal.profiles_too_large } else { Refusal.garbled_exif }
  }

  @room -= text.size
  text
}

// If the text gives no size, `digits` has all of it. Either way it has no whitespace.
data Profile { size: Int?, digits: List<u8> }

// A profile has a blank line, a line with its name, its size in bytes, and then its bytes in hex.
fn parse(text: [u8]) -> Profile {
  (_name, after_name) = (text.strip_prefix("\n") else text).cut('\n')
  rest = (after_name else []).trim_start()
  end = rest.find_where(byte => byte.is_space()) else rest.size
  size = rest[..end].to_int()
  hex = if size is none { text } else { rest[end..] }
  Profile { size, digits: hex.filter(byte => not byte.is_space()) }
}

// Says whether it's meant to be Exif data, even if it's garbled.
fn Profile.is_exif(self) -> Bool {
  if @size is none { return @digits.contains(codec.hex(exif_data.prefix)) }

  // Some readers skip whatever isn't a hex digit.
  digits = @digits.filter(byte => byte.to_digit(16) is not none)
  start = digits.first_items(2 * min(digits.size / 2, exif_data.prefix.size))
  codec.from_hex(start) is some(bytes) and exif_data.looks_like_exif(bytes)
}
