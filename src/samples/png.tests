import codec
import gzip
import ./hex { from_hex }

// This is 48 by 27, and was written by Go's encoder.
pub const gradient: [u8] = embed "gradient.png"

// Its signature and IHDR, and then the chunks between those and its IEND.
pub const header: [u8] = gradient[..33]
pub const pixels: [u8] = gradient[header.size..gradient.size - 12]

// A 48 by 27 PNG with just these chunks between its IHDR and its IEND.
pub fn of_chunks(chunks: [u8]) -> List<u8> { concat([header, chunks, chunk("IEND", "")]) }

// The gradient, with these chunks after its IHDR.
pub fn with_chunks(chunks: [u8]) -> List<u8> { concat([header, chunks, gradient[header.size..]]) }

pub type TextKind = plain | compressed | international | international_compressed

// Only the international kinds have a language and a translated keyword.
pub fn text_chunk(
  kind: TextKind,
  keyword: Str,
  text: [u8],
  language: Str = "en",
  translated: Str = "Profile",
) -> List<u8> {
  packed = gzip.compress(text, format: :zlib)
  labels = concat([language, from_hex("00"), translated, from_hex("00")])
  match kind {
    :plain => chunk("tEXt", concat([keyword, from_hex("00"), text]))
    :compressed => chunk("zTXt", concat([keyword, from_hex("0000"), packed]))
    :international => chunk("iTXt", concat([keyword, from_hex("000000"), labels, text]))
    :international_compressed =>
      chunk("iTXt", concat([keyword, from_hex("000100"), labels, packed]))
  }
}

pub const exif_keyword = "Raw profile type exif"
pub const app1_keyword = "Raw profile type APP1"

// A profile as ImageMagick writes it, with 36 bytes to a line.
pub fn profile(data: [u8]) -> Text {
  lines = data.chunks(36).map(line => "{codec.hex(line)}\n").join("")
  "\ngeneric profile\n{"{data.size}".pad_start(8)}\n{lines}"
}
