// Builds WebP files for tests. They're written by hand, and are 48 by 27.
import ./hex { from_hex }

pub fn of_chunks(chunks: [u8]) -> List<u8> {
  concat(["RIFF", u32(chunks.size + 4).le_bytes(), "WEBP", chunks])
}

pub fn chunk(name: Str, data: [u8]) -> List<u8> {
  concat([name, u32(data.size).le_bytes(), data, List.filled(data.size % 2, u8(0))])
}

// Each of these chunks has the size, and one byte of pixels.
pub fn lossy() -> List<u8> { chunk("VP8 ", from_hex("3001009d012a30001b0000")) }
pub fn lossless() -> List<u8> { chunk("VP8L", from_hex("2f2f80061000")) }

// This has the size and no pixels. It begins the extended layout, which may hold metadata.
pub fn canvas() -> List<u8> { chunk("VP8X", from_hex("080000002f00001a0000")) }
pub fn extended() -> List<u8> { canvas() + lossless() }
