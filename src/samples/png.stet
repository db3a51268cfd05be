// Builds PNG files for tests. The server doesn't import this, but test/largest.stet does, and a
// script can't import png.tests, which has the rest.

// The server doesn't read checksums, so this doesn't work one out.
pub fn chunk(name: Str, data: [u8]) -> List<u8> {
  concat([u32(data.size).be_bytes(), name, data, "crc "])
}

// The server doesn't decode pixels either, so any bytes will do for them.
pub fn of_size(width: Int, height: Int, pixels: [u8]) -> List<u8> {
  signature: [u8] = [0x89, 'P', 'N', 'G', '\r', '\n', 0x1a, '\n']
  size = concat([u32(width).be_bytes(), u32(height).be_bytes()])
  concat([signature, chunk("IHDR", size), chunk("IDAT", pixels), chunk("IEND", "")])
}

// Adds chunks just before the file's IEND.
pub fn with_last_chunks(file: [u8], chunks: [u8]) -> List<u8> {
  end = file.size - chunk("IEND", "").size
  concat([file[..end], chunks, file[end..]])
}
