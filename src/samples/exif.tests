// Builds Exif data for tests, and files that hold it.
import cursor { ByteOrder }
import ../image_files { Format }
import ./jpeg
import ./png
import ./webp

// 1 is upright, and the others rotate or mirror the image.
pub type Orientation = Int where 1 <= it <= 8

fn number(value: Int, size: Size, order: ByteOrder) -> List<u8> {
  little = List.filled_by(size, at => u8.wrap(value >> (8 * at)))
  if order is :little { little } else { little.reversed() }
}

fn tiff_header(directory_at: Size, order: ByteOrder) -> List<u8> {
  name = if order is :little { "II" } else { "MM" }
  concat([name, number(42, 2, order), number(directory_at, 4, order)])
}

// TIFF's types of whole number, from section 2 of its specification.
pub table NumberType | code: Int | bytes: Size {
  byte               | 1         | 1
  short              | 3         | 2
  long               | 4         | 4
  signed_byte        | 6         | 1
  signed_short       | 8         | 2
  signed_long        | 9         | 4
}

fn entry(tag: Int, type_code: Int, count: Int, value: [u8], order: ByteOrder) -> List<u8> {
  padding = List.filled(4 - value.size, u8(0))
  concat([
    number(tag, 2, order),
    number(type_code, 2, order),
    number(count, 4, order),
    value,
    padding,
  ])
}

fn orientation_entry(orientation: Orientation, kind: NumberType, order: ByteOrder) -> List<u8> {
  entry(0x0112, kind.code, 1, number(orientation, kind.bytes, order), order)
}

// The least Exif data that has an orientation. It ends with that entry.
pub fn minimal(order: ByteOrder, orientation: Orientation, kind: NumberType = :short) -> List<u8> {
  concat([tiff_header(8, order), number(1, 2, order), orientation_entry(orientation, kind, order)])
}

// Exif data with a camera's make and then the orientation, in a directory that follows `other`.
pub fn typical(order: ByteOrder, orientation: Orientation, other: [u8] = []) -> List<u8> {
  concat([
    tiff_header(8 + other.size, order),
    other,
    number(2, 2, order),  // how many entries there are
    entry(0x010f, 2, 2, "A", order),
    orientation_entry(orientation, :short, order),
    number(0, 4, order),  // There's no second directory.
  ])
}

// Exif data that ends with an ImageDescription of this size.
pub fn with_description(orientation: Orientation, size: Size) -> List<u8> {
  concat([
    tiff_header(8, :big),
    number(2, 2, :big),
    entry(0x010e, 2, size, number(38, 4, :big), :big),  // The text begins at byte 38.
    orientation_entry(orientation, :short, :big),
    number(0, 4, :big),
    "a".repeat(size - 1),
    number(0, 1, :big),
  ])
}

// Exif data whose directory lies past its end.
pub fn garbled() -> List<u8> { tiff_header(5000, :big) }

// A 48 by 27 file that has the data in its format's usual place.
pub fn in_file(format: Format, data: [u8]) -> List<u8> {
  match format {
    :png => png.with_chunks(png.chunk("eXIf", data))
    :jpeg => jpeg.with_segments(jpeg.exif_segment(data))
    :webp => webp.of_chunks(webp.extended() + webp.chunk("EXIF", data))
  }
}
