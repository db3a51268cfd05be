import cursor
import ./image_files { expect_judged_as, validate }
import ./samples/exif
import ./samples/jpeg { exif_per_segment }

test "Exif data is judged as a whole, however a JPEG's segments divide it" (
  order: cursor.ByteOrder,
  other_size: u16,
  sizes: List<u16>,
  is_upright: Bool,
) {
  data =
    exif.typical(order, if is_upright { 1 } else { 6 }, List.filled(2 * Int(other_size), u8('a')))
  expect_judged_as(jpeg.with_segments(jpeg.exif_segments(data, sizes)), is_upright)
}

test "a JPEG with two sets of Exif data is refused if either turns it" {
  (first, second, order) = (each(1, 6), each(1, 6), each(cursor.ByteOrder.all))

  // The second size makes the data fill a segment exactly.
  sizes = [0, exif_per_segment - exif.typical(order, 1).size, 70_000]
  segments = [(first, each(sizes)), (second, each(sizes))].flat_map(((orientation, size)) => {
    jpeg.exif_segments(exif.typical(order, orientation, List.filled(size, u8(0))))
  })

  expect_judged_as(jpeg.with_segments(segments), first == 1 and second == 1)
}

test "sound Exif data beside garbled data doesn't excuse it" {
  garbled = jpeg.exif_segment(exif.garbled())
  sound = jpeg.exif_segment(exif.typical(:big, 1, List.filled(9000, u8(0))))
  expect validate(
    jpeg.with_segments(each(garbled + sound, sound + garbled))
  ) fails Refusal.garbled_exif
}

test "Exif data may be split where it happens to look like the start of more" {
  orientation = each(1, 6)
  other = List.filled(exif_per_segment - 8, u8(0)) + exif.garbled()
  data = exif.typical(:little, orientation, other)
  expect_judged_as(jpeg.with_segments(jpeg.exif_segments(data)), orientation == 1)
}
