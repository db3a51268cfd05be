import ./image_files { refusal_of }
import ./samples/exif
import ./samples/hex { from_hex }
import ./samples/jpeg { exif_header }
import ./samples/png { TextKind }

fn refusal_with(chunks: [u8]) -> Refusal? { refusal_of(png.with_chunks(chunks)) }

test "an APP1 profile that isn't Exif is ignored, as is other text" {
  (kind, turned) = (each(TextKind.all), exif.typical(:big, 6))
  for (keyword, text) in [
    (
      png.app1_keyword,
      png.profile(concat(["http://ns.adobe.com/xap/1.0/", from_hex("00"), turned])),
    ),
    (png.app1_keyword, "\nAPP1\n      99\n687474703a2"),
    (png.app1_keyword, "no profile"),
    ("Raw profile type iptc", png.profile(turned)),
    ("Raw profile type exif 2", png.profile(turned)),
    ("Comment", png.profile(turned)),
  ] {
    expect refusal_with(png.text_chunk(kind, keyword, text)) is none
  }

  expect refusal_with(png.chunk("zTXt", concat(["Comment", from_hex("0000ff")]))) is none
  expect refusal_with(png.text_chunk(kind, png.app1_keyword, png.profile(turned))) == Refusal.turned
}

test "a profile of Exif data that's garbled is refused" {
  (kind, keyword) = (each(TextKind.all), each(png.exif_keyword, png.app1_keyword))
  sound = png.profile(concat([exif_header, exif.typical(:big, 1)]))
  expect refusal_with(png.text_chunk(kind, keyword, sound)) is none
  for text in [
    sound.replace("44\n", "45\n"),
    sound.replace("44\n", "43\n"),
    sound.replace("44\n", "{"9".repeat(30)}\n"),
    sound.replace("44\n", "many\n"),
    sound.replace("44\n", ""),
    sound.replace("4d4d", "4d-4d"),
    sound + "0",
  ] {
    expect refusal_with(png.text_chunk(kind, keyword, text)) == Refusal.garbled_exif
  }

  packed = gzip.compress(sound, format: :zlib)
  for size in 0..packed.size {
    chunk = png.chunk("zTXt", concat([keyword, from_hex("0000"), packed[..size]]))
    expect refusal_with(chunk) == Refusal.garbled_exif
  }
}

test "a file's compressed profiles may expand to 16 MiB in all, but no more" {
  set_time_limit(2m)
  sound = png.profile(exif.typical(:big, 1))
  half = sound + "\n".repeat((8 << 20) - sound.size)
  full = png.text_chunk(:compressed, png.exif_keyword, half)
    + png.text_chunk(:international_compressed, png.app1_keyword, half)
  uncounted =
    png.text_chunk(:plain, png.exif_keyword, sound) + png.text_chunk(:compressed, "Comment", sound)
  expect refusal_with(full + uncounted) is none

  one_more = png.text_chunk(:compressed, png.app1_keyword, "x")
  for chunks in [full + one_more, one_more + full] {
    expect refusal_with(chunks) == Refusal.profiles_too_large
  }
}
