// What an upload gets for each kind of file. src/image_files.tests and its neighbors try more.
import server/scenarios
import ../image_files { Format }
import ../main { with_server }
import ../samples/exif
import ../samples/hex { from_hex }
import ../samples/jpeg
import ../samples/png { TextKind }
import ../samples/webp
import ./helpers/callers { designer, page_server }
import ./helpers/drafts { Draft, sample_slot, season }
import ./helpers/requests { add, ask, is_refused_for, original, send_upload, upload, upload_sample }

fn is_accepted_whole(file: [u8]) -> Bool {
  reply = upload_sample(file)
  reply.status() == 201 and original(reply.text_at("id")).bytes() == file
}

fn is_refused_as(file: [u8], words: Str) -> Bool {
  reply = upload_sample(file)
  is_refused_for(reply, "image") and reply.text_at("message").contains(words)
}

test "an upload has to be an image of the size that it claims" with scenarios {
  with_server(() => {
    details = Draft {}.details()
    expect send_upload(designer(), details, "<html>").status() == 415
    expect is_refused_for(send_upload(designer(), details, Draft {}.image()[..30]), "image")
    expect send_upload(designer(), details, Draft { width: 1919 }.image()).contains("1919 by 1080")
    expect is_refused_for(send_upload(designer(), details, Draft { height: 1081 }.image()), "image")
    expect upload(Draft {}).text_at("media_type") == "image/png"
  })
}

test "a JPEG is offered and sent as one, unless it's turned" with scenarios {
  with_server(() => {
    details = Draft { width: 48, height: 27, protected: "" }.details()
    turned = jpeg.with_segments(jpeg.exif_segment(exif.minimal(:big, 6)), jpeg.progressive)
    refusal = send_upload(designer(), details, turned)
    expect is_refused_for(refusal, "image") and refusal.contains("rotated")

    id = send_upload(designer(), details, jpeg.progressive).text_at("id")
    reply = ask("width=20&height=20")
    expect reply.text_at("media_type") == "image/jpeg"
    for file in [page_server().get(reply.text_at("file")), original(id)] {
      expect file.bytes() == jpeg.progressive and file.header("content-type") == "image/jpeg"
    }
  })
}

test "a WebP is offered and sent as one" with scenarios {
  with_server(() => {
    image = webp.of_chunks(webp.lossless())
    expect image == from_hex("5249464612000000574542505650384c060000002f2f80061000")
    expect upload_sample(image).status() == 201

    reply = ask(sample_slot)
    expect reply.text_at("media_type") == "image/webp"
    file = page_server().get(reply.text_at("file"))
    expect file.bytes() == image and file.header("content-type") == "image/webp"
  })
}

test "a JPEG that's cut short doesn't take the place of the season's picture" with scenarios {
  with_server(() => {
    _ = add(Draft { subject: season })
    details = Draft { width: 48, height: 27, protected: "" }.details()
    cut_short = jpeg.progressive[..jpeg.progressive.size - 5]
    expect is_refused_for(send_upload(designer(), details, cut_short), "image")
    expect ask("width=20&height=20").text_at("source") == "season"
  })
}

test "a file with no pixels doesn't take the place of a good picture" with scenarios {
  with_server(() => {
    id = upload_sample(png.gradient).text_at("id")
    scan = jpeg.gradient.find_bytes(from_hex("ffda000c")) else panic("the sample has no scan")
    for file in [
      png.of_chunks(""),
      png.of_chunks(png.chunk("IDAT", "")),
      concat([jpeg.gradient[..scan + 14], jpeg.end_marker]),
      webp.of_chunks(webp.chunk("VP8X", from_hex("000000002f00001a0000"))),
    ] {
      expect is_refused_for(upload_sample(file), "image")
    }

    expect ask(sample_slot).text_at("id") == id
  })
}

test "a PNG's Exif data counts in a text chunk too" with scenarios {
  with_server(() => {
    for orientation in [6, 1] {
      hex = "4578696600004d4d002a0000000800010112000300000001000{orientation}000000000000"
      text = "\nexif\n      32\n{hex}\n"
      for keyword in [png.exif_keyword, png.app1_keyword, "Comment"] {
        for kind in TextKind.all {
          file = png.with_chunks(png.text_chunk(kind, keyword, text, language: "", translated: ""))
          if orientation == 1 or keyword == "Comment" {
            expect is_accepted_whole(file)
          } else {
            expect is_refused_as(file, "rotated or mirrored")
          }
        }
      }
    }
  })
}

test "a JPEG's Exif data may continue in a second segment" with scenarios {
  with_server(() => {
    for orientation in [1, 6] {
      file = jpeg.with_segments(jpeg.exif_segments(exif.with_description(orientation, 70_000)))
      expect if orientation == 1 {
        is_accepted_whole(file)
      } else {
        is_refused_as(file, "rotated or mirrored")
      }
    }
  })
}

test "a JPEG's Exif segment may be empty, but not garbled" with scenarios {
  with_server(() => {
    expect is_accepted_whole(exif.in_file(:jpeg, ""))
    expect is_refused_as(exif.in_file(:jpeg, exif.garbled()), "Exif")
  })
}

test "in any format, the refusal of Exif data that's too short to tell names it" with scenarios {
  with_server(() => {
    whole = exif.minimal(:big, 1)
    for size in 1..whole.size {
      tiff = whole[..size]
      for format in Format.all { expect is_refused_as(exif.in_file(format, tiff), "Exif") }

      // A WebP's Exif data counts even if it isn't in the extended layout.
      expect is_refused_as(webp.of_chunks(webp.lossless() + webp.chunk("EXIF", tiff)), "Exif")
    }
  })
}
