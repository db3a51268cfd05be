// Repeating an upload, which is safe to do, and brings back a file that was lost.
import io
import tasks
import server/scenarios {
  Reply, becomes_true, read_file_bytes, remove_file, send_sigterm, set_disk_fault, start, wait,
  write_file,
}
import ../main { restart, with_server }
import ../samples/jpeg
import ../samples/png
import ./helpers/callers { caller, designer, if_match, page_server }
import ./helpers/drafts { Draft, episode, license_for, sample, sample_slot, show }
import ./helpers/requests {
  add, artwork_count, ask, delete, original, send_upload, upload, upload_sample,
}

test "a repeated upload is stored once, and can't change the details" with scenarios {
  with_server(() => {
    id = add(Draft {})
    again = upload(Draft {})
    expect again.status() == 200 and again.text_at("id") == id

    image = Draft {}.image()
    expect send_upload(designer(), Draft { protected: "" }.details(), image).status() == 409
    expect send_upload(designer(), Draft { license: "" }.details(), image).status() == 409
    expect send_upload(designer(), Draft { subject: show }.details(), image).status() == 201
    expect page_server().get(ask().text_at("file")).bytes() == image
  })
}

test "a repeat changes the file's own tag" with scenarios {
  with_server(() => {
    expect upload_sample(png.gradient).status() == 201
    link = ask(sample_slot).text_at("file")
    tag = page_server().get(link).header("etag")
    expect if_match(tag, "web").get(link).status() == 200

    expect upload_sample(png.gradient).status() == 200
    refreshed = page_server().with_header("if-none-match", tag).get(link)
    expect refreshed.status() == 200 and refreshed.bytes() == png.gradient
    expect if_match(tag, "web").get(link).status() == 412
  })
}

test "when two designers upload one image at once, it's stored once" with scenarios {
  with_server(() => {
    draft = Draft {}
    statuses = simulate(only: [], () => tasks.map(["ann", "bo"], name => {
      send_upload(caller(name), draft.details(), draft.image()).status()
    }))

    expect statuses.sorted() == [200, 201]
    expect artwork_count() == 1
  })
}

// The names of the files that hold uploads. The library's own names begin with a hyphen.
fn stored_files() -> List<Text> {
  names = io.list_names("data/blobs") catch _ { panic("the folder is missing") }
  names.filter(name => not name.starts_with("-"))
}

// What a bad disk or a partial restore might do to a stored file.
type Damage = halve | delete | change_byte(at: u8)

fn Damage.apply(self, name: Str) {
  path = "data/blobs/{name}"
  var contents = read_file_bytes(path) else return
  match self {
    :halve => contents.truncate(contents.size / 2)
    :delete => return remove_file(path)
    :change_byte(at) => if not contents.is_empty() { contents[Int(at) % contents.size] +%= 1 }
  }

  write_file(path, contents)
}

test "uploading a lost image again brings it back, even after a crash" with scenarios {
  damage = each(Damage.halve, Damage.delete, Damage.change_byte(60))
  with_server(() => {
    first = upload_sample(png.gradient)
    id = first.text_at("id")
    send_sigterm()
    damage.apply(stored_files()[0])
    start([])
    expect original(id).status() == 503

    again = upload_sample(png.gradient)
    expect again.status() == 200 and again.body == first.body
    expect again.header("etag") == first.header("etag")
    for _ in 0..2 {
      expect page_server().get(ask(sample_slot).text_at("file")).bytes() == png.gradient
      expect original(id).bytes() == png.gradient
      restart()
    }
  })
}

test "only a repeat with the same details brings an image back, and it's no newer" with scenarios {
  with_server(() => {
    older = upload_sample(png.gradient).text_at("id")
    file = stored_files()[0]
    newer = upload_sample(jpeg.gradient).text_at("id")
    Damage.delete.apply(file)

    canadian = Draft { ..sample, license: license_for("CA", "2020-01-01", "2099-12-31") }
    expect send_upload(designer(), canadian.details(), png.gradient).status() == 409
    expect original(older).status() == 503

    expect upload_sample(png.gradient).status() == 200 and original(older).bytes() == png.gradient
    expect artwork_count() == 2
    expect ask(sample_slot).text_at("id") == newer
  })
}

// There are two images and two subjects, so that uploads are often repeats or share their bytes.
data Sending { is_jpeg: Bool, is_for_show: Bool }

fn Sending.image(self) -> [u8] {
  if @is_jpeg { jpeg.gradient } else { png.gradient }
}

fn Sending.send(self, name: Str) -> Reply {
  draft = Draft { ..sample, subject: if @is_for_show { show } else { episode } }
  send_upload(caller(name), draft.details(), @image())
}

type Event = upload(Sending, by_other: Bool) | damage(file: u8, Damage) | delete(Sending) | restart
type Events = List<Event> where it.size <= 12

test "an acknowledged upload can be fetched, whatever had happened to the files" (events: Events)
    with scenarios {
  set_time_limit(5m)
  with_server(() => {
    // `sound` is what has been acknowledged since a file was last damaged.
    var ids = Map<Sending, Text>(), sound = Set<Sending>()
    first = Event.upload(Sending { is_jpeg: false, is_for_show: false }, false)
    for event in List.filled(1, first) + events + List.filled(1, first) {
      match event {
        :upload(sending, by_other) => {
          reply = sending.send(if by_other { "bo" } else { "ann" })
          expect reply.status() == if ids.has(sending) { 200 } else { 201 }
          expect ids.get_or_insert(sending, reply.text_at("id")) == reply.text_at("id")
          _ = sound.add(sending)
        }
        :damage(at, damage) => {
          files = stored_files()
          if not files.is_empty() { damage.apply(files[Int(at) % files.size]) }
          sound = Set()
        }
        :delete(sending) => if ids.swap_remove(sending) is some(id) {
          expect delete(id).status() == 204
        }
        :restart => restart()
      }

      for sending, id in ids {
        file = original(id)
        expect file.bytes() == sending.image() or (file.status() == 503 and not sound.has(sending))
      }
    }
  })
}

test "whatever fails, an image that was brought back stays" with scenarios {
  set_time_limit(5m)
  damage = each(Damage.halve, Damage.delete)
  with_server(() => {
    id = upload_sample(png.gradient).text_at("id")
    damage.apply(stored_files()[0])
    if simulate(() => upload_sample(png.gradient)).end is not :status(200) {
      expect upload_sample(png.gradient).status() == 200
    }

    restart()
    expect original(id).bytes() == png.gradient
  })
}

test "when designers bring an image back at once, each can fetch it straight away" with scenarios {
  set_time_limit(5m)
  with_server(() => {
    id = upload_sample(png.gradient).text_at("id")
    Damage.halve.apply(stored_files()[0])
    files = simulate(only: [], () => tasks.map(["ann", "bo", "ann"], name => {
      expect send_upload(caller(name), sample.details(), png.gradient).status() == 200
      original(id).bytes()
    }))

    expect files.all(file => file == png.gradient)

    // The damaged file and the spare copies don't stay on the disk.
    expect becomes_true(1m, () => stored_files().size == 1)
  })
}

test "repeating a sound upload never makes a fetch of its file fail" with scenarios {
  set_time_limit(5m)
  route = each("file?country=US", "original")
  with_server(() => {
    id = upload_sample(png.gradient).text_at("id")
    _ = simulate(only: [], () => tasks.map_index(4, turn => {
      if turn < 2 { expect upload_sample(png.gradient).status() == 200 }
      for _ in 0..3 {
        expect designer().get("/artwork/{id}/{route}").bytes() == png.gradient
      }
    }))

    expect becomes_true(1m, () => stored_files().size == 1)
  })
}

test "a fetch gets its file, even if a repeat replaces that as it's being opened" with scenarios {
  route = each("file?country=US", "original")
  with_server(() => {
    id = upload_sample(png.gradient).text_at("id")
    name = stored_files()[0]

    // The fetch only learns that it can't send this file after the repeat, as if that had freed it.
    Damage.halve.apply(name)
    set_disk_fault(:stalled("data/blobs/{name}"))
    _ = tasks.map_index(2, turn => if turn == 0 {
      expect designer().get("/artwork/{id}/{route}").bytes() == png.gradient
    } else {
      wait(1s)
      expect upload_sample(png.gradient).status() == 200
      set_disk_fault(:ok)
    })
  })
}
