// Compares the server with a plain list of artwork, through generated steps.
import server/scenarios { move_clock }
import ../main { restart, with_server }
import ./helpers/callers { designer }
import ./helpers/drafts { Draft, episode, license_for, march, season, show }
import ./helpers/requests {
  artwork_count, ask, delete, fetch, protect, rect_at, relicense, send_upload,
}

// The model's world is small, and every slot in it is 90 by 90.
table Owner   | details: Str                             | source: Str {
  of_episode  | episode                                  | "episode"
  of_season   | season                                   | "season"
  of_show     | show                                     | "show"
  of_neighbor | `"show":"harbor","season":5,"episode":2` | "episode"
}

// `kept` is how many thousandths of the image are in its largest square.
table Shape   | width: Int | height: Int | kept: Int {
  wide        | 180        | 90          | 500
  tall        | 100        | 200         | 500
  square      | 120        | 120         | 1000
  near_square | 200        | 198         | 990
  less_square | 394        | 400         | 985
  too_small   | 89         | 89          | 1000
}

// The days are in March.
table Grant  | countries: Str | from: Int | through: Int {
  us         | "US"           | 1         | 31
  gb_briefly | "GB"           | 1         | 1
  both_later | "US GB"        | 2         | 3
}

fn Grant.license(self) -> Text { license_for(@countries, march(@from), march(@through)) }

data ModelArtwork {
  id: Text,
  owner: Owner,
  shape: Shape,
  grant: Grant?,
  is_all_title: Bool = false,
}

// A position is counted around the list, and a step on an empty list does nothing.
type Step =
  | add(Owner, Shape, Grant)
  | relicense(u8, Grant?)
  | protect_all(u8)
  | delete(u8)
  | next_day
  | restart

type Steps = List<Step> where it.size <= 14

data Model { artwork: List<ModelArtwork> = [], day: Int = 1, uploads: Int = 0 }

fn Model.take_step(edit self, step: Step) {
  match step {
    :add(owner, shape, grant) => {
      // Each upload gets a file of its own, so that none is a repeat.
      @uploads += 1
      license = grant.license()
      draft = Draft {
        subject: owner.details,
        width: shape.width,
        height: shape.height,
        protected: "",
        license,
      }

      reply =
        send_upload(designer(), draft.details(), Draft { ..draft, protected: "{@uploads}" }.image())
      expect reply.status() == 201
      @artwork.push(ModelArtwork { id: reply.text_at("id"), owner, shape, grant })
    }
    :relicense(at, grant) => if not @artwork.is_empty() {
      edit artwork = @artwork[Int(at) % @artwork.size]
      licenses = grant.map(it => it.license()) else ""
      expect relicense(artwork.id, licenses).status() == 200
      artwork.grant = grant
    }
    :protect_all(at) => if not @artwork.is_empty() {
      edit artwork = @artwork[Int(at) % @artwork.size]
      whole = "\{\"x\":0,\"y\":0,\"width\":{artwork.shape.width},\"height\":{artwork.shape.height}}"
      expect protect(artwork.id, whole).status() == 200
      artwork.is_all_title = true
    }
    :delete(at) => if not @artwork.is_empty() {
      gone = @artwork.remove(Int(at) % @artwork.size)
      expect delete(gone.id).status() == 204
    }
    :next_day => {
      move_clock(24h)
      @day += 1
    }
    :restart => restart()
  }
}

fn Model.is_licensed(self, artwork: ModelArtwork, country: Str) -> Bool {
  artwork.grant is some(grant)
    and grant.countries.contains(country)
    and grant.from <= @day <= grant.through
}

fn Model.pick(self, country: Str) -> ModelArtwork? {
  for owner in [Owner.of_episode, :of_season, :of_show] {
    usable = @artwork.filter(artwork => {
      artwork.owner == owner
        and @is_licensed(artwork, country)
        and artwork.shape is not :too_small
        and (artwork.shape is :square or not artwork.is_all_title)
    })

    most = usable.map(artwork => artwork.shape.kept).max() else continue
    return usable.last_where(artwork => 100 * artwork.shape.kept >= 99 * most)
  }

  none
}

fn Model.check(self, country: Str) {
  reply = ask("width=90&height=90", country)
  if @pick(country) is some(best) {
    (width, height) = (best.shape.width, best.shape.height)
    side = min(width, height)
    expect reply.text_at("id") == best.id and reply.text_at("source") == best.owner.source
    expect reply.text_at("file") == "/artwork/{best.id}/file?country={country}"
    expect rect_at(reply) == [(width - side) / 2, (height - side) / 2, side, side]
  } else {
    expect reply.status() == 404
  }

  for artwork in @artwork {
    status = fetch(artwork.id, country).status()
    expect status == if @is_licensed(artwork, country) { 200 } else { 403 }
  }
}

test "the server agrees with a plain list of artwork" (steps: Steps) with scenarios {
  set_time_limit(5m)
  with_server(() => {
    var model = Model {}

    // With some artwork to begin with, even a few steps have something to change.
    for owner in Owner.all { model.take_step(:add(owner, :wide, :us)) }

    for step in steps {
      model.take_step(step)
      for country in ["US", "GB"] { model.check(country) }
      expect artwork_count() == model.artwork.size
    }
  })
}
