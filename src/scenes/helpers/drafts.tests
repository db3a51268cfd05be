// What a designer says about an image.
import ../../samples/png

// Subjects, as members of a JSON object.
pub const show = `"show":"harbor"`
pub const season = `"show":"harbor","season":2`
pub const episode = `"show":"harbor","season":2,"episode":5`

pub const face = `{"x":1200,"y":200,"width":300,"height":400}`
pub const face_in_corner = `{"x":0,"y":0,"width":50,"height":50}`

pub fn march(day: Int) -> Text { "2027-03-{day.zero_pad(2)}" }

// A license as JSON, for countries that are given as in "US CA". A scene begins on 2027-03-01.
pub fn license_for(countries: Str, from: Str = "2027-03-01", through: Str = "2027-03-31") -> Text {
  codes = countries.words().map(code => "\"{code}\"").join(",")
  "\{\"countries\":[{codes}],\"from\":\"{from}\",\"through\":\"{through}\"}"
}

pub const us_in_march = license_for("US")
pub const us_this_century = license_for("US", "2020-01-01", "2099-12-31")

// Returns the items of a JSON list that has `count` copies of `item`.
pub fn repeated(item: Str, count: Size) -> Text { List.filled(count, copy item).join(",") }

// What a designer sends about an image, with each part as JSON.
pub data Draft {
  subject: Str = episode,
  width: Int = 1920,
  height: Int = 1080,
  protected: Str = face,
  license: Str = us_in_march,
}

pub fn Draft.details(self) -> Text {
  size = "\"width\":{@width},\"height\":{@height}"
  "\{{@subject},{size},\"protected\":[{@protected}],\"licenses\":[{@license}]}"
}

// A PNG with the details in place of pixels, so that each draft has its own file.
pub fn Draft.image(self) -> List<u8> { png.of_size(@width, @height, @details()) }

// Details that suit each file in src/samples, and a slot that they fit.
pub const sample = Draft { width: 48, height: 27, protected: "", license: us_this_century }
pub const sample_slot = "width=16&height=9"

// A 4K image of the show, with a face in the middle.
pub const portrait = Draft {
  subject: show,
  width: 3840,
  height: 2160,
  protected: `{"x":1770,"y":880,"width":300,"height":400}`,
  license: us_this_century,
}
