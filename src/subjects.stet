// What a piece of artwork is a picture of: a show, one of its seasons, or one of their episodes.
import error

pub type ShowName = Text
  where 1 <= it.size <= 100 and it.bytes.all(byte => byte is 'a'..='z' | '0'..='9' | '-'),
    "must be 1 to 100 lower-case letters, digits and hyphens"

// Specials are often season 0, and a daily show may number its episodes by date, as in 20270106.
pub type Number = Int where 0 <= it <= 999_999_999

pub data Subject { show: ShowName, season: Number? = none, episode: Number? = none }
  where episode is none or season is not none

// Builds a subject from a request's fields.
pub fn from_request(show: ShowName, season: Number?, episode: Number?) -> Subject {
  if episode is not none and season is none { fail error.bad_request("an episode needs a season") }
  Subject { show, season, episode }
}

pub type SubjectKey = (Text, Int, Int)

// An index can't hold an optional, so -1 stands for a number that's left out.
pub fn Subject.key(self) -> SubjectKey { (@show, @season else -1, @episode else -1) }

pub proof fn keys_are_distinct(a: Subject, b: Subject) { claim (a.key() == b.key()) == (a == b) }

// An episode's season, or a season's show.
pub fn Subject.parent(self) -> Subject? {
  if @episode is not none { return Subject { show: @show, season: @season } }
  if @season is not none { return Subject { show: @show } }
  none
}

// The subjects that a pick for this one searches, in order.
pub fn Subject.lineage(self) -> List<Subject> {
  claim result.size == @depth() + 1
  claim every at, subject in result { subject.includes(self) and subject.depth() == @depth() - at }

  parent = @parent() else return [self]
  show = parent.parent() else return [self, parent]
  [self, parent, show]
}

pub type Source = episode | season | show

pub fn Subject.source(self) -> Source {
  if @episode is not none { :episode } else if @season is not none { :season } else { :show }
}

// Whether `other` is this subject, or one of its seasons or episodes.
pub spec fn Subject.includes(self, other: Subject) -> Bool {
  @show == other.show
    and (@season is none or @season == other.season)
    and (@episode is none or @episode == other.episode)
}

// 0 for a show, 1 for a season and 2 for an episode.
pub spec fn Subject.depth(self) -> Int {
  if @episode is not none { 2 } else if @season is not none { 1 } else { 0 }
}

pub spec fn Source.depth(self) -> Int {
  match self {
    :show => 0
    :season => 1
    :episode => 2
  }
}
