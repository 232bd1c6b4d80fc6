// What the help site sends: one JSON object for each thing that a reader does.
import format
import json { Json }

pub const max_events_per_visit = 1_000

// The site makes up an id for each visit. It says nothing about the reader.
pub type VisitId = Text where 1 <= it.size <= 64

// A visit's events are numbered from 1, which shows up those that are repeated, reordered or lost.
pub type Sequence = Int where 1 <= it <= max_events_per_visit

// A time on the site's clock, up to the largest whole number that JavaScript holds exactly. Only
// the differences within one visit matter.
pub type Milliseconds = Int where 0 <= it <= 9_007_199_254_740_991

pub type Query = Text where it.size <= 256
pub type Label = Text where 1 <= it.size <= 512

pub data Typed { text: Query }
pub data Page { path: Label, title: Label }

// A quick return is from the last page that was clicked. Repeats of that click's search may come
// between the two.
pub type Action = search(Typed) | click(Page) | quick_return

pub Action is Json {
  tag = :member("type")
  quick_return as "return"
}

pub data Event { visit: VisitId, sequence: Sequence, ms: Milliseconds, action: Action }

data Line is Json { visit: VisitId, seq: Sequence, ms: Milliseconds, action: format.Flat<Action> }

pub fn parse(bytes: [u8]) -> Event {
  line = json.decode<Line>(bytes)
  Event { visit: line.visit, sequence: line.seq, ms: line.ms, action: line.action.value }
}
