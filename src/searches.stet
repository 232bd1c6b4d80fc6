// Joins each search to the clicks and quick returns that followed it.
import ./events { Event, Page }
import ./phrases { Phrase }

// A reader who searches after a longer silence than this has come back with a new need.
const max_pause_ms = 5 * 60 * 1000

pub data Search {
  phrase: Phrase,
  as_typed: Phrase? = none,  // Only if its answer's title completed the phrase.
  has_pause: Bool = false,   // A long silence came after it or one of its clicks.
  stayed_on: List<Page> = [],
  returned_from: List<Page> = [],
  is_cut_off: Bool = false,  // An event after it was lost, so nobody knows how it ended.
}

// The page that satisfied the reader.
pub fn Search.answer(self) -> Page? {
  if @is_cut_off { none } else { @stayed_on.last() }
}

// Whether this holds of the phrase, either as it was typed or as it was completed.
pub fn Search.any_form(self, holds: fn(Phrase) -> Bool) -> Bool {
  holds(@phrase) or (@as_typed is some(typed) and holds(typed))
}

// Whether the next search may not have come straight after this one.
pub fn Search.is_interrupted(self) -> Bool { @is_cut_off or @has_pause }

fn is_pause(before: Event, after: Event) -> Bool { after.ms - before.ms > max_pause_ms }

// `visit` has one visit's events, in order.
pub fn searches_in(visit: [Event]) -> List<Search> {
  // No search is dropped or made up, whatever else was lost.
  claim result.size == visit.count(event => event.action is :search(_))

  var found = List<Search>()
  for at, event in visit {
    if not found.is_empty() { found[found.size - 1].follow(visit[at - 1], event) }
    if event.action is :search(typed) { found.push(Search { phrase: Phrase(typed.text) }) }
  }

  for edit search in found {
    if search.answer() is some(page) {
      completed = search.phrase.completed_from(Phrase(page.title))
      if completed != search.phrase { search.as_typed = replace(edit search.phrase, completed) }
    }
  }

  found
}

// Notes what `event`, the next one that arrived after `previous`, says about this search.
fn Search.follow(edit self, previous: Event, event: Event) {
  // The lost event may have been another search, which the later clicks belong to.
  if @is_cut_off { return }

  if event.sequence != previous.sequence + 1 {
    @is_cut_off = true
    if previous.action is :click(_) { _ = @stayed_on.pop() }  // It may have been a return, too.
    return
  }

  if is_pause(previous, event) { @has_pause = true }

  match event.action {
    :click(page) => @stayed_on.push(page)
    :quick_return => if previous.action is :click(page) {
      _ = @stayed_on.pop()
      @returned_from.push(page)
    }
    :search(_) => {}
  }
}
