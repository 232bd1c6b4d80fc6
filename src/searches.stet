// Joins each search to the clicks and quick returns that followed it.
import ./events { Event, Page }
import ./phrases { Phrase }

// A reader who searches after a longer silence than this has come back with a new need.
const max_pause_ms = 5 * 60 * 1000

pub data Search {
  phrase: Phrase,
  as_typed: Phrase? = none,  // Only if its answer's title completed the phrase.
  has_pause: Bool = false,   // A long silence came after it or one of its clicks.
  stayed_on: List<Page> = [],
  returned_from: List<Page> = [],
  is_cut_off: Bool = false,  // An event after it was lost, so nobody knows how it ended.
}

// The page that satisfied the reader.
pub fn Search.answer(self) -> Page? {
  if @is_cut_off { none } else { @stayed_on.last() }
}

// The phrase, and what was typed if that's different. A word that was whole can be completed too,
// as "pay" is if enough readers search "payments".
pub fn Search.forms(self) -> List<Phrase> {
  if @as_typed is some(typed) { [@phrase, typed] } else { [@phrase] }
}

// Whether this holds of the phrase, either as it was typed or as it was completed.
pub fn Search.any_form(self, holds: fn(Phrase) -> Bool) -> Bool {
  holds(@phrase) or (@as_typed is some(typed) and holds(typed))
}

// Whether the next search may not have come straight after this one.
pub fn Search.is_interrupted(self) -> Bool { @is_cut_off or @has_pause }

// `visit` has one visit's events, in order.
pub fn searches_in(visit: [Event]) -> List<Search> {
  // No search is dropped or made up, whatever else was lost.
  claim result.size == search_count(visit)
  claim every at, event in visit {
    if event.action is :search(typed) {
      result[search_count(visit[..at])].phrase == Phrase(typed.text)
    }
  }

  claim every search in result { was_typed(search.phrase, visit) }

  // A gap cuts off the search before it, and a long silence interrupts it.
  claim every at in 1..visit.size { is_break_noted(result, visit, at) }

  var trail = Trail {}
  for at, event in visit {
    invariant trail.searches.size == search_count(visit[..at])
    invariant every earlier in 1..at { is_break_noted(trail.searches, visit, earlier) }

    if not trail.searches.is_empty() { trail.follow(visit[at - 1], event) }
    if event.action is :search(typed) { trail.add_search(Phrase(typed.text)) }
  }

  trail.settle_click()
  take trail.searches
}

// A click, and the position of the search that it was made from.
data Click { page: Page, search: Size }

// A visit's searches so far. The latest click is held open for as long as its return may still
// come.
type Trail { searches: List<Search> = [], open_click: Click? = none }
  claim if @open_click is some(click) {
    click.search < @searches.size and not @searches[click.search].is_cut_off
  }

// Notes what `event`, the next one that arrived after `previous`, says about the searches so far.
fn Trail.follow(edit self, previous: Event, event: Event) {
  require not @searches.is_empty()

  // No click or return after a gap is put down to a search before it.
  claim every at, before in old @searches {
    if before.is_cut_off or (at == @searches.size - 1 and event.sequence != previous.sequence + 1) {
      @searches[at].is_cut_off
        and @searches[at].stayed_on == before.stayed_on
        and @searches[at].returned_from == before.returned_from
    }
  }

  latest = @searches.size - 1
  if is_gap(previous, event) {
    // The lost event may have been the open click's return.
    if @open_click.take() is some(click) { @searches[click.search].is_cut_off = true }
    @searches[latest].is_cut_off = true
  }

  // Or it may have been another search, which the later clicks belong to.
  if @searches[latest].is_cut_off { return }

  if is_pause(previous, event) {
    @searches[latest].has_pause = true

    // The site decides what's quick, so a return straight after its click counts however late it
    // is.
    if not (previous.action is :click(_) and event.action is :quick_return) { @settle_click() }
  }

  match event.action {
    :click(page) => {
      is_double_click = previous.action == event.action and @open_click is not none
      if not is_double_click {
        @settle_click()
        @open_click = Click { page, search: latest }
      }
    }
    :quick_return => if @open_click.take() is some(click) {
      @searches[click.search].returned_from.push(click.page)
    }
    :search(_) => {}
  }
}

// The site may repeat a click's search before it sends the return, so a repeat leaves the click
// open.
fn Trail.add_search(edit self, take phrase: Phrase) {
  if @open_click is some(click) and @searches[click.search].phrase != phrase { @settle_click() }
  @searches.push(Search { phrase })
}

// No return can come for the open click now, so the reader stayed on its page.
fn Trail.settle_click(edit self) {
  if @open_click.take() is some(click) { @searches[click.search].stayed_on.push(click.page) }
}

fn is_gap(before: Event, after: Event) -> Bool { after.sequence != before.sequence + 1 }

fn is_pause(before: Event, after: Event) -> Bool { after.ms - before.ms > max_pause_ms }

// ## The terms of the claims

// Whether one of these events is a search for just this phrase.
pub spec fn was_typed(phrase: Phrase, visit: [Event]) -> Bool {
  any event in visit {
    event.action is :search(typed) and Phrase(typed.text) == phrase
  }
}

spec fn search_count(events: [Event]) -> Int { events.count(event => event.action is :search(_)) }

spec fn is_break_noted(found: [Search], visit: [Event], at: Int) -> Bool {
  require 1 <= at < visit.size

  earlier = search_count(visit[..at])
  if earlier == 0 { return true }
  latest = found.get(earlier - 1) else return false
  if visit[at].sequence != visit[at - 1].sequence + 1 { return latest.is_cut_off }
  visit[at].ms - visit[at - 1].ms <= 300_000 or latest.is_cut_off or latest.has_pause
}
