// Joins each search to the clicks and quick returns that followed it.
import ./events { Event, Page }
import ./phrases { Phrase }

// A reader who searches after a longer silence than this has come back with a new need.
const max_pause_ms = 5 * 60 * 1000

pub data Search {
  phrase: Phrase,
  as_typed: Phrase? = none,  // Only if its answer's title completed the phrase.
  has_pause: Bool = false,   // A long silence came after it or one of its clicks.
  stayed_on: List<Page> = [],
  returned_from: List<Page> = [],
  is_cut_off: Bool = false,  // An event after it was lost, so nobody knows how it ended.
}

// The page that satisfied the reader.
pub fn Search.answer(self) -> Page? {
  if @is_cut_off { none } else { @stayed_on.last() }
}

// The phrase, and what was typed if that's different. A word that was whole can be completed too,
// as "pay" is if enough readers search "payments".
pub fn Search.forms(self) -> List<Phrase> {
  if @as_typed is some(typed) { [@phrase, typed] } else { [@phrase] }
}

// Whether this holds of the phrase, either as it was typed or as it was completed.
pub fn Search.any_form(self, holds: fn(Phrase) -> Bool) -> Bool {
  holds(@phrase) or (@as_typed is some(typed) and holds(typed))
}

// Whether the next search may not have come straight after this one.
pub fn Search.is_interrupted(self) -> Bool { @is_cut_off or @has_pause }

fn is_gap(before: Event, after: Event) -> Bool { after.sequence != before.sequence + 1 }

fn is_pause(before: Event, after: Event) -> Bool { after.ms - before.ms > max_pause_ms }

// `visit` has one visit's events, in order.
pub fn searches_in(visit: [Event]) -> List<Search> {
  // No search is dropped or made up, whatever else was lost.
  claim result.size == search_count(visit)
  claim every at, event in visit {
    if event.action is :search(typed) {
      result[search_count(visit[..at])].phrase == Phrase(typed.text)
    }
  }

  claim every search in result { was_typed(search.phrase, visit) }

  // A gap cuts off the search before it, and a long silence interrupts it.
  claim every at in 1..visit.size { is_break_noted(result, visit, at) }

  var found = List<Search>()
  for at, event in visit {
    invariant found.size == search_count(visit[..at])
    invariant every earlier in 1..at { is_break_noted(found, visit, earlier) }

    if not found.is_empty() {
      previous = visit[at - 1]
      may_return = event.action is :quick_return or is_gap(previous, event)
      if may_return and clicked_before_repeats(visit[..at], found) is some(clicked) {
        found[clicked].follow_repeats(previous, event)
      }

      found[found.size - 1].follow(previous, event)
    }

    if event.action is :search(typed) { found.push(Search { phrase: Phrase(typed.text) }) }
  }

  found
}

// Whether one of these events is a search for just this phrase.
pub spec fn was_typed(phrase: Phrase, visit: [Event]) -> Bool {
  any event in visit {
    event.action is :search(typed) and Phrase(typed.text) == phrase
  }
}

spec fn search_count(events: [Event]) -> Int { events.count(event => event.action is :search(_)) }

spec fn is_break_noted(found: [Search], visit: [Event], at: Int) -> Bool {
  require 1 <= at < visit.size

  earlier = search_count(visit[..at])
  if earlier == 0 { return true }
  latest = found.get(earlier - 1) else return false
  if visit[at].sequence != visit[at - 1].sequence + 1 { return latest.is_cut_off }
  visit[at].ms - visit[at - 1].ms <= 300_000 or latest.is_cut_off or latest.has_pause
}

// Notes what `event`, the next one that arrived after `previous`, says about this search.
fn Search.follow(edit self, previous: Event, event: Event) {
  // No click or return after a gap is put down to this search.
  claim if (old @is_cut_off) or event.sequence != previous.sequence + 1 {
    @is_cut_off and @stayed_on.is_prefix_of(old @stayed_on) and @returned_from == old @returned_from
  }

  // The lost event may have been another search, which the later clicks belong to.
  if @is_cut_off { return }

  if is_gap(previous, event) {
    @is_cut_off = true
    if previous.action is :click(_) { _ = @stayed_on.pop() }  // It may have been a return, too.
    return
  }

  if is_pause(previous, event) { @has_pause = true }

  match event.action {
    :click(page) => {
      is_double_click = previous.action == event.action and not is_pause(previous, event)
      if not is_double_click { @stayed_on.push(page) }
    }
    :quick_return => if previous.action is :click(page) {
      _ = @stayed_on.pop()
      @returned_from.push(page)
    }
    :search(_) => {}
  }
}

// Which of `found` had the last click, if `events` end with that click and then repeats of its
// search, with no gap or long silence among them.
fn clicked_before_repeats(events: [Event], found: [Search]) -> Size? {
  click = try events.find_last_where(event => event.action is not :search(_))
  repeats = events.size - 1 - click
  if repeats == 0 or events[click].action is not :click(_) { return none }
  for at in click + 1..events.size {
    if is_gap(events[at - 1], events[at]) or is_pause(events[at - 1], events[at]) { return none }
  }

  clicked = try Size.of(found.size - 1 - repeats)
  if found[clicked..].all(search => search.phrase == found[clicked].phrase) {
    clicked
  } else {
    none
  }
}

// Notes what `event` says about this search's last click, which only repeats have followed.
fn Search.follow_repeats(edit self, repeat: Event, event: Event) {
  if @is_cut_off { return }  // The click came after a gap, so it was ignored.

  if is_gap(repeat, event) {
    @is_cut_off = true
    _ = @stayed_on.pop()  // The lost event may have been its return.
  } else if event.action is :quick_return and not is_pause(repeat, event) {
    @returned_from.push(@stayed_on.pop() else panic("the click was noted"))
  }
}
