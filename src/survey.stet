// What all the visits together show about each one's half-typed searches. A report or a lookup
// surveys them all first, and then takes them one at a time.
import ./completions { Completions }
import ./events { Event }
import ./fragments { Lexicon }
import ./phrases { Phrase }
import ./roles { Step }
import ./searches { Search }
import ./tally { VisitNumber }

// The two counts of where visits stopped, which src/stops.stet explains.
pub type Census { pub readonly completions: Completions, pub readonly lexicon: Lexicon }

// `events_of` returns a visit's events, in order. Only one visit's are held at a time.
pub fn Census.new(visit_count: Size, events_of: fn(VisitNumber) -> List<Event>) -> Census {
  claim every phrase: Phrase {
    if result.completions.has(phrase) {
      any visit in 0..visit_count { searches.was_typed(phrase, events_of(visit)) }
    }
  }

  // The lexicon counts searches as they're completed, so some visits wait until all the completions
  // are known.
  var known = Completions(), lexicon = Lexicon(), waiting = List<VisitNumber>()
  for visit in 0..visit_count {
    invariant every phrase: Phrase {
      if known.has(phrase) {
        any earlier in 0..visit { searches.was_typed(phrase, events_of(earlier)) }
      }
    }

    typed = searches.searches_in(events_of(visit))
    known.add(typed)
    if completions.are_possible(typed) { waiting.push(visit) } else { lexicon.add(typed) }
  }

  for visit in waiting { lexicon.add(completed_searches(events_of(visit), known)) }
  Census { completions: known, lexicon }
}

// All that's needed of a census to judge a visit. It leaves out the lexicon, which can be large.
pub type Survey { pub readonly completions: Completions, fragments: Set<Text> }

pub fn Survey.new(take census: Census) -> Survey {
  Census { completions: known, lexicon } = take census
  Survey { completions: known, fragments: lexicon.fragments() }
}

// A visit's searches, each completed if it can be, and with its role.
pub fn Survey.steps_in(self, visit: [Event]) -> List<Step> {
  claim every step in result {
    searches.was_typed(step.search.phrase, visit) or @completions.has(step.search.phrase)
  }

  roles.assign(completed_searches(visit, @completions), @fragments)
}

fn completed_searches(visit: [Event], known: Completions) -> List<Search> {
  var found = searches.searches_in(visit)
  known.complete(edit found)
  found
}
