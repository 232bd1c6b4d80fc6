// A reader may click as soon as the page shows up. If they typed "add mem" and chose "Adding
// members", they meant "add member". But "audit log" doesn't mean "audit login", whatever they
// chose, and only what other readers typed can tell the two apart.
import ./phrases { Phrase }
import ./searches { Search }
import ./stops
import ./words

pub type Completions {
  typed_stops: Map<Phrase, Size> = Map(),    // how many visits stopped at each phrase, as typed
  last_words: Map<Text, Set<Text>> = Map(),  // of those phrases, by family
}

pub spec fn Completions.has(self, phrase: Phrase) -> Bool { @typed_stops.has(phrase) }

pub fn Completions.new() -> Completions { Completions {} }

// `visit` has its searches as they were typed.
pub fn Completions.add(edit self, visit: [Search]) {
  claim every phrase: Phrase {
    if @has(phrase) {
      (old self).has(phrase) or any search in visit { search.phrase == phrase }
    }
  }

  var counted = Set<Phrase>()
  for search in visit {
    phrase = search.phrase
    if not stops.is_stop(phrase, visit) or not counted.add(phrase) { continue }
    @typed_stops.get_or_insert(phrase, 0) += 1
    last = phrase.last_word()
    @last_words.get_or_insert(words.family(last), Set()).add(last)
  }
}

// Whether a title may complete any of these, depending on what other readers typed.
pub fn are_possible(visit: [Search]) -> Bool {
  visit.any(search => not begun_words(search).is_empty())
}

pub fn Completions.complete(self, edit visit: [Search]) {
  // Nothing changes but the phrase, and that only into one that a reader stopped at.
  claim every at, search in visit {
    before = (old visit)[at]
    search == before
      or (@has(search.phrase)
        and search == Search { ..before, phrase: search.phrase, as_typed: before.phrase })
  }

  for edit search in visit {
    if @completion_of(search) is some(whole) {
      search.as_typed = replace(edit search.phrase, whole)
    }
  }
}

fn Completions.completion_of(self, search: Search) -> Phrase? {
  claim if result is some(whole) { @has(whole) }

  var choices = List<(Int, Phrase)>()
  for begun in begun_words(search) {
    for word in @last_words.get(words.family(begun)) else continue {
      if not words.is_whole_form_of(word, begun) { continue }
      whole = search.phrase.completed_as(word) else continue
      visits = @typed_stops.get(whole) else continue
      own = @typed_stops.get(search.phrase) else 0
      if stops.is_common_enough(visits, own) { choices.push((visits, whole)) }
    }
  }

  (try choices.min_by(((visits, whole)) => (-visits, whole.text[..]))).1
}

// The words of the answer's title that go on from the search's last, unless it has that word too.
fn begun_words(search: Search) -> List<Text> {
  title = Phrase((search.answer() else return []).title)
  last = search.phrase.last_word()
  if last == "" or words.is_filler(last) { return [] }
  begun = title.text.words().filter(word => word.starts_with(last)).map(word => Text(word))
  if begun.is_empty() or title.has_form_of(last) { [] } else { begun }
}
