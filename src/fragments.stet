// Recognizes a phrase that its reader abandoned in the middle of a word. Their own visit can't show
// that "invo" was half-typed, but the manual's titles and other readers' searches can.
import ./half_typed
import ./phrases { Phrase }
import ./searches { Search }
import ./stops
import ./words

// How many visits stopped at a text, and whether a title has it.
data Usage {
  visits: Int = 0,
  passing_visits: Int = 0,  // These only passed through it, in the middle of an edit.
  is_in_title: Bool = false,
}

pub type Lexicon { usages: Map<Text, Usage> = Map(), titles: Set<Text> = Set() }

pub fn Lexicon.new() -> Lexicon { Lexicon {} }

// `visit` has its searches as they were completed.
pub fn Lexicon.add(edit self, visit: [Search]) {
  var finished = Set<Text>(), passing = Set<Text>()
  for at, search in visit {
    if stops.is_stop(search.phrase, visit) {
      edit texts = if half_typed.is_shown_by_edit(visit, at) { passing } else { finished }
      texts.add(search.phrase.text)
    }

    for page in search.stayed_on + search.returned_from { @add_title(page.title) }
  }

  for text in finished { @usages.get_or_insert(text, Usage {}).visits += 1 }
  for text in passing {
    if not finished.has(text) { @usages.get_or_insert(text, Usage {}).passing_visits += 1 }
  }
}

fn Lexicon.add_title(edit self, title: Str) {
  if not @titles.add(title) { return }
  text = Phrase(title).text
  @usages.get_or_insert(text, Usage {}).is_in_title = true
  for word in text.words() { @usages.get_or_insert(word, Usage {}).is_in_title = true }
}

// The phrases that at least this many visits may have finished. No other can fail in that many.
pub fn Lexicon.common_phrases(self, min_visits: Size) -> Set<Text> {
  Set.of(@usages.filter_map((text, usage) => if usage.visits >= min_visits { text } else { none }))
}

// The phrases whose last word is known to go on, and isn't known to end there.
pub fn Lexicon.fragments(self) -> Set<Text> {
  // In sorted order, the texts that begin with a phrase come straight after it.
  entries = @usages.entry_list().sorted_by(entry => entry.key[..])
  var found = Set<Text>()
  for at, entry in reverse entries {
    if entry.value.is_in_title or entry.value.visits == 0 { continue }
    var goes_on = false, ends = false
    for longer in entries[at + 1..] {
      rest = longer.key.strip_prefix(entry.key) else break
      Usage { visits, passing_visits, is_in_title } = longer.value
      if not is_in_title
          and not stops.is_common_enough(visits + passing_visits, entry.value.visits) {
        continue
      }

      // "subs" says nothing for "sub" if it's a fragment itself.
      is_false_plural = rest == "s" and found.has(longer.key)
      if is_word_end(entry.key, rest) and not is_false_plural {
        // In the middle of an edit, "remov user" doesn't show that "remov" is a word.
        if is_in_title or stops.is_common_enough(visits, entry.value.visits) { ends = true }
      } else {
        goes_on = true
      }
    }

    if goes_on and not ends { found.add(entry.key) }
  }

  found
}

// A singular isn't a half-typed plural.
fn is_word_end(start: Str, rest: Str) -> Bool {
  (ending, _) = rest.cut(' ')
  ending == "" or (ending == "s" and words.is_plural("{start}s"))
}
