// A visit stops at a search if it has no longer one that starts with it. The phrases that many
// visits stop at are the ones that readers mean.
//
// Stops are counted twice, since the second count depends on the first:
// 1. `Completions` counts the searches as they were typed. So a title can complete a search only
//    into a phrase that some reader typed.
// 2. `Lexicon` counts them once they're completed. So the readers of "add mem" who chose "Adding
//    members" show that "add memb" is half-typed, along with those who typed "add member".
import ./phrases { Phrase }
import ./searches { Search }

const max_rarity = 4

// Earlier searches count too, since a reader who erases a phrase passes through its prefixes.
pub fn is_stop(phrase: Phrase, visit: [Search]) -> Bool {
  not visit.any(other => phrase.is_prefix_of(other.phrase))
}

// A longer phrase says something about a shorter one only if it's at least a quarter as common.
// Otherwise one reader's "dark modee" would hide everyone else's "dark mode".
pub fn is_common_enough(longer_visits: Int, shorter_visits: Int) -> Bool {
  longer_visits * max_rarity >= shorter_visits
}
