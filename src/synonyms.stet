// Suggests synonyms from the words that readers replaced on their way to an answer. In one visit,
// "reset password" and then "reset token" looks just like a rewording, so a swap is only suggested
// if the other visits bear it out.
import ./events { Page }
import ./evidence { Evidence }
import ./phrases { Phrase }
import ./quests { Quest }
import ./relations
import ./rulings { Rulings }
import ./swaps { Swap }
import ./tally { Finding, Tally, VisitNumber }
import ./typos
import ./words { Keyword }

// Readers who reword a phrase agree with each other, and readers who change the subject scatter. So
// at least one in this many of a phrase's users has to make the same swap.
const min_agreement = 3

// The phrase that worked is left out, so that "delete user" and "delete a user" count together.
data Candidate { failed: Phrase, swap: Swap, path: Text }

// Within this one quest, the reader went from the failed phrase to one on the same subject that
// found the page. That was no spelling fix, and the swap is what they changed.
spec fn Candidate.is_shown_by(self, quest: Quest) -> Bool {
  opaque

  worked = quest.winning_phrase() else return false
  quest.failed_with(@failed)
    and quest.may_quote(worked)
    and quest.answer()?.path == @path
    and relations.has_same_subject(@failed.keywords(), worked.keywords())
    and not typos.is_spelling_fix(@failed, worked)
    and swaps.between(@failed, worked) == @swap
}

// The stems that a swap dropped, and those that it added.
type StemPair = (List<Text>, List<Text>)

// A swap, and the phrase that it was made in.
data Sighting { failed: Phrase, dropped: Phrase, added: Phrase }

fn Sighting.new(failed: Phrase, swap: Swap) -> Sighting {
  Sighting { failed, dropped: swap.dropped, added: swap.added }
}

fn Sighting.pair(self) -> StemPair { (stems(@dropped), stems(@added)) }

fn Sighting.context(self) -> List<Keyword> {
  dropped = @dropped.keywords()
  @failed.keywords().filter(word => not dropped.has(word))
}

// The other words of each phrase where readers swapped a pair.
type Contexts = Map<StemPair, List<List<Keyword>>>

// The pages whose titles have a word.
type Owner = one_page(Text) | several_pages

pub type Synonyms {
  candidates: Tally<Candidate>,
  users: Tally<Phrase>,
  sightings: Set<Sighting> = Set(),       // however rare
  title_stems: Map<Text, Owner> = Map(),  // from the pages that have satisfied somebody
}

pub spec fn Synonyms.rests_on(self, evidence: Evidence) -> Bool {
  evidence.backs(@candidates, Candidate.is_shown_by)
}

pub fn Synonyms.new(min_visits: Size) -> Synonyms {
  Synonyms { candidates: Tally(min_visits), users: Tally(min_visits) }
}

pub fn Synonyms.add(edit self, quest: Quest, visit: VisitNumber, rulings: Rulings) {
  claim every evidence: Evidence {
    if (old self).rests_on(evidence) and evidence.has(quest, visit) { @rests_on(evidence) }
  }

  for step in quest.steps {
    if step.role is not :failed | :answered { continue }
    for phrase in step.search.forms() { @users.add(phrase, visit) }
  }

  for read_page in quest.last_search().stayed_on { @add_title(read_page) }

  page = quest.answer() else return
  worked = quest.winning_phrase() else return

  // A quest can drift a word at a time, so each phrase is compared directly with the last.
  for failed in quest.failed_phrases() {
    invariant every evidence: Evidence {
      if (old self).rests_on(evidence) and evidence.has(quest, visit) { @rests_on(evidence) }
    }

    swap = swaps.between(failed, worked) else continue
    if rulings.reject(failed, worked) { continue }
    @sightings.add(Sighting(failed, swap))
    prove Candidate { failed, swap, path: page.path }.is_shown_by(quest)
    @candidates.add(Candidate { failed, swap, path: page.path }, visit)
  }
}

fn Synonyms.add_title(edit self, page: Page) {
  for word in Phrase(page.title).keywords() {
    edit owner = @title_stems.get_or_insert(word.stem, :one_page(page.path))
    if owner != :one_page(page.path) { owner = :several_pages }
  }
}

fn stems(phrase: Phrase) -> List<Text> { phrase.keywords().map(word => word.stem) }

// Whether this many visits are a large enough share of those that used the phrase.
pub fn Synonyms.users_agree(self, phrase: Phrase, visits: Size) -> Bool {
  visits * min_agreement >= @users.count(phrase)
}

fn Synonyms.is_convincing(self, finding: Finding<Candidate>, contexts: Contexts) -> Bool {
  Candidate { failed, swap, path } = finding.key
  if not @users_agree(failed, finding.visits.size) { return false }
  if swap.dropped.keywords().any(word => @is_another_pages_subject(word, path)) { return false }
  changes_only_verbs(swap) or recurs_in_another_context(Sighting(failed, swap), contexts)
}

fn Synonyms.is_another_pages_subject(self, word: Keyword, path: Str) -> Bool {
  word.is_topic() and @title_stems.get(word.stem) is some(owner) and owner != :one_page(path)
}

// The subject is named, and is the same, as in "remove user" and "delete user".
fn changes_only_verbs(swap: Swap) -> Bool {
  changed = swap.dropped.keywords() + swap.added.keywords()
  swap.kept.keywords().any(word => word.is_topic())
    and changed.all(word => not word.tasks().is_empty())
}

// As when "add teammate" became "add member", and "teammate roles" became "member roles". One
// reader is enough for that, so their typo mustn't pass for a different word.
fn recurs_in_another_context(sighting: Sighting, contexts: Contexts) -> Bool {
  own = sighting.context()
  contexts[sighting.pair()].any(context => not own.any(a => context.any(b => a.resembles(b))))
}

fn Synonyms.contexts_of(self, candidates: [Finding<Candidate>]) -> Contexts {
  pairs = candidates.map(finding => Sighting(finding.key.failed, finding.key.swap).pair())
  var contexts = Map.of(pairs, pair => (pair, List<List<Keyword>>()))
  for sighting in @sightings {
    if edit contexts.get(sighting.pair()) is some(known) { known.push(sighting.context()) }
  }

  contexts
}

fn Synonyms.suggestions(self) -> List<Finding<Candidate>> {
  candidates = @candidates.common()
  contexts = @contexts_of(candidates)
  candidates.filter(finding => @is_convincing(finding, contexts))
}

pub type Row { suggestion: Finding<Candidate> }

pub spec fn Row.is_borne_out(self, evidence: Evidence) -> Bool {
  evidence.bears_out(@suggestion, Candidate.is_shown_by)
}

pub fn Synonyms.rows(self, rulings: Rulings) -> List<Row> {
  claim every evidence: Evidence {
    if @rests_on(evidence) {
      every row in result { row.is_borne_out(evidence) }
    }
  }

  @suggestions()
    .filter(finding => not rulings.hide(finding.key.swap.dropped, finding.key.swap.added))
    .map(suggestion => Row { suggestion })
}

// The phrases that have a suggested synonym, even one that a verdict hides.
pub fn Synonyms.failed_phrases(self) -> Set<Phrase> {
  Set.of(@suggestions().map(finding => finding.key.failed))
}

pub const columns: List<Text> = ["visits", "readers say", "what works", "as in", "answered by"]

pub fn Row.cells(self) -> List<Text> {
  Candidate { failed, swap, path } = @suggestion.key
  ["{@suggestion.visits.size}", swap.dropped.text, swap.added.text, failed.text, path]
}
