// Suggests synonyms from the words that readers replaced on their way to an answer. In one visit,
// "reset password" and then "reset token" looks just like a rewording, so a swap is only suggested
// if the other visits bear it out.
import ./events { Page }
import ./phrases { Phrase, Swap }
import ./quests { Quest }
import ./tally { Finding, Tally, VisitNumber }
import ./words { Keyword }

// Readers who reword a phrase agree with each other, and readers who change the subject scatter. So
// at least one in this many of a phrase's users has to make the same swap.
const min_agreement = 3

// The phrase that worked is left out, so that "delete user" and "delete a user" count together.
data Candidate { failed: Phrase, swap: Swap, path: Text }

// The stems that a swap dropped, and those that it added.
type StemPair = (List<Text>, List<Text>)

// The pages whose titles have a word.
type Owner = one_page(Text) | several_pages

pub type Synonyms {
  candidates: Tally<Candidate>,
  users: Tally<Phrase>,
  contexts: Map<StemPair, Set<List<Text>>> = Map(),  // the stems that were kept around each swap
  title_stems: Map<Text, Owner> = Map(),             // from the pages that have satisfied somebody
}

pub fn Synonyms.new(min_visits: Size) -> Synonyms {
  Synonyms { candidates: Tally(min_visits), users: Tally(min_visits) }
}

pub fn Synonyms.add(edit self, quest: Quest, visit: VisitNumber) {
  for step in quest.steps {
    if step.role is :failed | :answered { @users.add(step.search.phrase, visit) }
  }

  page = quest.answer() else return
  @add_title(page)

  // A quest can drift a word at a time, so each phrase is compared directly with the last.
  for failed in quest.failed_phrases() {
    swap = phrases.swap_between(failed, quest.last_search().phrase) else continue
    @contexts.get_or_insert(stem_pair(swap), Set()).add(stems(swap.kept))
    @candidates.add(Candidate { failed, swap, path: page.path }, visit)
  }
}

fn Synonyms.add_title(edit self, page: Page) {
  for word in Phrase(page.title).keywords() {
    edit owner = @title_stems.get_or_insert(word.stem, :one_page(page.path))
    if owner != :one_page(page.path) { owner = :several_pages }
  }
}

fn stems(keywords: [Keyword]) -> List<Text> { keywords.map(word => word.stem) }

fn stem_pair(swap: Swap) -> StemPair { (stems(swap.dropped), stems(swap.added)) }

fn Synonyms.is_convincing(self, finding: Finding<Candidate>) -> Bool {
  Candidate { failed, swap, path } = finding.key
  if finding.visits.size * min_agreement < @users.count(failed) { return false }
  if swap.dropped.any(word => @is_another_pages_subject(word, path)) { return false }
  changes_only_verbs(swap) or @recurs_in_another_context(swap)
}

fn Synonyms.is_another_pages_subject(self, word: Keyword, path: Str) -> Bool {
  word.is_topic() and @title_stems.get(word.stem) is some(owner) and owner != :one_page(path)
}

// The subject is named, and is the same, as in "remove user" and "delete user".
fn changes_only_verbs(swap: Swap) -> Bool {
  swap.kept.any(word => word.is_topic())
    and (swap.dropped + swap.added).all(word => not word.tasks().is_empty())
}

// As when "add teammate" became "add member", and "teammate roles" became "member roles".
fn Synonyms.recurs_in_another_context(self, swap: Swap) -> Bool {
  contexts = @contexts.get(stem_pair(swap)) else panic("a candidate is added with its context")
  contexts.any(context => not swap.kept.any(word => context.has(word.stem)))
}

pub const columns: List<Text> = ["visits", "readers say", "what works", "as in", "answered by"]

pub fn Synonyms.rows(self) -> List<List<Text>> {
  @candidates.common().filter(finding => @is_convincing(finding)).map(finding => [
    "{finding.visits.size}",
    phrases.spell(finding.key.swap.dropped),
    phrases.spell(finding.key.swap.added),
    finding.key.failed.text,
    finding.key.path,
  ])
}
