// Gathers the questions that readers gave up on into clusters, each a page that may need writing.
import ./phrases { Phrase }
import ./quests { Quest }
import ./tally { Finding, Tally, VisitNumber }
import ./words { Keyword }

// The page that answered the reader's next quest. Going from "bill" to "invoice" counts as a change
// of subject, since no word recurs, so this leaves it to the writer to see the connection.
data Lead { question: Phrase, path: Text }

pub type Unanswered { given_up: Tally<Phrase>, resolved: Tally<Phrase>, leads: Tally<Lead> }

pub fn Unanswered.new(min_visits: Size) -> Unanswered {
  Unanswered { given_up: Tally(min_visits), resolved: Tally(min_visits), leads: Tally(min_visits) }
}

pub fn Unanswered.add(edit self, quest: Quest, next: Quest?, visit: VisitNumber) {
  if quest.last_search().is_cut_off { return }
  if quest.answer() is not none {
    @resolved.add(quest.last_search().phrase, visit)
    for question in quest.failed_phrases() { @resolved.add(question, visit) }
    return
  }

  for question in quest.failed_phrases() {
    @given_up.add(question, visit)
    if next?.answer() is some(page) { @leads.add(Lead { question, path: page.path }, visit) }
  }
}

data Cluster {
  topic: Text,
  questions: List<Finding<Phrase>> = [],
  visits: Set<VisitNumber> = Set(),
}

// Each question goes under whichever of its topics is asked about most. Clusters don't merge, so
// one question with two topics can't chain unrelated ones together.
fn cluster(questions: [Finding<Phrase>]) -> List<Cluster> {
  var demand = Map<Text, Int>()
  for question in questions {
    for word in topics(question.key) { demand.get_or_insert(word.stem, 0) += question.visits.size }
  }

  var clusters = Map<Text, Cluster>()
  for question in questions {
    topic = topics(question.key).min_by(word => (-demand[word.stem], word.stem[..]))
      else panic("a phrase with no keywords trails off, so it never fails")
    edit group = clusters.get_or_insert(topic.stem, Cluster { topic: topic.text })
    group.questions.push(question)
    group.visits.extend(question.visits)
  }

  clusters.values().sorted_by(group => -group.visits.size)
}

fn topics(question: Phrase) -> List<Keyword> {
  keywords = question.keywords()
  if keywords.any(word => word.is_topic()) {
    keywords.filter(word => word.is_topic())
  } else {
    keywords
  }
}

pub const columns: List<Text> = ["visits", "topic", "question", "went on to"]

// A question has no answer if more visits gave up on it than got anywhere.
pub fn Unanswered.rows(self) -> List<List<Text>> {
  questions =
    @given_up.common().filter(finding => finding.visits.size > @resolved.count(finding.key))
  went_on_to = @leads.examples(lead => lead.question)
  var rows = List<List<Text>>()
  for group in cluster(questions) {
    for at, question in group.questions {
      rows.push([
        if at == 0 { "{group.visits.size}" } else { "" },
        if at == 0 { group.topic } else { "" },
        "{question.key.text} ({question.visits.size})",
        tally.describe(went_on_to.get(question.key) else [], lead => lead.path),
      ])
    }
  }

  rows
}
