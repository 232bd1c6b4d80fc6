// Gathers the questions that readers gave up on into clusters, each a page that may need writing.
import ./evidence { Evidence }
import ./phrases { Phrase }
import ./quests { Quest }
import ./tally { Finding, Tally, VisitNumber }
import ./words { Keyword }

// The page that answered the reader's next quest. Going from "bill" to "invoice" counts as a change
// of subject, since no word recurs, so this leaves it to the writer to see the connection.
data Lead { question: Phrase, path: Text }

// The question failed in a quest that's known to have ended with no answer.
spec fn was_given_up(question: Phrase, quest: Quest) -> Bool {
  quest.failed_with(question) and quest.answer() is none and not quest.last_search().is_cut_off
}

spec fn Lead.is_shown_by(self, quest: Quest) -> Bool { was_given_up(@question, quest) }

pub type Unanswered { given_up: Tally<Phrase>, resolved: Tally<Phrase>, leads: Tally<Lead> }

pub spec fn Unanswered.rests_on(self, evidence: Evidence) -> Bool {
  evidence.backs(@given_up, was_given_up) and evidence.backs(@leads, Lead.is_shown_by)
}

pub fn Unanswered.new(min_visits: Size) -> Unanswered {
  Unanswered { given_up: Tally(min_visits), resolved: Tally(min_visits), leads: Tally(min_visits) }
}

pub fn Unanswered.add(edit self, quest: Quest, next: Quest?, visit: VisitNumber) {
  claim every evidence: Evidence {
    if (old self).rests_on(evidence) and evidence.has(quest, visit) { @rests_on(evidence) }
  }

  if quest.last_search().is_cut_off { return }
  if quest.answer() is not none {
    for question in quest.last_search().forms() { @resolved.add(question, visit) }
    for question in quest.failed_phrases() { @resolved.add(question, visit) }
    return
  }

  for question in quest.failed_phrases() {
    @given_up.add(question, visit)
    if next?.answer() is some(page) { @leads.add(Lead { question, path: page.path }, visit) }
  }
}

data Cluster {
  topic: Text,
  questions: List<Finding<Phrase>> = [],
  visits: Set<VisitNumber> = Set(),
}

spec fn has_word(question: Phrase, text: Str) -> Bool {
  any word in question.keywords() { word.text == text }
}

// It has only these questions, and is named by a word of its first.
spec fn Cluster.is_drawn_from(self, questions: [Finding<Phrase>]) -> Bool {
  @questions.size > 0
    and has_word(@questions[0].key, @topic)
    and every question in @questions { questions.has(question) }
}

// Each question goes under whichever of its topics is asked about most. Clusters don't merge, so
// one question with two topics can't chain unrelated ones together.
fn cluster(questions: [Finding<Phrase>]) -> List<Cluster> {
  claim every group in result { group.is_drawn_from(questions) }

  var demand = Map<TopicKey, Int>()
  for question in questions {
    for word in topics(question.key) {
      demand.get_or_insert(key_of(word), 0) += question.visits.size
    }
  }

  var clusters = Map<TopicKey, Cluster>()
  for question in questions {
    invariant every _, group in clusters { group.is_drawn_from(questions) }

    topic = topics(question.key).min_by(word => (-demand[key_of(word)], word.stem[..]))
      else panic("a phrase with no keywords trails off, so it never fails")
    edit group = clusters.get_or_insert(key_of(topic), Cluster { topic: topic.text })
    group.questions.push(question)
    group.visits.extend(question.visits)
  }

  clusters.values().sorted_by(group => -group.visits.size)
}

// The forms of a word are one topic, but "theme" isn't a form of "them".
data TopicKey { stem: Text, is_small: Bool }

fn key_of(word: Keyword) -> TopicKey { TopicKey { stem: word.stem, is_small: word.is_small() } }

fn topics(question: Phrase) -> List<Keyword> {
  claim every word in result { question.keywords().has(word) }

  keywords = question.keywords()
  named = keywords.filter(word => word.is_topic())
  if named.any(word => not word.is_small()) { return named.filter(word => not word.is_small()) }
  if named.is_empty() { keywords } else { named }
}

data Heading { topic: Text, visits: Size }

fn Cluster.heading(self) -> Heading { Heading { topic: @topic, visits: @visits.size } }

// The first question of a cluster has its heading.
pub type Row { heading: Heading?, question: Finding<Phrase>, leads: List<Finding<Lead>> }

pub spec fn Row.is_borne_out(self, evidence: Evidence) -> Bool {
  evidence.bears_out(@question, was_given_up)
    and (if @heading is some(heading) { has_word(@question.key, heading.topic) } else { true })
    and every lead in @leads {
      lead.key.question == @question.key and evidence.bears_out(lead, Lead.is_shown_by)
    }
}

// A question has no answer if more visits gave up on it than got anywhere.
pub fn Unanswered.rows(self) -> List<Row> {
  claim every evidence: Evidence {
    if @rests_on(evidence) {
      every row in result { row.is_borne_out(evidence) }
    }
  }

  questions =
    @given_up.common().filter(finding => finding.visits.size > @resolved.count(finding.key))
  leads = @leads.examples(lead => lead.question)
  var rows = List<Row>()
  for group in cluster(questions) {
    invariant every evidence: Evidence {
      if @rests_on(evidence) {
        every row in rows { row.is_borne_out(evidence) }
      }
    }

    for at, question in group.questions {
      heading = if at == 0 { group.heading() } else { none }
      rows.push(Row { heading, question, leads: leads.get(question.key) else [] })
    }
  }

  rows
}

pub const columns: List<Text> = ["visits", "topic", "question", "went on to"]

pub fn Row.cells(self) -> List<Text> {
  [
    @heading.map(heading => "{heading.visits}") else "",
    @heading?.topic else "",
    tally.describe([@question], question => question.text),
    tally.describe(@leads, lead => lead.path),
  ]
}
