// Takes each visit through the whole analysis, and tallies what it shows.
import ./detours { Detours }
import ./doubtful { Doubtful }
import ./events { Event }
import ./evidence { Evidence }
import ./lookup { Lookup }
import ./phrases { Phrase }
import ./quests { Quest }
import ./roles { Role }
import ./rulings { Rulings }
import ./searches
import ./spellings { Spellings }
import ./survey { Census, Survey }
import ./synonyms { Synonyms }
import ./tally { VisitNumber }
import ./titles { Titles }
import ./unanswered { Unanswered }
import ./verdicts { Verdict }

pub type Study {
  evidence: ProofOnly<Evidence>,
  pub readonly rulings: Rulings,
  pub readonly visit_count: Size = 0,
  pub readonly quest_count: Int = 0,
  pub readonly searches_by_role: Map<Role, Int> = Map(),
  pub readonly detours: Detours,
  pub readonly synonyms: Synonyms,
  pub readonly doubtful: Doubtful,
  pub readonly titles: Titles,
  pub readonly unanswered: Unanswered,
  pub readonly spellings: Spellings,
}
  claim @evidence.visits.size == @visit_count
  // The summary counts each search once, in the role that it was given.
  claim every role: Role {
    (@searches_by_role.get(role) else 0) == @evidence.visits.sum(found => count_in(found, role))
  }
  claim @synonyms.rests_on(@evidence)
  claim @doubtful.rests_on(@evidence)
  claim @detours.rests_on(@evidence)
  claim @titles.rests_on(@evidence)
  claim @unanswered.rests_on(@evidence)
  claim @spellings.rests_on(@evidence)

spec fn count_in(found: [Quest], role: Role) -> Int {
  found.sum(quest => quest.steps.count(step => step.role == role))
}

// Every row of every report, and every example in one, says what enough separate visits did.
pub proof fn rows_are_borne_out(study: Study) {
  claim every row in study.synonyms.rows(study.rulings) { row.is_borne_out(study.evidence) }
  claim every row in study.doubtful.rows(study.synonyms, study.rulings) {
    row.is_borne_out(study.evidence)
  }

  claim every row in study.detours.rows() { row.is_borne_out(study.evidence) }
  claim every row in study.titles.rows() { row.is_borne_out(study.evidence) }
  claim every row in study.unanswered.rows() { row.is_borne_out(study.evidence) }
  claim every row in study.spellings.rows() { row.is_borne_out(study.evidence) }
}

// `events_of` returns a visit's events, in order. Only one visit's are held at a time.
pub fn Study.new(
  visit_count: Size,
  min_visits: Size,
  events_of: fn(VisitNumber) -> List<Event>,
  verdicts: [Verdict] = [],
) -> Study {
  // The evidence is these visits, each of them once.
  claim result.evidence.min_visits == min_visits and result.evidence.visits.size == visit_count
  claim identical(result.rulings, Rulings(verdicts))
  claim any survey: Survey {
    every visit, found in result.evidence.visits {
      found == quests_in(events_of(visit), survey, result.rulings)
    }
  }

  // Some reader typed each phrase in it, so no report can quote one that nobody did.
  claim every found in result.evidence.visits {
    every quest in found {
      every step in quest.steps {
        any visit in 0..visit_count { searches.was_typed(step.search.phrase, events_of(visit)) }
      }
    }
  }

  census = Census(visit_count, events_of)
  common_phrases = census.lexicon.common_phrases(min_visits)
  survey = Survey(census)

  var study = Study {
    evidence: proof_only(Evidence { visits: [], min_visits }),
    rulings: Rulings(verdicts),
    detours: Detours(min_visits),
    synonyms: Synonyms(min_visits),
    doubtful: Doubtful(min_visits, common_phrases),
    titles: Titles(min_visits),
    unanswered: Unanswered(min_visits),
    spellings: Spellings(min_visits),
  }

  for visit in 0..visit_count {
    invariant study.evidence.min_visits == min_visits and study.evidence.visits.size == visit
    invariant every earlier, found in study.evidence.visits {
      found == quests_in(events_of(earlier), survey, study.rulings)
    }

    study.add_visit(quests_in(events_of(visit), survey, study.rulings))
  }

  study
}

fn quests_in(visit: [Event], survey: Survey, rulings: Rulings) -> List<Quest> {
  claim every quest in result {
    every step in quest.steps {
      searches.was_typed(step.search.phrase, visit) or survey.completions.has(step.search.phrase)
    }
  }

  quests.divide(survey.steps_in(visit), rulings)
}

fn Study.add_visit(edit self, found: List<Quest>) {
  claim @evidence == Evidence { ..old @evidence, visits: (old @evidence).visits + [found] }

  visit = @visit_count
  @visit_count += 1
  @evidence = proof_only(Evidence { ..@evidence, visits: @evidence.visits + [found] })
  for at, quest in found {
    invariant every role: Role {
      (@searches_by_role.get(role) else 0)
        == ((old @searches_by_role).get(role) else 0) + count_in(found[..at], role)
    }

    invariant @synonyms.rests_on(@evidence)
    invariant @doubtful.rests_on(@evidence)
    invariant @detours.rests_on(@evidence)
    invariant @titles.rests_on(@evidence)
    invariant @unanswered.rests_on(@evidence)
    invariant @spellings.rests_on(@evidence)

    prove @evidence.has(quest, visit)
    @quest_count += 1
    count_roles(edit @searches_by_role, quest)
    @detours.add(quest, visit)
    @synonyms.add(quest, visit, @rulings)
    @doubtful.add(quest, found.get(at + 1), visit)
    @titles.add(quest, visit)
    @unanswered.add(quest, found.get(at + 1), visit)
    @spellings.add(quest, visit)
  }
}

fn count_roles(edit counts: Map<Role, Int>, quest: Quest) {
  claim every role: Role {
    (counts.get(role) else 0)
      == ((old counts).get(role) else 0) + quest.steps.count(step => step.role == role)
  }

  for step in quest.steps { counts.get_or_insert(step.role, 0) += 1 }
}

// How one phrase fared. It's none if too few visits count.
pub fn look_up(
  phrase: Phrase,
  visit_count: Size,
  min_visits: Size,
  events_of: fn(VisitNumber) -> List<Event>,
) -> Lookup? {
  survey = Survey(Census(visit_count, events_of))
  lookup.of(phrase, visit_count, min_visits, visit => survey.steps_in(events_of(visit)))
}
