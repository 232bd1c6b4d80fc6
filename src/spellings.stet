// The typos that readers fixed on their way to an answer.
import ./evidence { Evidence }
import ./phrases { Phrase }
import ./quests { Quest }
import ./tally { Finding, Tally, VisitNumber }

data Fix { typed: Phrase, meant: Phrase }

spec fn Fix.is_shown_by(self, quest: Quest) -> Bool {
  quest.may_quote(@typed)
    and quest.may_quote(@meant)
    and any step in quest.steps { step.role is :misspelled and step.search.phrase == @typed }
}

pub type Spellings { fixes: Tally<Fix> }

pub spec fn Spellings.rests_on(self, evidence: Evidence) -> Bool {
  evidence.backs(@fixes, Fix.is_shown_by)
}

pub fn Spellings.new(min_visits: Size) -> Spellings { Spellings { fixes: Tally(min_visits) } }

pub fn Spellings.add(edit self, quest: Quest, visit: VisitNumber) {
  claim every evidence: Evidence {
    if (old self).rests_on(evidence) and evidence.has(quest, visit) { @rests_on(evidence) }
  }

  if quest.winning_phrase() is none { return }  // Nothing says which spelling was the right one.
  for at, step in quest.steps {
    if step.role is not :misspelled { continue }
    fixed = quest.steps[at..].first_where(
      later => later.role is not :misspelled and later.is_quotable
    ) else panic("the winning phrase is finished")
    @fixes.add(Fix { typed: step.search.phrase, meant: fixed.search.phrase }, visit)
  }
}

pub type Row { fix: Finding<Fix> }

pub spec fn Row.is_borne_out(self, evidence: Evidence) -> Bool {
  evidence.bears_out(@fix, Fix.is_shown_by)
}

pub fn Spellings.rows(self) -> List<Row> {
  claim every evidence: Evidence {
    if @rests_on(evidence) {
      every row in result { row.is_borne_out(evidence) }
    }
  }

  @fixes.common().map(fix => Row { fix })
}

pub const columns: List<Text> = ["visits", "typed", "meant"]

pub fn Row.cells(self) -> List<Text> {
  ["{@fix.visits.size}", @fix.key.typed.text, @fix.key.meant.text]
}
