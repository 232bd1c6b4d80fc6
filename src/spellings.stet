// The typos that readers fixed on their way to an answer.
import ./phrases { Phrase }
import ./quests { Quest }
import ./tally { Tally, VisitNumber }

data Fix { typed: Phrase, meant: Phrase }

pub type Spellings { fixes: Tally<Fix> }

pub fn Spellings.new(min_visits: Size) -> Spellings { Spellings { fixes: Tally(min_visits) } }

pub fn Spellings.add(edit self, quest: Quest, visit: VisitNumber) {
  if quest.winning_phrase() is none { return }  // Nothing says which spelling was the right one.
  for step in quest.steps {
    if step.role is :misspelled and step.aim is some(meant) {
      @fixes.add(Fix { typed: step.search.phrase, meant }, visit)
    }
  }
}

pub const columns: List<Text> = ["visits", "typed", "meant"]

pub fn Spellings.rows(self) -> List<List<Text>> {
  @fixes.common().map(fix => ["{fix.visits.size}", fix.key.typed.text, fix.key.meant.text])
}
