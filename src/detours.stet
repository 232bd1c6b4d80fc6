// Links each failed phrase to the page that finally satisfied its reader.
import ./evidence { Evidence }
import ./phrases { Phrase }
import ./quests { Quest }
import ./tally { Finding, Tally, VisitNumber }

data Detour { failed: Phrase, path: Text }
data Rescue { detour: Detour, worked: Phrase }

spec fn Detour.is_shown_by(self, quest: Quest) -> Bool {
  quest.failed_with(@failed) and quest.answer()?.path == @path
}

spec fn Rescue.is_shown_by(self, quest: Quest) -> Bool {
  @detour.is_shown_by(quest) and quest.last_search().phrase == @worked and quest.may_quote(@worked)
}

pub type Detours { detours: Tally<Detour>, rescues: Tally<Rescue> }

pub spec fn Detours.rests_on(self, evidence: Evidence) -> Bool {
  evidence.backs(@detours, Detour.is_shown_by) and evidence.backs(@rescues, Rescue.is_shown_by)
}

pub fn Detours.new(min_visits: Size) -> Detours {
  Detours { detours: Tally(min_visits), rescues: Tally(min_visits) }
}

pub fn Detours.add(edit self, quest: Quest, visit: VisitNumber) {
  claim every evidence: Evidence {
    if (old self).rests_on(evidence) and evidence.has(quest, visit) { @rests_on(evidence) }
  }

  page = quest.answer() else return
  for failed in quest.failed_phrases() {
    detour = Detour { failed, path: page.path }
    @detours.add(detour, visit)
    if quest.winning_phrase() is some(worked) { @rescues.add(Rescue { detour, worked }, visit) }
  }
}

pub type Row { detour: Finding<Detour>, rescues: List<Finding<Rescue>> }

pub spec fn Row.is_borne_out(self, evidence: Evidence) -> Bool {
  evidence.bears_out(@detour, Detour.is_shown_by) and every rescue in @rescues {
    rescue.key.detour == @detour.key and evidence.bears_out(rescue, Rescue.is_shown_by)
  }
}

pub fn Detours.rows(self) -> List<Row> {
  claim every evidence: Evidence {
    if @rests_on(evidence) {
      every row in result { row.is_borne_out(evidence) }
    }
  }

  rescues = @rescues.examples(rescue => rescue.detour)
  @detours.common().map(detour => Row { detour, rescues: rescues.get(detour.key) else [] })
}

pub const columns: List<Text> = ["visits", "failed phrase", "answered by", "found with"]

pub fn Row.cells(self) -> List<Text> {
  found_with = tally.describe(@rescues, rescue => rescue.worked.text)
  ["{@detour.visits.size}", @detour.key.failed.text, @detour.key.path, found_with]
}
