// Links each failed phrase to the page that finally satisfied its reader.
import ./phrases { Phrase }
import ./quests { Quest }
import ./tally { Tally, VisitNumber }

data Detour { failed: Phrase, path: Text }
data Rescue { detour: Detour, worked: Phrase }

pub type Detours { detours: Tally<Detour>, rescues: Tally<Rescue> }

pub fn Detours.new(min_visits: Size) -> Detours {
  Detours { detours: Tally(min_visits), rescues: Tally(min_visits) }
}

pub fn Detours.add(edit self, quest: Quest, visit: VisitNumber) {
  page = quest.answer() else return
  for failed in quest.failed_phrases() {
    detour = Detour { failed, path: page.path }
    @detours.add(detour, visit)
    if quest.winning_phrase() is some(worked) { @rescues.add(Rescue { detour, worked }, visit) }
  }
}

pub const columns: List<Text> = ["visits", "failed phrase", "answered by", "found with"]

pub fn Detours.rows(self) -> List<List<Text>> {
  found_with = @rescues.examples(rescue => rescue.detour, rescue => rescue.worked.text)
  @detours.common().map(detour => [
    "{detour.visits.size}",
    detour.key.failed.text,
    detour.key.path,
    found_with.get(detour.key) else "",
  ])
}
